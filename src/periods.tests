// Runs the real main on a tax year, to list and export what changed in it.
import server/scenarios { CommandResult, run_command }
import ./commands { one_page, printed, refused, with_database, with_loaded }

const careers = """
  begin t
  put t emp/2 Bram, driver
  put t emp/1 Ada, clerk
  put t emp/0 Zed, porter
  commit t at 1988-09-01
  begin t
  put t emp/1 Ada, senior clerk
  delete t emp/0
  commit t at 1990-04-05T23:59:59.999999Z
  begin t
  put t emp/3 Cleo, nurse
  commit t at 1990-04-06
  begin t
  delete t emp/2
  delete t emp/9
  commit t at 1990-04-06
  begin t
  delete t emp/3
  put t emp/1 Ada, senior clerk
  commit t at 1990-11-30
  begin t
  put t emp/2 Bram, foreman
  commit t at 1991-04-05T17:00:00Z
  begin t
  put t emp/1 Ada, manager
  commit t at 1991-04-06

  """

test "a year's changes include someone who came and left within it" with scenarios {
  with_loaded(careers, () => {
    expect run_command("run db", input: "changes since 1990-04-06 until 1991-04-05\n") == printed([
      "1990-11-30T00:00:00.000Z\temp/1\tchanged\tAda, senior clerk",
      "1990-04-06T00:00:00.000001Z\temp/2\tdeleted\tBram, driver",
      "1991-04-05T17:00:00.000Z\temp/2\tadded\tBram, foreman",
      "1990-04-06T00:00:00.000Z\temp/3\tadded\tCleo, nurse",
      "1990-11-30T00:00:00.000Z\temp/3\tdeleted\tCleo, nurse",
      "# 2 at start; 2 added, 1 changed, 2 deleted; 2 at end",
      "# 5 versions; {one_page}",
    ])
  })
}

test "opening records come by their own stamps, and don't change the totals" with scenarios {
  with_loaded(careers, () => {
    command = "changes db --since 1990-04-06 --until 1991-04-05 --opening --by-time"
    expect run_command(command) == printed([
      "1988-09-01T00:00:00.000Z\temp/2\theld\tBram, driver",
      "1990-04-05T23:59:59.999999Z\temp/1\theld\tAda, senior clerk",
      "1990-04-06T00:00:00.000Z\temp/3\tadded\tCleo, nurse",
      "1990-04-06T00:00:00.000001Z\temp/2\tdeleted\tBram, driver",
      "1990-11-30T00:00:00.000Z\temp/1\tchanged\tAda, senior clerk",
      "1990-11-30T00:00:00.000Z\temp/3\tdeleted\tCleo, nurse",
      "1991-04-05T17:00:00.000Z\temp/2\tadded\tBram, foreman",
      "# 2 at start; 2 added, 1 changed, 2 deleted; 2 at end",
      "# 7 versions; {one_page}",
    ])
  })
}

test "nothing is held before a period with no start" with scenarios {
  with_loaded(careers, () => {
    expect run_command("changes db --to emp/1 --opening --trace") == printed([
      "1988-09-01T00:00:00.000Z\temp/0\tadded\tZed, porter",
      "1990-04-05T23:59:59.999999Z\temp/0\tdeleted\tZed, porter",
      "1988-09-01T00:00:00.000Z\temp/1\tadded\tAda, clerk",
      "1990-04-05T23:59:59.999999Z\temp/1\tchanged\tAda, senior clerk",
      "1990-11-30T00:00:00.000Z\temp/1\tchanged\tAda, senior clerk",
      "1991-04-06T00:00:00.000Z\temp/1\tchanged\tAda, manager",
      "# 0 at start; 2 added, 3 changed, 1 deleted; 1 at end",
      "# visited current page 0",
      "# 6 versions; {one_page}",
    ])
  })
}

test "a script lists a transaction's versions only once it has committed" with scenarios {
  with_loaded(careers, () => {
    query = "changes from emp/2 since 1992-01-01 opening\n"
    input = "begin a\nput a emp/4 Dov, cook\ndelete a emp/2\n{query}commit a at 1992-01-01\n{query}"
    expect run_command("run db", input: input) == printed([
      "1991-04-05T17:00:00.000Z\temp/2\theld\tBram, foreman",
      "# 1 at start; 0 added, 0 changed, 0 deleted; 1 at end",
      "# 1 version; {one_page}",
      "a committed at 1992-01-01T00:00:00.000Z",
      "1991-04-05T17:00:00.000Z\temp/2\theld\tBram, foreman",
      "1992-01-01T00:00:00.000Z\temp/2\tdeleted\tBram, foreman",
      "1992-01-01T00:00:00.000Z\temp/4\tadded\tDov, cook",
      "# 1 at start; 1 added, 0 changed, 1 deleted; 1 at end",
      "# 3 versions; {one_page}",
    ])
  })
}

test "a period can be one microsecond" with scenarios {
  with_loaded(careers, () => {
    instant = "1990-04-06T00:00:00.000001Z"
    expect run_command("run db", input: "changes since {instant} until {instant}\n") == printed([
      "{instant}\temp/2\tdeleted\tBram, driver",
      "# 3 at start; 0 added, 0 changed, 1 deleted; 2 at end",
      "# 1 version; {one_page}",
    ])
  })
}

test "a listing with no rows still has its totals" with scenarios {
  with_loaded(careers, () => {
    zeros = "# 0 at start; 0 added, 0 changed, 0 deleted; 0 at end"
    nothing = printed([zeros, "# 0 versions; {one_page}"])
    expect run_command("run db", input: "changes until 1970-01-01 opening by-time\n") == nothing
    expect run_command("changes db --from emp/2 --to emp/1") == nothing

    expect run_command("init new") == CommandResult {}
    expect run_command("changes new")
      == printed([zeros, "# 0 versions; 0 pages visited: 0 current, 0 sealed"])
  })
}

test "a period that ends before it begins is a mistake" with scenarios {
  with_loaded(careers, () => {
    expect run_command("{each("changes", "export")} db --since 1991-04-06 --until 1991-04-05")
      == refused(2, "the period ends before it begins")

    input = "begin t\ndelete t emp/4\ncommit t at 1993-01-01\n"
      + "changes since 1993-01-02 until 1993-01-01\nscan\n"
    expect run_command("run db", input: input) == CommandResult {
      exit_code: 2,
      stdout: "t committed at 1993-01-01T00:00:00.000Z\n",
      stderr: "decades: line 4: the period ends before it begins\n",
    }
  })
}

test "an export has a transaction for each stamp, from the opening records on" with scenarios {
  with_loaded(careers, () => {
    expect run_command("export db --from emp/1 --since 1990-04-06 --until 1990-12-31") == printed([
      "begin t\nput t emp/2 Bram, driver\ncommit t at 1988-09-01T00:00:00.000Z",
      "begin t\nput t emp/1 Ada, senior clerk\ncommit t at 1990-04-05T23:59:59.999999Z",
      "begin t\nput t emp/3 Cleo, nurse\ncommit t at 1990-04-06T00:00:00.000Z",
      "begin t\ndelete t emp/2\ncommit t at 1990-04-06T00:00:00.000001Z",
      "begin t\nput t emp/1 Ada, senior clerk\ndelete t emp/3",
      "commit t at 1990-11-30T00:00:00.000Z",
      "# 6 versions; {one_page}",
    ])
    expect run_command("export db --until 1970-01-01") == printed(["# 0 versions; {one_page}"])
  })
}

test "odd keys, values and stamps are loaded from an export as they were" with scenarios {
  input = "begin a\nput a # # at\t x\ry\u{b}\nput a \u{feff}é\u{0} \u{a0}\n"
    + "commit a at 0000-01-01\n"
    + "begin a\ndelete a #\nput a commit t\ncommit a at 1969-12-31T23:59:59.999999Z\n"
  with_database("", () => {
    expect run_command("run db", input: input).exit_code == 0
    expect run_command("init new") == CommandResult {}
    expect run_command("run new", input: run_command("export db").stdout).exit_code == 0
    expect run_command("changes new") == run_command("changes db")
  })
}

test "wherever an export is cut off, it loads only whole transactions" with scenarios {
  with_loaded(careers, () => {
    whole = run_command("export db --to emp/1 --until 1990-04-05").stdout
    size = each(0..=220)
    expect whole.first_bytes(220).contains("\n#")  // So no cut that matters is left out.

    sent = whole.first_bytes(size)
    expect run_command("init new") == CommandResult {}
    _ = run_command("run new", input: sent)
    loaded = run_command("export new").stdout.cut('#').0
    expect sent.starts_with(loaded) and loaded.count("Z\n") == sent.count("Z\n")
  })
}
