// These tests run the real main on a simulated machine.
import server/scenarios { CommandResult, run_command }
import ./commands { one_page, printed, refused, saves_so_far, with_database, with_loaded }

const careers = """
  begin hire
  put hire ann clerk
  put hire bo cook
  commit hire at 1979-04-02

  begin promote
  put promote ann manager
  delete promote bo
  put promote cy driver
  commit promote at 1994-03-01

  """

test "a script in a file is run, and reports its commits" with scenarios {
  with_database("", () => {
    scenarios.write_file("careers", careers)
    expect run_command("run db careers") == printed([
      "hire committed at 1979-04-02T00:00:00.000Z",
      "promote committed at 1994-03-01T00:00:00.000Z",
    ])
  })
}

test "records are read as they stood on a date" with scenarios {
  with_loaded(careers, () => {
    expect run_command("scan db")
      == printed(["ann\tmanager", "cy\tdriver", "# 2 records; {one_page}"])
    expect run_command("scan db --at 1994-02-28")
      == printed(["ann\tclerk", "bo\tcook", "# 2 records; {one_page}"])
    expect run_command("scan db --from b --to bo --at 1979-04-02")
      == printed(["bo\tcook", "# 1 record; {one_page}"])
    expect run_command("get db ann --at 1979-04-01") == printed(["# 0 records; {one_page}"])
    expect run_command("get db ann --trace")
      == printed(["ann\tmanager", "# visited current page 0", "# 1 record; {one_page}"])
    expect run_command("history db bo") == printed([
      "1979-04-02T00:00:00.000Z\tput\tcook",
      "1994-03-01T00:00:00.000Z\tdelete",
      "# 2 versions; {one_page}",
    ])
  })
}

test "check counts what the pages hold" with scenarios {
  with_loaded(careers, () => {
    expect run_command("check db") == printed([
      "records: 2",
      "versions: 5",
      "copies of versions: 0",
      "levels: 1",
      "current pages: 1 leaf and 0 indexes, in 4096 bytes",
      "sealed pages: 0 leaves and 0 indexes, in 0 bytes",
    ])
  })
}

test "a mistake ends a script, and keeps the commits before it" with scenarios {
  with_loaded(careers, () => {
    input = "begin a\nput a di nurse\ncommit a at 2001-01-01\n"
      + "begin b\nput b ed baker\ncommit b at 2000-01-01\nbegin c\nput c flo vet\ncommit c\n"
    expect run_command("run db", input: input) == CommandResult {
      ..refused(2, "line 6: b has to be later than the last commit, at 2001-01-01T00:00:00.000Z"),
      stdout: "a committed at 2001-01-01T00:00:00.000Z\n",
    }

    expect run_command("scan db --from d") == printed(["di\tnurse", "# 1 record; {one_page}"])
  })
}

test "each failure has its exit code" with scenarios {
  with_loaded(careers, () => {
    expect run_command("run db", input: "begin a\n")
      == CommandResult { exit_code: 1, stdout: "a rolled back: the script ended\n" }
    expect run_command("run db", input: "begin a\ncommit a at 2999-01-01\n")
      == refused(2, "line 2: a can't be committed in the future")
    expect run_command("init db") == refused(2, "there's already a database in that folder")
    expect run_command("scan other") == refused(2, "there's no database in that folder")
    expect run_command("scan db --at noon").exit_code == 2
    expect run_command("init other --superseded 100").exit_code == 2
    expect run_command("run db lost") == refused(3, "\"lost\": no such file or folder")
    scenarios.write_file("db/current", "")
    expect run_command("scan db")
      == refused(3, "the database is damaged: current page 0 can't be read")
  })
}

test "a listing that's too long for a batch is printed once, in its place" with scenarios {
  limits = BatchLimits { held_output: each(100, 1000) }
  scenarios.run(() => main_with(limits), autostart: false, () => {
    expect run_command("init db") == CommandResult {}
    input = careers + "begin t\nput t bo chef\nchanges from bo\ncommit t at 2000-01-01\n"
    expect run_command("run db", input: input) == printed([
      "hire committed at 1979-04-02T00:00:00.000Z",
      "promote committed at 1994-03-01T00:00:00.000Z",
      "1979-04-02T00:00:00.000Z\tbo\tadded\tcook",
      "1994-03-01T00:00:00.000Z\tbo\tdeleted\tcook",
      "1994-03-01T00:00:00.000Z\tcy\tadded\tdriver",
      "# 0 at start; 2 added, 0 changed, 1 deleted; 1 at end",
      "# 3 versions; {one_page}",
      "t committed at 2000-01-01T00:00:00.000Z",
    ])
  })
}

fn cut_off_at(line_number: Int) -> CommandResult {
  refused(2, "line {line_number}: this commit has no newline after it, so it may have been cut off")
}

test "a commit that was cut off is refused, and the past can still be loaded" with scenarios {
  rest = "begin t\nput t emp/1 director\ncommit t at 1995-01-01"
  scenarios.run(main, autostart: false, files: [("rest.txt", rest)], () => {
    expect run_command("init db") == CommandResult {}
    hire = "begin t\nput t emp/1 clerk\ncommit t at 1990-01-01\n"
    promote = "begin t\nput t emp/1 manager\ncommit t"
    expect run_command("run db", input: hire + promote)
      == CommandResult { ..cut_off_at(6), stdout: "t committed at 1990-01-01T00:00:00.000Z\n" }
    expect run_command("run db rest.txt") == cut_off_at(3)

    // No other statement needs a newline.
    expect run_command("run db", input: "{promote} at 1991-01-01\nhistory emp/1") == printed([
      "t committed at 1991-01-01T00:00:00.000Z",
      "1990-01-01T00:00:00.000Z\tput\tclerk",
      "1991-01-01T00:00:00.000Z\tput\tmanager",
      "# 2 versions; {one_page}",
    ])
    expect run_command("run db", input: "begin t\nput t emp/2 nur")
      == CommandResult { exit_code: 1, stdout: "t rolled back: the script ended\n" }
  })
}

test "a database of one page stays one page when its last record is deleted" with scenarios {
  past = "begin t\nput t emp/1 clerk\ncommit t at 1990-01-01\n"
    + "begin t\nput t emp/1 manager\ncommit t at 1991-01-01\n"
  leave = "begin r\nbegin t\ndelete t emp/1\ncommit t at 1992-01-01\n"
    + "scan\nscan at 1990-06-30\nget emp/1 in r\nabort r"
  with_database("", () => {
    expect run_command("run db", input: past).exit_code == 0
    expect run_command("run db", input: leave) == printed([
      "t committed at 1992-01-01T00:00:00.000Z",
      "# 0 records; {one_page}",
      "emp/1\tclerk",
      "# 1 record; {one_page}",
      "emp/1\tmanager",
      "# 1 record; {one_page}",
      "r aborted",
    ])
  })
}

test "wherever a script is cut off, just the commits whose lines ended are made" with scenarios {
  (start, newline) = each(("", "\n"), ("\u{feff}", "\r\n"))
  lines = ["begin é", "put é a 1", "commit é at 1990-01-01", "begin t", " commit\tt at 1991-01-01"]
  whole = start + lines.join(newline) + newline
  sent = whole.bytes[..each(start.size..=whole.size)]
  ended = sent.count(byte => byte == '\n')
  scenarios.run(main, autostart: false, files: [("sent", sent)], () => {
    expect run_command("init db") == CommandResult {}
    outcome = run_command(each("run db", "run db sent"), input: sent)
    expect outcome.stdout.count("committed")
      == lines[..ended].count(line => line.contains("commit"))
    expect run_command("get db a").stdout.starts_with("a\t1") == (ended >= 3)
    if sent.cut_last('\n').1 is some(last_line) and last_line.contains("commit") {
      expect outcome == CommandResult { ..cut_off_at(ended + 1), stdout: outcome.stdout }
    }

    expect run_command("run db", input: "begin u\ncommit u at 1992-01-01\n").exit_code == 0
  })
}

test "a commit that changes nothing takes no stamp, unless it's dated" with scenarios {
  with_database("", () => {
    read = "begin t\nput t emp/1 clerk\ncommit t at 1990-01-01\nbegin r\nget emp/1 in r\ncommit r\n"
    expect run_command(
      "run db",
      input: read + "begin t\nput t emp/1 clerk\ncommit t at 1991-01-01\n",
    )
      == printed([
        "t committed at 1990-01-01T00:00:00.000Z",
        "emp/1\tclerk",
        "# 1 record; {one_page}",
        "r committed: nothing changed",
        "t committed at 1991-01-01T00:00:00.000Z",
      ])

    saves = saves_so_far()
    for writes in ["", "delete r emp/9\n", "put r emp/8 porter\ndelete r emp/8\n"] {
      expect run_command("run db", input: "begin r\n{writes}commit r\nhistory emp/8\n")
        == printed(["r committed: nothing changed", "# 0 versions; {one_page}"])
    }

    expect saves_so_far() == saves
    expect run_command("run db", input: "begin r\ncommit r") == cut_off_at(2)

    clash =
      "begin a\nbegin b\nput a emp/1 cook\nput b emp/1 porter\ncommit b\ncommit a at 1991-01-01\n"
    expect run_command("run db", input: clash) == CommandResult {
      ..printed([
        "b rolled back: another transaction wrote emp/1",
        "b not committed: it was rolled back",
        "a committed at 1991-01-01T00:00:00.000001Z",
      ]),
      exit_code: 1,
    }

    dated = "begin r\ncommit r at 1992-01-01\nbegin t\nput t emp/2 driver\ncommit t at 1991-06-01\n"
    expect run_command("run db", input: dated) == CommandResult {
      ..refused(2, "line 5: t has to be later than the last commit, at 1992-01-01T00:00:00.000Z"),
      stdout: "r committed at 1992-01-01T00:00:00.000Z\n",
    }

    // The same value is still a version.
    again = run_command("run db", input: "begin t\nput t emp/1 cook\ncommit t\n")
    expect again.stdout.starts_with("t committed at 2027-")
  })
}

// This is how a script from another system can look, with a byte-order mark, CRs and extra spaces.
fn hire_first_staff() -> CommandResult {
  staff = ["Zoe clerk", "ann nurse", "émile porter", "bo cook", "cy driver", "di vet", "ed baker"]
  puts = staff.map(person => "put t {person.replace(" ", "   ")} \r\n").join("")
  ending = "\r\ncommit t at 1990-01-01T09:30:00+01:00\r\nscan\r\n"
  run_command("run db", input: "\u{feff}# The first staff.\r\nbegin t\r\n{puts}{ending}")
}

test "an office is split, has a conflict, is merged again, and keeps its past" with scenarios {
  with_database("--page-size 256", () => {
    expect hire_first_staff() == printed([
      "t committed at 1990-01-01T08:30:00.000Z",
      "Zoe\tclerk\nann\tnurse\nbo\tcook\ncy\tdriver\ndi\tvet\ned\tbaker\némile\tporter",
      "# 7 records; 3 pages visited: 3 current, 0 sealed",
    ])

    promote = "begin slow\nbegin t\nput t ann head nurse\ncommit t at 1991-01-01\n"
    clash = "get ann in slow\nput slow ann matron\nput slow bo chef\nget bo in slow\n"
      + "commit slow at 1991-02-01\nget bo\n"
    expect run_command("run db", input: promote + clash) == CommandResult {
      ..printed([
        "t committed at 1991-01-01T00:00:00.000Z",
        "ann\tnurse\n# 1 record; 2 pages visited: 2 current, 0 sealed",
        "slow rolled back: another transaction wrote ann",
        "slow can't read: it was rolled back",
        "slow not committed: it was rolled back",
        "bo\tcook\n# 1 record; 2 pages visited: 2 current, 0 sealed",
      ]),
      exit_code: 1,
    }

    deletes = ["bo", "cy", "di", "ed", "émile"].map(name => "delete t {name}\n").join("")
    leave = "begin t\n{deletes}commit t at 1992-01-01\nscan\n"
    mistyped = "begin t\nput t flo typist\ncommit t at 2999-01-01\nscan\n"
    expect run_command("run db", input: leave + mistyped) == CommandResult {
      ..refused(2, "line 11: t can't be committed in the future"),
      stdout: "t committed at 1992-01-01T00:00:00.000Z\nZoe\tclerk\nann\thead nurse\n"
        + "# 2 records; 2 pages visited: 2 current, 0 sealed\n",
    }

    expect run_command("scan db --from ann --to di --at 1991-01-01") == printed([
      "ann\thead nurse\nbo\tcook\ncy\tdriver\ndi\tvet",
      "# 4 records; 3 pages visited: 1 current, 2 sealed",
    ])
    expect run_command("get db ann --at 1990-01-01 --trace") == printed([
      "ann\tnurse",
      "# visited current page 0",
      "# visited sealed page 0",
      "# 1 record; 2 pages visited: 1 current, 1 sealed",
    ])
    expect run_command("init db") == refused(2, "there's already a database in that folder")
    expect run_command("check db") == printed([
      "records: 2",
      "versions: 13",
      "copies of versions: 2",
      "levels: 2",
      "current pages: 1 leaf and 1 index, in 512 bytes",
      "sealed pages: 2 leaves and 0 indexes, in 256 bytes",
    ])
  })
}
