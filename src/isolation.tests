// Runs the real main, to show what's read inside an open transaction and beside one.
import server/scenarios { becomes_true, run_command, start_command }
import ./commands { printed, run, three_grades, with_database, with_loaded }

test "a script in a pipe is answered as it goes, and others read meanwhile" with scenarios {
  with_loaded("begin t\nput t ann manager\ncommit t at 1994-03-01\n", () => {
    writer = start_command("run db")
    writer.type_text("begin a\nput a ann director\nget ann in a\n")
    expect becomes_true(1s, () => writer.stdout().contains("ann\tdirector"))
    expect run_command("get db ann").stdout.starts_with("ann\tmanager")

    writer.type_text("commit a\n")
    expect becomes_true(1s, () => writer.stdout().contains("a committed at 2027-"))
    expect run_command("get db ann").stdout.starts_with("ann\tdirector")
    writer.close_input()
    expect writer.wait_for_exit(1s) == 0
  })
}

test "a transaction reads today's records from current pages, until another takes a stamp"
    with scenarios {
  with_database("", () => {
    expect run("{three_grades()}; seal").exit_code == 0
    ada = "emp/1\tAda, clerk, grade 3"
    today = "2 pages visited: 2 current, 0 sealed"
    expect run("begin q; scan in q; get emp/1 in q; scan; commit q")
      == printed(List.filled(3, "{ada}\n# 1 record; {today}") + ["q committed: nothing changed"])

    writes = "begin q; put q emp/2 Bram; begin r; commit r; scan in q; delete q emp/1; scan in q"
    hire = "begin t; put t emp/3 Cleo; commit t at 1991-01-01"
    expect run("{writes}; {hire}; get emp/3 in q; abort q") == printed([
      "r committed: nothing changed",
      "{ada}\nemp/2\tBram\n# 2 records; {today}",
      "emp/2\tBram\n# 1 record; {today}",
      "t committed at 1991-01-01T00:00:00.000Z",
      "# 0 records; 3 pages visited: 2 current, 1 sealed",
      "q aborted",
    ])
  })
}
