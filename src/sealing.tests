// Runs the real main on scripts that seal the past.
import server/scenarios { CommandResult, becomes_true, power_loss, run_command, start_command }
import ./commands { grade, printed, run, sealed_bytes, three_grades, with_database }

fn sealed_pages() -> Text {
  outcome = run_command("check db")
  expect outcome.exit_code == 0
  (outcome.stdout.cut_text("sealed pages: ").1 else panic("no such line")).cut(',').0
}

test "a quiet page is sealed at each year's end, and reads as it did" with scenarios {
  with_database("", () => {
    hire = "begin t; put t emp/1 Ada, clerk, grade 1; put t emp/2 Bram, driver, grade 1"
    expect run("seal; {hire}; commit t at 1990-04-06; seal; scan") == printed([
      "0 leaves sealed",
      "t committed at 1990-04-06T00:00:00.000Z",
      "0 leaves sealed",
      "emp/1\tAda, clerk, grade 1",
      "emp/2\tBram, driver, grade 1",
      "# 2 records; 1 page visited: 1 current, 0 sealed",
    ])

    year = "begin t; put t emp/1 Ada, clerk, grade 2; put t emp/2 Bram, driver, grade 2;"
      + "commit t at 1990-07-01;"
      + "begin t; put t emp/1 Ada, clerk, grade 3; delete t emp/2; commit t at 1990-10-01"
    expect run("{year}; seal; seal; scan; scan at 1990-08-01") == printed([
      "t committed at 1990-07-01T00:00:00.000Z",
      "t committed at 1990-10-01T00:00:00.000Z",
      "1 leaf sealed",
      "0 leaves sealed",
      "emp/1\tAda, clerk, grade 3",
      "# 1 record; 2 pages visited: 2 current, 0 sealed",
      "emp/1\tAda, clerk, grade 2",
      "emp/2\tBram, driver, grade 2",
      "# 2 records; 2 pages visited: 1 current, 1 sealed",
    ])

    later = "{grade(4, "1990-10-02")}; {grade(5, "1991-01-01")}; {grade(6, "1991-04-05")}"
    expect run("{later}; get emp/1 at 1990-10-01T00:00:00Z; get emp/1 at 1990-10-02") == printed([
      "t committed at 1990-10-02T00:00:00.000Z",
      "t committed at 1991-01-01T00:00:00.000Z",
      "t committed at 1991-04-05T00:00:00.000Z",
      "emp/1\tAda, clerk, grade 3",
      "# 1 record; 2 pages visited: 1 current, 1 sealed",
      "emp/1\tAda, clerk, grade 4",
      "# 1 record; 2 pages visited: 2 current, 0 sealed",
    ])

    expect run("seal") == printed(["1 leaf sealed"])
    expect run_command("history db emp/1") == printed([
      "1990-04-06T00:00:00.000Z\tput\tAda, clerk, grade 1",
      "1990-07-01T00:00:00.000Z\tput\tAda, clerk, grade 2",
      "1990-10-01T00:00:00.000Z\tput\tAda, clerk, grade 3",
      "1990-10-02T00:00:00.000Z\tput\tAda, clerk, grade 4",
      "1991-01-01T00:00:00.000Z\tput\tAda, clerk, grade 5",
      "1991-04-05T00:00:00.000Z\tput\tAda, clerk, grade 6",
      "# 6 versions; 4 pages visited: 2 current, 2 sealed",
    ])
    expect run_command("changes db --since 1990-10-01 --until 1990-12-31 --opening") == printed([
      "1990-07-01T00:00:00.000Z\temp/1\theld\tAda, clerk, grade 2",
      "1990-10-01T00:00:00.000Z\temp/1\tchanged\tAda, clerk, grade 3",
      "1990-10-02T00:00:00.000Z\temp/1\tchanged\tAda, clerk, grade 4",
      "1990-07-01T00:00:00.000Z\temp/2\theld\tBram, driver, grade 2",
      "1990-10-01T00:00:00.000Z\temp/2\tdeleted\tBram, driver, grade 2",
      "# 2 at start; 0 added, 2 changed, 1 deleted; 1 at end",
      "# 5 versions; 3 pages visited: 1 current, 2 sealed",
    ])

    // The seal used no stamp.
    same_day = "begin t; put t emp/3 Cleo, nurse, grade 1; commit t at 1991-04-05"
    expect run("{same_day}; seal 1991-04-05; scan") == CommandResult {
      exit_code: 2,
      stdout: "t committed at 1991-04-05T00:00:00.000001Z\n",
      stderr: "decades: line 4: expected seal\n",
    }

    expect sealed_pages() == "2 leaves and 0 indexes"
  })
}

test "a leaf with less than the database's share superseded is left alone" with scenarios {
  // The first grade is 31 of the leaf's 79 bytes.
  (share, line, sealed) = each((39, "1 leaf sealed", "1 leaf"), (40, "0 leaves sealed", "0 leaves"))
  with_database("--superseded {share}", () => {
    expect run("{grade(1, "1990-01-01")}; {grade(2, "1990-02-01")}").exit_code == 0
    expect run("seal") == printed([line])
    expect sealed_pages() == "{sealed} and 0 indexes"
  })
}

test "open transactions keep their writes, snapshots and conflicts over a seal" with scenarios {
  with_database("", () => {
    start = "begin t; put t a clerk; put t b cook; commit t at 1990-01-01; begin u; begin v"
    leave = "put u c unconfirmed; begin t; delete t b; commit t at 1990-02-01"
    rest = "scan in u; put v b chef; abort v; commit u at 1990-02-01; scan"
    expect run("{start}; {leave}; seal; {rest}") == CommandResult {
      ..printed([
        "t committed at 1990-01-01T00:00:00.000Z",
        "t committed at 1990-02-01T00:00:00.000Z",
        "1 leaf sealed",
        "a\tclerk\nb\tcook\nc\tunconfirmed",
        "# 3 records; 3 pages visited: 2 current, 1 sealed",
        "v rolled back: another transaction wrote b",
        "v aborted",
        "u committed at 1990-02-01T00:00:00.000001Z",
        "a\tclerk\nc\tunconfirmed",
        "# 2 records; 2 pages visited: 2 current, 0 sealed",
      ]),
      exit_code: 1,
    }

    expect not sealed_bytes().contains("unconfirmed")
  })
}

test "the past is on disk once a seal is reported, though nothing is committed" with scenarios {
  // The long write fills the leaf, which is then sealed in memory before `seal` comes to it.
  (value, line) = each(("x", "1 leaf sealed\n"), ("x".repeat(45), "0 leaves sealed\n"))
  with_database("--page-size 200", () => {
    expect run(three_grades()).exit_code == 0
    expect sealed_pages() == "0 leaves and 0 indexes"
    writer = start_command("run db")
    writer.type_text("begin t\nput t emp/2 {value}\nseal\n")
    expect becomes_true(1s, () => writer.stdout() == line)
    power_loss()
    expect sealed_pages() == "1 leaf and 0 indexes"
  })
}

test "a seal is kept if a mistake follows it, and needs no newline" with scenarios {
  with_database("", () => {
    expect run(three_grades()).exit_code == 0
    (input, exit_code) = each(("seal", 0), ("seal\nseal now\n", 2))
    outcome = run_command("run db", input: input)
    expect (outcome.stdout, outcome.exit_code) == ("1 leaf sealed\n", exit_code)
    expect sealed_pages() == "1 leaf and 0 indexes"
  })
}
