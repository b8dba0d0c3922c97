// Runs the real main on a simulated machine that's killed, loses power, has a failing disk, or runs
// other commands at the same time.
import sim
import server/scenarios {
  becomes_true, check_all_or_nothing, check_concurrent, power_loss, run_command, start_command,
  write_file,
}
import ./commands { appoint, file_bytes, printed, propose, saves_so_far, sealed_bytes }
import ./main
import ./session { BatchLimits }

const staff = ["ann", "bo", "cy", "di", "ed", "flo"]

// A transaction that gives everyone the same grade, and is large enough to split pages.
fn regrade(grade: Int, date: Str = "") -> Text {
  puts = staff.map(name => "put g{grade} {name} grade {grade} of the pay scale\n").join("")
  "begin g{grade}\n{puts}commit g{grade} {date}\n"
}

fn on_its_date(grade: Int) -> Text { regrade(grade, "at {1980 + grade}-01-01") }

fn rows(command: Str) -> List<Text> {
  outcome = run_command(command)
  expect outcome.exit_code == 0
  outcome.stdout.lines().filter(line => not line.starts_with("#")).map(line => Text(line))
}

fn all_at(grade: Int) -> List<Text> { staff.map(name => "{name}\tgrade {grade} of the pay scale") }

// Starts with grades 1 to 3 committed, and with both sealed pages and blocks to use again.
fn with_staff(scene: fn()) {
  files: [(Str, [u8])] = [
    ("four", on_its_date(4)),
    ("also-four", on_its_date(4).replace("pay", "new")),
  ]
  scenarios.run(main.main, autostart: false, files: files, () => {
    expect run_command("init db --page-size 256 --superseded 20").exit_code == 0
    for grade in 1..=3 {
      expect run_command("run db", input: on_its_date(grade)).exit_code == 0
    }

    scene()
  })
}

test "whatever fails, a transaction is saved whole or not at all" with scenarios {
  with_staff(() => {
    script = regrade(4, "at 1984-01-01T00:00:00Z")
    check_all_or_nothing("run db", input: script, reads: ["scan db", "history db ann", "check db"])
  })
}

test "whatever fails, a database is made or can still be made" with scenarios {
  scenarios.run(main.main, autostart: false, () => {
    _ = simulate(() => run_command("init db"))
    if run_command("check db").exit_code != 0 { expect run_command("init db").exit_code == 0 }
    expect run_command("run db", input: on_its_date(1)).exit_code == 0
    power_loss()
    expect rows("scan db") == all_at(1)
  })
}

test "whatever fails, reported commits and sealed pages last, and work goes on" with scenarios {
  with_staff(() => {
    sealed = sealed_bytes()
    expect not sealed.is_empty()
    output = simulate(() => {
      writer = start_command("run db")
      writer.type_text("begin open\nput open bob never committed\n")
      for grade in 4..=6 {
        writer.type_text(on_its_date(grade))
        _ = becomes_true(
          1h,
          () => writer.stdout().contains("g{grade}") or writer.exit_code() is not none,
        )
      }

      writer.close_input()
      _ = writer.wait_for_exit(1h)
      writer.stdout()
    })

    // The commit that was being saved may have made it, too.
    reported = 3 + output.count("committed at")
    saved = rows("history db ann").size
    expect reported <= saved <= reported + 1
    expect rows("scan db") == all_at(saved)

    // The next run builds on whatever it finds, so that has to be durable as well.
    expect run_command("run db", input: on_its_date(7)).exit_code == 0
    power_loss()
    for grade in 1..=saved {
      expect rows("scan db --at {1980 + grade}-06-01") == all_at(grade)
    }

    expect rows("scan db") == all_at(7)
    expect run_command("check db").exit_code == 0
    expect sealed_bytes().starts_with(sealed) and not sealed_bytes().contains("never committed")
  })
}

fn appointed(name: Str) -> Text {
  List.filled_by(6, n => "k{n}\tthe {name} post\n").join("") + "#"
}

test "whatever fails, a transaction that fills batches is saved whole or not at all"
    with scenarios {
  past = appoint("old", "at 1980-01-01") + appoint("mid")
  commits = each(true, false)
  large = if commits { appoint("new") } else { propose("new") }
  limits = BatchLimits { unsaved_bytes: 3 * 192 }
  scenarios.run(() => main.main_with(limits), autostart: false, files: [("large", large)], () => {
    expect run_command("init db --page-size 192 --superseded 10").exit_code == 0
    expect run_command("run db", input: past).exit_code == 0
    sealed = sealed_bytes()
    saves = saves_so_far()

    outcome = simulate(() => run_command("run db large"))

    // With nothing committed, only full batches can have made these saves.
    if outcome.exit_code == 1 {
      expect saves_so_far() >= saves + 2 and sealed_bytes().size > sealed.size
    }

    expect run_command("run db", input: "begin t\nput t a clerk\ncommit t\n").exit_code == 0
    power_loss()
    today = run_command("scan db --from k").stdout
    is_saved = today.starts_with(appointed("new"))
    expect is_saved or today.starts_with(appointed("mid"))
    if outcome.stdout.contains("new committed") { expect is_saved }
    if not commits {
      expect not is_saved
      expect not (file_bytes("db/current") + sealed_bytes()).contains("new post")
    }

    expect run_command("scan db --at 1980-01-01").stdout.starts_with(appointed("old"))
    expect run_command("check db").exit_code == 0
    expect sealed_bytes().starts_with(sealed)
  })
}

const clerks = List.filled_by(24, n => "emp/{n.zero_pad(2)}")

fn dismiss_all_but_one() -> Text {
  deletes = clerks[1..].map(name => "delete t {name}\n").join("")
  "begin t\n{deletes}commit t at 1990-01-01\n"
}

// Starts with three levels of pages, and a script that has them all merged.
fn with_leavers(scene: fn()) {
  scenarios.run(main.main, autostart: false, files: [("leave", dismiss_all_but_one())], () => {
    puts = clerks.map(name => "put t {name} clerk\n").join("")
    expect run_command("init db --page-size 256").exit_code == 0
    expect run_command("run db", input: "begin t\n{puts}commit t at 1980-01-01\n").exit_code == 0
    scene()
  })
}

const reads_of_leavers: List<Text> = [
  "scan db",
  "scan db --at 1985-01-01",
  "history db emp/00",
  "history db emp/20",
  "check db",
]

test "the leavers' script merges leaves and indexes" with scenarios {
  with_leavers(() => {
    expect run_command("run db leave").exit_code == 0
    inventory = run_command("check db").stdout
    expect inventory.contains("levels: 3\ncurrent pages: 1 leaf and 2 indexes")
    expect rows("scan db --at 1985-01-01") == clerks.map(name => "{name}\tclerk")
    expect rows("history db emp/00") == ["1980-01-01T00:00:00.000Z\tput\tclerk"]
  })
}

test "whatever fails, a merge is saved whole or not at all" with scenarios {
  with_leavers(() => check_all_or_nothing("run db leave", reads: reads_of_leavers))
}

test "a reader beside a merge sees the pages from before it or after it" with scenarios {
  with_leavers(() => {
    check_concurrent(each("scan db --at 1985-01-01", "history db emp/20"), "run db leave", reads: [
      "check db",
    ])
  })
}

// Starts with several leaves that have room, and are half superseded.
fn with_quiet_pages(scene: fn()) {
  scenarios.run(main.main, autostart: false, files: [("seal", "seal\n")], () => {
    expect run_command("init db --page-size 256 --superseded 35").exit_code == 0
    expect run_command("run db", input: on_its_date(1) + on_its_date(2)).exit_code == 0
    scene()
  })
}

test "the quiet pages have several leaves to seal" with scenarios {
  with_quiet_pages(() => {
    expect run_command("run db seal").stdout == "3 leaves sealed\n"
  })
}

test "whatever fails, a seal within one batch is saved whole or not at all" with scenarios {
  with_quiet_pages(() => {
    check_all_or_nothing("run db seal", reads: ["scan db", "changes db", "check db"])
  })
}

const reads_of_posts: List<Text> = ["scan db", "scan db --at 1980-01-01", "changes db", "export db"]

fn rows_of_posts() -> List<Text> {
  lines = reads_of_posts.flat_map(command => run_command(command).stdout.lines().map(Text))
  lines.filter(line => not line.contains("visited"))
}

test "whatever fails, a seal that fills batches changes no row, and can be finished"
    with scenarios {
  past = appoint("old", "at 1980-01-01") + appoint("mid")
  limits = BatchLimits { unsaved_bytes: 3 * 192 }
  files: [(Str, [u8])] = [("seal", "begin t\nput t k0 new\nseal\nabort t\n")]
  scenarios.run(() => main.main_with(limits), autostart: false, files: files, () => {
    expect run_command("init db --page-size 192 --superseded 30").exit_code == 0
    expect run_command("run db", input: past).exit_code == 0
    (rows, sealed, saves) = (rows_of_posts(), sealed_bytes(), saves_so_far())

    outcome = simulate(() => run_command("run db seal"))
    power_loss()
    expect run_command("check db").exit_code == 0 and rows_of_posts() == rows

    again = run_command("run db", input: "seal\n")
    expect again.exit_code == 0 and saves_so_far() >= saves + 2
    if outcome.stdout.contains("sealed") { expect again == printed(["0 leaves sealed"]) }
    expect run_command("check db").exit_code == 0 and rows_of_posts() == rows
    expect sealed_bytes().starts_with(sealed)
    expect not sealed_bytes().contains("new")
  })
}

test "a seal takes turns with another, and a reader sees the pages before or after" with scenarios {
  with_quiet_pages(() => {
    check_concurrent(each("run db seal", "changes db", "check db"), "run db seal", reads: [
      "check db",
    ])
  })
}

table Command | arguments: Str {
  write       | "run db four"
  other_write | "run db also-four"
  read_past   | "history db ann"
  list        | "changes db"
  export      | "export db"
  check       | "check db"
}

test "two commands at once act as if one ran after the other" with scenarios {
  (first, second) = each(
    (Command.write, Command.other_write),
    (Command.write, Command.read_past),
    (Command.read_past, Command.write),
    (Command.list, Command.write),
    (Command.export, Command.write),
    (Command.check, Command.write),
  )

  with_staff(() => check_concurrent(first.arguments, second.arguments, reads: ["history db ann"]))
}

fn write_without_waiting() {
  started = Clock.monotonic()
  for grade in 4..=7 {
    expect run_command("run db", input: on_its_date(grade)).exit_code == 0
  }

  expect Clock.monotonic() - started < 10s
}

test "a reader that stalls holds up no writer, and still reads one whole state" with scenarios {
  with_staff(() => {
    operation = each(1..=25)
    (outcome, writes) = sim.pause_at_file_operation(
      operation,
      1m,
      () => rows("scan db"),
      _ => write_without_waiting(),
    )

    if operation == 25 { expect writes is none }  // So no operation was left out.
    expect outcome == all_at(3) or outcome == all_at(7)
  })
}

test "a listing that stalls holds up no writer, and has only whole commits" with scenarios {
  with_staff(() => {
    command = each("changes db", "export db") + " --from di --since 1983-01-01"
    before = rows(command)
    operation = each(1..=40)
    (outcome, writes) =
      sim.pause_at_file_operation(operation, 1m, () => rows(command), _ => write_without_waiting())

    if operation == 40 { expect writes is none }  // So no operation was left out.
    expect outcome == before or outcome == rows(command)
  })
}

test "a damaged byte is reported, and never changes an answer" (position: u16) with scenarios {
  with_staff(() => {
    commands = [
      "scan db",
      "scan db --at 1981-06-01",
      "history db flo",
      "changes db",
      "export db",
      "check db",
    ]
    sound = commands.map(command => run_command(command))
    file = each("db/head", "db/current", "db/history")
    var contents = file_bytes(file)
    contents[position % contents.size] ^= 0x10
    write_file(file, contents)

    for at, command in commands {
      outcome = run_command(command)
      is_reported = outcome.exit_code == 3 and outcome.stderr.contains("is damaged")
      expect outcome == sound[at] or (is_reported and sound[at].stdout.starts_with(outcome.stdout))

      // Only the current file has blocks that are free, where damage does no harm.
      if command == "check db" and file != "db/current" { expect is_reported }
    }
  })
}
