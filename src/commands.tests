// Helpers for the tests that run the real main on a simulated machine.
import bytes
import server/scenarios { CommandResult, read_file_bytes, run_command }
import ./head_file { Head }
import ./main

// Runs a test's commands on a machine that has a new database, in the folder db.
pub fn with_database(options: Str, scene: fn()) {
  scenarios.run(main.main, autostart: false, () => {
    expect run_command("init db {options}") == CommandResult {}
    scene()
  })
}

// The same, once a script has been run on it.
pub fn with_loaded(script: Str, scene: fn()) {
  with_database("", () => {
    expect run_command("run db", input: script).exit_code == 0
    scene()
  })
}

// Runs statements that are separated by semicolons.
pub fn run(statements: Str) -> CommandResult {
  run_command("run db", input: statements.replace(";", "\n") + "\n")
}

pub fn printed(lines: [Str]) -> CommandResult { CommandResult { stdout: lines.join("\n") + "\n" } }

pub fn refused(exit_code: Int, message: Str) -> CommandResult {
  CommandResult { exit_code, stderr: "decades: {message}\n" }
}

pub const one_page = "1 page visited: 1 current, 0 sealed"

pub fn file_bytes(name: Str) -> List<u8> { read_file_bytes(name) else panic("no such file") }

pub fn sealed_bytes() -> List<u8> { file_bytes("db/history") }

pub fn saves_so_far() -> Int {
  (bytes.try_decode<Head>(file_bytes("db/head")[4..]) else panic("no head")).generation
}

// Begins a transaction that gives six people the same post, and is named after it.
pub fn propose(post: Str) -> Text {
  "begin {post}\n" + List.filled_by(6, n => "put {post} k{n} the {post} post\n").join("")
}

// The same transaction with its commit. In small pages, a few of these seal some.
pub fn appoint(post: Str, date: Str = "") -> Text { "{propose(post)}commit {post} {date}\n" }

// These two are statements for `run`.
pub fn grade(n: Int, date: Str) -> Text {
  "begin t; put t emp/1 Ada, clerk, grade {n}; commit t at {date}"
}

pub fn three_grades() -> Text {
  "{grade(1, "1990-01-01")}; {grade(2, "1990-02-01")}; {grade(3, "1990-03-01")}"
}
