import system { FakeDisk }
import ./head_file
import ./samples { second, small_store }

with Fs, Disk, FileInfo, FileControl = FakeDisk.new()

// Runs statements that are separated by semicolons, with the clock at one second past 1970.
fn Session.run(edit self, statements: Str) {
  for line in statements.split(';') {
    @execute(script.parse(line) else panic("a blank statement"), second(1))
  }
}

test "a commit is saved before it's reported" {
  var session = Session(small_store(), false)
  session.run("begin t; put t ann clerk; commit t")
  expect head_file.read("db").root is none
  expect session.end_batch() == "t committed at 1970-01-01T00:00:01.000Z\n"
  expect head_file.read("db").last_commit == second(1)
  expect not session.has_lost_work
}

test "a script that commits nothing saves nothing" {
  var session = Session(small_store(), false)
  session.run("begin t; put t ann clerk; abort t; begin u; put u bo cook")
  expect not session.has_lost_work
  session.end()
  expect session.end_batch() == "t aborted\nu rolled back: the script ended\n"
  expect session.has_lost_work and head_file.read("db").generation == 1
}

test "a conflict rolls back all of a transaction, and the script goes on" {
  var session = Session(small_store(), false)
  session.run("begin a; begin b; put b bo cook; put a ann clerk; put b ann cook; put b cy cook")
  session.run("get bo in b; commit b; put a bo driver; commit a; scan")
  expect session.end_batch().lines()[..6] == [
    "b rolled back: another transaction wrote ann",
    "b can't read: it was rolled back",
    "b not committed: it was rolled back",
    "a committed at 1970-01-01T00:00:01.000Z",
    "ann\tclerk",
    "bo\tdriver",
  ]
  expect session.has_lost_work
}

test "a name has to be open, and only once" {
  var session = Session(small_store(), false)
  session.run("begin a; commit a; begin b")
  expect session.run(each("put a k v", "commit a", "abort a", "scan in a")) fails Mistake {
    message: "no transaction called a is open",
  }

  expect session.run("begin b") fails Mistake { message: "b has already begun" }
}
