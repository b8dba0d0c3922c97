import io
import system { FakeDisk, FakeStdout }
import ./audit
import ./head_file
import ./pages
import ./regions
import ./samples { second, small_store }
import ./sessions { execute, flush, take_printed }

with Fs, Disk, FileInfo, FileControl = FakeDisk.new(), Stdout, Console = FakeStdout.new()

// Runs statements that are separated by semicolons, with the clock at one second past 1970.
fn Session.run(edit self, statements: Str) {
  for line in statements.split(';') { execute(edit self, line, second(1)) }
}

fn saved_head() -> head_file.Head { head_file.read(io.Folder.open_to_read("db")) }

test "a commit is saved before it's reported" {
  var session = Session(small_store(), false)
  session.run("begin t; put t ann clerk; commit t")
  expect saved_head().root is none and take_printed() == ""
  expect flush(edit session) == "t committed at 1970-01-01T00:00:01.000Z\n"
  expect saved_head().last_commit == second(1)
  expect not session.has_lost_work
}

test "a script that commits nothing saves nothing" {
  var session = Session(small_store(), false)
  session.run("begin t; put t ann clerk; abort t; begin u; put u bo cook")
  expect not session.has_lost_work
  session.end()
  expect take_printed() == "t aborted\nu rolled back: the script ended\n"
  expect session.has_lost_work and saved_head().generation == 1
}

test "a seal that finds nothing saves nothing, and one that finds a leaf saves it once" {
  var session = Session(small_store(), false)
  session.run("begin t; put t ann clerk; seal")
  expect flush(edit session) == "0 leaves sealed\n" and saved_head().generation == 1
  session.run("commit t; begin t; delete t ann; commit t")
  _ = flush(edit session)

  for line in ["1 leaf sealed\n", "0 leaves sealed\n"] {
    session.run("seal")
    expect flush(edit session) == line and flush(edit session) == ""
    expect saved_head().generation == 3
  }
}

test "a conflict rolls back all of a transaction, and the script goes on" {
  var session = Session(small_store(), false)
  session.run("begin a; begin b; put b bo cook; put a ann clerk; put b ann cook; put b cy cook")
  session.run("get bo in b; commit b; put a bo driver; commit a; scan")
  expect flush(edit session).lines()[..6] == [
    "b rolled back: another transaction wrote ann",
    "b can't read: it was rolled back",
    "b not committed: it was rolled back",
    "a committed at 1970-01-01T00:00:01.000Z",
    "ann\tclerk",
    "bo\tdriver",
  ]
  expect session.has_lost_work
}

test "a name has to be open, and only once" {
  var session = Session(small_store(), false)
  session.run("begin a; commit a; begin b")
  expect session.run(each("put a k v", "commit a", "abort a", "scan in a")) fails Mistake {
    message: "no transaction called a is open",
  }

  expect session.run("begin b") fails Mistake { message: "b has already begun" }
}

test "an open transaction that fills a batch has its pages saved without its drafts" {
  var session = Session(small_store(), false, BatchLimits { unsaved_bytes: 4 * 128 }), saves = 0
  session.run("begin big")
  for n in 0..40 {
    session.run("put big k{n} unconfirmed")
    if not session.is_batch_full() { continue }

    expect flush(edit session) == "" and not session.is_batch_full()
    saves += 1
    expect saved_head().generation == 1 + saves
    expect audit.check(store.open_to_read("db")).versions == 0
    expect not io.read("db/current").contains("unconfirmed")
  }

  expect saves >= 5
  (ending, records) = each(("commit big", 39), ("abort big", 0))
  session.run("{ending}; begin next; delete next k7; commit next")
  _ = flush(edit session)
  expect audit.check(store.open_to_read("db")).records == records
  expect not session.has_lost_work
}

test "a load that's rolled back leaves no pages, even if they were saved and no commit follows" {
  var session = Session(small_store(), false)
  session.run("begin big")
  for n in 0..40 { session.run("put big k{n} unconfirmed") }
  session.run("begin t; put t ann clerk; commit t")
  if each(true, false) { _ = flush(edit session) }

  // It's aborted, has a conflict, or is left open.
  session.run(each("abort big", "put big ann cook", "put big bo cook"))
  session.end()
  inventory = audit.check(store.open_to_read("db"))
  expect inventory.records == 1 and inventory.current.leaves == 1
}

test "a load that's deleted again takes no stamp and leaves no pages, even if they were saved" {
  var session = Session(small_store(), false, BatchLimits { unsaved_bytes: 4 * 128 })
  session.run("begin big")
  for n in 0..40 { session.run("put big k{n} unconfirmed") }
  expect flush(edit session) == "" and saved_head().generation == 2
  for n in 0..40 { session.run("delete big k{n}") }
  session.run("commit big")
  session.end()
  expect take_printed() == "big committed: nothing changed\n" and not session.has_lost_work
  expect audit.check(store.open_to_read("db")).current.leaves == 1
  expect saved_head().last_commit == regions.before_time
}

test "output that fills a batch is let out, with no need for a save" {
  var session = Session(small_store(), false, BatchLimits { held_output: 20 })
  session.run("begin a; abort a")
  expect not session.is_batch_full()
  session.run("begin b; abort b")
  expect session.is_batch_full()
  expect flush(edit session) == "a aborted\nb aborted\n" and not session.is_batch_full()
  expect saved_head().generation == 1
}

test "a write reads no more pages for having been open a long time" {
  var session = Session(small_store(), false)
  session.run("begin slow")
  for n in 0..300 { session.run("begin t; put t ann v{n}; commit t") }
  _ = flush(edit session)

  earlier = Disk.read_at.calls.size
  session.run("put slow bo cook")
  expect Disk.read_at.calls.size - earlier == 1
}

test "commits to a sparse leaf read a neighbor once, and never a large one" {
  store.create("db", pages.Policy {})
  var session = Session(store.open_to_write("db"), false)
  session.run("begin t; put t a {"x".repeat(4020)}; put t b clerk")
  session.run("put t c {"x".repeat(100_000)}; commit t")
  _ = flush(edit session)

  earlier = Disk.read_at.calls.size
  for n in 0..20 { session.run("begin t; put t b v{n}; commit t") }

  // These are b's leaf, the size of each neighbor, and a's leaf.
  expect Disk.read_at.calls.size - earlier == 4
}

test "pages that an earlier program never merged are merged where they're written to" {
  store.create("db", pages.Policy { page_size: 300 })
  var db = store.open_to_write("db")
  for n in 0..40 { samples.write(edit db, "k{n}", "clerk", n - 80) }
  for n in 0..40 { samples.write(edit db, "k{n}", "", n - 40) }
  db.save()
  expect audit.check(db).current.leaves > 8

  var session = Session(take db, false)
  session.run("begin t; {each("put t k7 clerk; commit t", "delete t k7; commit t at 1970-01-01")}")
  _ = flush(edit session)
  expect audit.check(store.open_to_read("db")).current.leaves == 1
}
