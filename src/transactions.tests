import io
import system { FakeDisk }
import ./pages { Policy }
import ./samples { second, small_store, write }

with Fs, Disk, FileInfo, FileControl = FakeDisk.new()

fn Transaction.sees(self, store: Store) -> Text {
  var rows = List<Text>(), walker = Walker()
  @scan(store, regions.everything(), edit walker, (key, value) => rows.push("{key}={value}"))
  rows.join(" ")
}

fn committed(store: Store) -> Text {
  var conflicts = Conflicts()
  begin(store, edit conflicts, TransactionId(99)).sees(store)
}

test "drafts are seen only by their transaction, until it commits" {
  var db = small_store(), conflicts = Conflicts()
  for n, key in ["b", "d", "f"] { write(edit db, key, "old", n) }
  var mine = begin(db, edit conflicts, TransactionId(1))
  other = begin(db, edit conflicts, TransactionId(2))
  for key in ["g", "a", "d"] { expect mine.write(edit db, conflicts, key, "new") }
  expect mine.write(edit db, conflicts, "b", none)
  expect mine.sees(db) == "a=new d=new f=old g=new"
  expect committed(db) == "b=old d=old f=old"

  expect mine.commit(edit db, edit conflicts, second(9), none) == second(9)
  expect committed(db) == "a=new d=new f=old g=new"
  expect other.sees(db) == "b=old d=old f=old"
}

test "a record has one writer at a time, and a rollback frees it" {
  var db = small_store(), conflicts = Conflicts()
  var first = begin(db, edit conflicts, TransactionId(1))
  var other = begin(db, edit conflicts, TransactionId(2))
  expect first.write(edit db, conflicts, "ann", "clerk")
  expect not other.write(edit db, conflicts, "ann", "cook")
  first.roll_back(edit db, edit conflicts)
  expect committed(db) == ""
  expect other.write(edit db, conflicts, "ann", "cook")
}

test "a change since the snapshot is a conflict, even once it's only in a sealed page" {
  var db = small_store(), conflicts = Conflicts()
  write(edit db, "ann", "clerk", 0)
  var slow = begin(db, edit conflicts, TransactionId(1))
  var quick = begin(db, edit conflicts, TransactionId(2))
  expect quick.write(edit db, conflicts, "ann", none)
  _ = quick.commit(edit db, edit conflicts, second(1), none)
  for n in 2..50 { write(edit db, "bo", "v{n}", n) }
  expect slow.sees(db) == "ann=clerk"
  expect not slow.write(edit db, conflicts, "ann", "manager")
  expect slow.write(edit db, conflicts, "cy", "driver")
}

test "a draft stays current, and off the disk, while its page is sealed again and again" {
  var db = small_store(), conflicts = Conflicts()
  write(edit db, "ann", "clerk", 0)
  var slow = begin(db, edit conflicts, TransactionId(1))
  expect slow.write(edit db, conflicts, "ann", "draft")
  for n in 1..50 { write(edit db, "an", "v{n}", n) }
  db.save()
  expect io.read("db/history").contains("v1")
  expect not io.read("db/history").contains("draft") and not io.read("db/current").contains("draft")
  _ = slow.commit(edit db, edit conflicts, second(50), none)
  expect committed(db) == "an=v49 ann=draft"
}

test "however full its leaf is, a commit is read whole at its own stamp" {
  store.create("db", Policy { page_size: 256, superseded: 1 })
  var db = store.open_to_write("db"), conflicts = Conflicts()
  value = "x".repeat(each(1..=200))
  for n in 0..3 {
    var both = begin(db, edit conflicts, TransactionId(n))
    expect both.write(edit db, conflicts, "a", "{value}{n}")
      and both.write(edit db, conflicts, "b", "{n}")
    _ = both.commit(edit db, edit conflicts, second(n), none)
    expect committed(db) == "a={value}{n} b={n}"
  }
}
