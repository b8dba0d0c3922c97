import io
import system { FakeDisk }
import ./pages { Policy }
import ./samples { second, small_store, write }

with Fs, Disk, FileInfo, FileControl = FakeDisk.new()

fn Transaction.sees(self, store: Store) -> Text {
  var rows = List<Text>(), visits = Visits()
  @scan(store, regions.everything(), edit visits, (key, value) => rows.push("{key}={value}"))
  rows.join(" ")
}

fn committed(store: Store) -> Text { begin(store, TransactionId(99)).sees(store) }

test "drafts are seen only by their transaction, until it commits" {
  var db = small_store()
  for n, key in ["b", "d", "f"] { write(edit db, key, "old", n) }
  var mine = begin(db, TransactionId(1))
  other = begin(db, TransactionId(2))
  for key in ["g", "a", "d"] { expect mine.write(edit db, key, "new") }
  expect mine.write(edit db, "b", none)
  expect mine.sees(db) == "a=new d=new f=old g=new"
  expect committed(db) == "b=old d=old f=old"

  expect mine.commit(edit db, second(9), none) == second(9)
  expect committed(db) == "a=new d=new f=old g=new"
  expect other.sees(db) == "b=old d=old f=old"
}

test "a record has one writer at a time, and a rollback frees it" {
  var db = small_store()
  var first = begin(db, TransactionId(1)), other = begin(db, TransactionId(2))
  expect first.write(edit db, "ann", "clerk")
  expect not other.write(edit db, "ann", "cook")
  first.roll_back(edit db)
  expect committed(db) == ""
  expect other.write(edit db, "ann", "cook")
}

test "a change since the snapshot is a conflict, even once it's only in a sealed page" {
  var db = small_store()
  write(edit db, "ann", "clerk", 0)
  var slow = begin(db, TransactionId(1))
  write(edit db, "ann", "", 1)
  for n in 2..50 { write(edit db, "bo", "v{n}", n) }
  expect slow.sees(db) == "ann=clerk"
  expect not slow.write(edit db, "ann", "manager")
  expect slow.write(edit db, "cy", "driver")
}

test "a draft stays current, and off the disk, while its page is sealed again and again" {
  var db = small_store()
  write(edit db, "ann", "clerk", 0)
  var slow = begin(db, TransactionId(1))
  expect slow.write(edit db, "ann", "draft")
  for n in 1..50 { write(edit db, "an", "v{n}", n) }
  db.save()
  expect io.read("db/history").contains("v1")
  expect not io.read("db/history").contains("draft") and not io.read("db/current").contains("draft")
  _ = slow.commit(edit db, second(50), none)
  expect committed(db) == "an=v49 ann=draft"
}

test "however full its leaf is, a commit is read whole at its own stamp" {
  store.create("db", Policy { page_size: 256, superseded: 1 })
  var db = store.open_to_write("db")
  value = "x".repeat(each(1..=200))
  for n in 0..3 {
    var both = begin(db, TransactionId(n))
    expect both.write(edit db, "a", "{value}{n}") and both.write(edit db, "b", "{n}")
    _ = both.commit(edit db, second(n), none)
    expect committed(db) == "a={value}{n} b={n}"
  }
}
