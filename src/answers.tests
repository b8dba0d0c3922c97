import system { FakeDisk }
import ./samples { small_store, write }

with Fs, Disk, FileInfo, FileControl = FakeDisk.new()

// Makes a root, with one sealed leaf and one current leaf.
fn career() -> Store {
  var db = small_store()
  for n, value in ["clerk", "senior clerk", "deputy manager", "manager", ""] {
    write(edit db, "ann", value, n)
  }

  db
}

test "a read prints its records, and counts its pages" {
  (db, earlier) = (career(), DayOrInstant.parse("1970-01-01T00:00:01Z"))
  var text = ""
  records(db, regions.everything(), :committed(earlier), false, s => text.add(s))
  records(db, regions.everything(), :committed(none), false, s => text.add(s))
  expect text.lines() == [
    "ann\tsenior clerk",
    "# 1 record; 2 pages visited: 1 current, 1 sealed",
    "# 0 records; 2 pages visited: 2 current, 0 sealed",
  ]
}

test "a history prints each version, and a trace names each page" {
  var text = ""
  history(career(), "ann", true, s => text.add(s))
  expect text.lines() == [
    "1970-01-01T00:00:00.000Z\tput\tclerk",
    "1970-01-01T00:00:01.000Z\tput\tsenior clerk",
    "1970-01-01T00:00:02.000Z\tput\tdeputy manager",
    "1970-01-01T00:00:03.000Z\tput\tmanager",
    "1970-01-01T00:00:04.000Z\tdelete",
    "# visited current page 1",
    "# visited sealed page 0",
    "# visited current page 0",
    "# 5 versions; 3 pages visited: 2 current, 1 sealed",
  ]
}

expect counted(25_261, "page", "pages") == "25261 pages"
