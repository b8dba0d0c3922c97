import io
import system { FakeDisk }
import ./indexes { CurrentLink }
import ./pages { Page }
import ./samples { record, second, small_store, write }

with Fs, Disk, FileInfo, FileControl = FakeDisk.new()

// Builds a tree by hand, which was split by time at second 3, and checks it.
fn check_split(past: List<Record>, present: List<Record>, present_after: Int = 3) -> Inventory {
  var db = small_store()
  sealed = SealedLink {
    region: Region { through: second(3) },
    extent: db.add_sealed_page(:leaf(past)),
  }

  place = db.add_page(:leaf(Leaf(present)))
  current = CurrentLink { region: Region { after: second(present_after) }, place }
  var root = Index.of_current(current)
  root.append(Index.of_sealed([sealed]))
  db.set_root(db.add_page(:index(root)))
  db.set_last_commit(second(9))
  db.save()
  check(db)
}

fn busy() -> Record {
  record("ann", [(0, "cook"), (1, "cook"), (2, "cook"), (3, "chef")])
}

fn spanning() -> Record { record("ann", [(3, "chef")]) }

test "a sound tree is counted" {
  inventory = check_split([busy()], [spanning(), record("bo", [(4, "cook"), (5, "")])])
  expect (inventory.records, inventory.versions, inventory.copies, inventory.height) == (1, 6, 1, 2)
  expect inventory.current == PageCount { leaves: 1, indexes: 1, bytes: 2 * 128 }
  expect inventory.sealed.leaves == 1
}

test "a copy that's missing or wrong is found" {
  present: List<Record> = each([], [record("ann", [(3, "cook")])])
  expect check_split([busy()], present) fails Damaged {
    problem: "current page 0 doesn't begin as the pages before it end",
  }
}

test "a sealed leaf whose keys are repeated or out of order is found" {
  expect check_split(
    [busy(), record(each("ann", "abe"), [(1, "cook")])],
    [spanning()],
  ) fails Damaged { problem: "sealed page 0 can't be read" }
}

test "a current leaf whose keys are repeated or out of order is found" {
  _ = check_split([busy()], [spanning(), record("bob", [(4, "cook")])])

  // No such Leaf can be made, so its block is changed on disk, and given a valid checksum.
  sound = copy io.read("db/current")[4..128]
  body = sound.replace("bob", each("ann", "abe"))
  io.open_to_write("db/current").write_at(0, checksums.wrap([0, 2], body))
  expect check(store.open_to_read("db")) fails Damaged { problem: "current page 0 can't be read" }

  io.open_to_write("db/current").write_at(0, checksums.wrap([0, 2], sound))
  expect check(store.open_to_read("db")) succeeds
}

test "a key outside its page's range is found" {
  var db = small_store()
  lower = CurrentLink {
    region: Region { high: "a" },
    place: db.add_page(:leaf(Leaf([spanning()]))),
  }

  upper = CurrentLink { region: Region { low: "a" }, place: db.add_page(:leaf(Leaf([]))) }
  var root = Index.of_current(lower)
  root.append(Index.of_current(upper))
  db.set_root(db.add_page(:index(root)))
  db.save()
  expect check(db) fails Damaged { problem: "current page 0 has a key out of place" }
}

test "a version that's too late for its page is found" {
  expect check_split([busy(), record("bo", [(4, "cook")])], [spanning()]) fails Damaged {
    problem: "sealed page 0 has a version that's too late",
  }
}

test "a gap or an overlap between links is found" {
  expect check_split([busy()], [spanning()], present_after: each(2, 4)) fails Damaged {
    problem: "current page 1 has links that overlap or leave a gap",
  }
}

test "a page that was sealed too soon is found" {
  expect check_split([record("ann", [(2, "cook"), (3, "chef")])], [spanning()]) fails Damaged {
    problem: "sealed page 0 was sealed before enough of it was superseded",
  }
}

test "a current page with two links is found" {
  var db = small_store()
  place = db.add_page(:leaf(Leaf([])))
  var root = Index.of_current(CurrentLink { region: Region { high: "m" }, place })
  root.append(Index.of_current(CurrentLink { region: Region { low: "m" }, place }))
  db.set_root(db.add_page(:index(root)))
  db.save()
  expect check(db) fails Damaged { problem: "current page 0 has two links" }
}

test "a sealed page that a later commit could fall in is found" {
  _ = check_split([record("ann", [(1, "cook"), (2, "")])], [])
  var db = store.open_to_write("db")
  db.set_last_commit(second(2))
  expect check(db) fails Damaged { problem: "sealed page 0 reaches the future" }
}

test "a page that nothing links to is found" {
  var db = small_store()
  write(edit db, "ann", "cook", 0)
  if each(true, false) {
    _ = db.add_page(Page.leaf(Leaf([])))
  } else {
    _ = db.add_sealed_page(:leaf([]))
  }

  db.save()
  expect check(db) fails Damaged { .. }
}

test "a current file that has lost just a free block is found" {
  var db = small_store()
  for n in 0..3 {
    write(edit db, "ann", "v{n}", n)
    db.save()
  }

  expect io.read("db/current").size == 2 * 128 and db.head.root?.slot == 0
  io.open_to_write("db/current").resize(128)
  expect check(store.open_to_read("db")) fails Damaged {
    problem: "the current file has been cut short",
  }
}

// Each value is saved in turn, so the current file grows and shrinks.
fn save_values(sizes: [u8]) {
  var db = store.open_to_write("db")
  for size in sizes {
    write(edit db, "ann", "post".repeat(size), db.head.generation)
    db.save()
  }
}

fn open_and_check() -> Inventory { check(store.open_to_read("db")) }

test "a file that's cut short anywhere is found, as a writer finds it" (sizes: [u8; 5], cut: u16) {
  _ = small_store()
  save_values(sizes)
  file = io.open_to_write("db/{each("head", "current", "history")}")
  if file.size() == 0 { return }

  file.resize(each(file.size() - 1, cut % file.size()))
  expect store.open_to_write("db") fails Damaged { .. }
  expect open_and_check() fails Damaged { .. }
}

test "what a writer cuts off during a check isn't damage" (earlier: [u8; 5], later: [u8; 3]) {
  _ = small_store()
  save_values(earlier)
  reader = store.open_to_read("db")
  inventory = check(reader)
  for size in later {
    save_values([size])
    expect check(reader) == inventory
  }
}
