import system { FakeDisk }
import ./checksums { Damaged }
import ./leaves { Draft, TransactionId }
import ./samples { leaf_page, record, small_store }

with Fs, Disk, FileInfo, FileControl = FakeDisk.new()

fn page_of(value: Str) -> Page { leaf_page([record("ann", [(1, value)])]) }

test "saved pages of any size are there when the store is opened again" {
  page = page_of("x".repeat(each(1, 1000)))
  past = SealedPage.leaf([record("bo", [(1, "cook")])])
  var store = small_store()
  place = store.add_page(page)
  extent = store.add_sealed_page(past)
  store.set_root(place)
  store.save()
  _ = take store

  var reopened = open_to_write("db")
  expect reopened.head.root == place
  expect reopened.take_page(place) == page and reopened.sealed_page(extent) == past
}

test "a draft outlasts a save in memory, but never reaches the disk" {
  draft = Draft { key: "ann", owner: TransactionId(1), value: "unconfirmed" }
  page = leaf_page([], [draft])
  var store = small_store()
  place = store.add_page(page)
  store.save()
  expect store.take_page(place) == page
  expect not io.read("db/current").contains("unconfirmed")
}

test "a page that keeps changing doesn't make the file grow" {
  var store = small_store()
  var place = store.add_page(page_of("first"))
  for _ in 0..20 {
    store.save()
    moved = store.add_page(store.take_page(place))
    expect moved.slot != place.slot
    place = moved
  }

  expect io.read("db/current").size <= 2 * 128
}

test "pages that come and go between saves don't leave the file short" {
  var store = small_store()
  store.set_root(store.add_page(page_of("first")))
  passing = List.filled_by(3, _ => store.add_page(page_of("unconfirmed")))
  for place in passing { _ = store.take_page(place) }
  store.save()
  _ = take store

  expect open_to_write("db").has_root("first")
  expect not io.read("db/current").contains("unconfirmed")
}

test "a large record counts in full toward the next save" {
  var store = small_store()
  _ = store.add_page(page_of("clerk"))
  large = store.add_page(page_of("x".repeat(10_000)))
  expect 10_128 <= store.unsaved_size() <= 10_256
  page = store.take_page(large)
  expect store.unsaved_size() == 128
  _ = store.add_page(page)
  store.save()
  expect store.unsaved_size() == 0
}

fn Store.rewrite_root(edit self, value: Str) {
  if @head.root is some(place) { _ = @take_page(place) }
  @set_root(@add_page(page_of(value)))
  @save()
}

fn Store.has_root(self, value: Str) -> Bool {
  @head.root is some(place) and @read_page(place).page == page_of(value)
}

test "a reader keeps its tree while writers come and go" {
  var writer = small_store()
  writer.rewrite_root("first")
  reader = open_to_read("db")
  for n in 0..5 { writer.rewrite_root("v{n}") }
  _ = take writer

  var next_writer = open_to_write("db")
  for n in 5..10 { next_writer.rewrite_root("v{n}") }
  expect reader.has_root("first") and open_to_read("db").has_root("v9")

  _ = take reader
  for n in 10..14 { next_writer.rewrite_root("v{n}") }
  expect io.read("db/current").size <= 2 * 128
}

test "readers that always overlap don't make the file grow" {
  var writer = small_store()
  writer.rewrite_root("v0")
  var reader = open_to_read("db")
  for n in 1..30 {
    writer.rewrite_root("v{n}")
    expect reader.has_root("v{n - 1}")
    reader = open_to_read("db")
  }

  expect io.read("db/current").size <= 3 * 128
}

test "a database is never made over another" {
  var store = small_store()
  _ = store.add_page(page_of("clerk"))
  store.save()
  _ = take store
  expect create("db", Policy {}) fails FolderProblem.taken
  io.remove("db/head")
  expect create("db", Policy {}) fails FolderProblem.taken
}

test "a writer doesn't build on a file that has been cut short" {
  var store = small_store()
  store.rewrite_root("clerk")
  _ = take store
  io.open_to_write("db/current").resize(127)
  expect open_to_write("db") fails Damaged { problem: "the current file has been cut short" }
}

test "a missing or damaged head is reported" {
  expect open_to_write("db") fails FolderProblem.no_database
  create("db", Policy {})
  io.open_to_write("db/head").write_at(9, "?")
  expect open_to_write("db") fails Damaged { problem: "its head can't be read" }
}

test "a writer whose folder is moved away leaves the database that replaces it alone" {
  var writer = small_store()
  writer.rewrite_root("first")
  io.rename("db", "moved")
  var newcomer = small_store()
  newcomer.rewrite_root("fresh")

  expect writer.rewrite_root("second") fails io.Error { reason: :changed, .. }
  expect open_to_read("db").has_root("fresh") and open_to_read("moved").has_root("first")
}

test "opening a database with an old head cuts off no newer pages" {
  var store = small_store()
  store.rewrite_root("first")
  old_head = io.read("db/head")
  store.rewrite_root("second")
  _ = take store

  new_head = io.read("db/head")
  io.save("db/head", old_head)
  _ = open_to_write("db")
  io.save("db/head", new_head)
  expect open_to_read("db").has_root("second")
}
