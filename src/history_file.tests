import system { FakeDisk }

with Fs, Disk, FileInfo, FileControl = FakeDisk.new()

fn open(saved_size: Size) -> HistoryFile { HistoryFile(io.open_to_write("history"), saved_size) }

test "a page reads back before and after it's saved" {
  var history = open(0)
  first = history.add("one")
  history.save()
  second = history.add("two")
  expect history.read(first) == "one".bytes and history.read(second) == "two".bytes
  history.save()
  expect open(history.saved_size).read(second) == "two".bytes
}

test "what an unfinished save left is replaced" {
  var history = open(0)
  first = history.add("one")
  history.save()
  io.open_to_write("history").add("the torn start of a long page")
  second = history.add("two")
  history.save()
  expect io.read("history").size == first.size + second.size
  expect history.read(first) == "one".bytes and history.read(second) == "two".bytes
}

test "a changed byte or a short file is reported" {
  var history = open(0)
  extent = history.add("one")
  history.save()
  io.open_to_write("history").write_at(each(0..7), "?")
  expect history.read(extent) fails Damaged { problem: "sealed page 0 can't be read" }
  expect open(8) fails Damaged { .. }
}
