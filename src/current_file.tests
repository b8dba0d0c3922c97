import system { FakeDisk }

with Fs, Disk, FileInfo, FileControl = FakeDisk.new()

fn open() -> CurrentFile {
  CurrentFile { file: io.open_to_write("current"), block_size: 128 }
}

test "a page of any size reads back from its blocks" {
  (size, block_count) = each((1, 1), (112, 1), (113, 2), (224, 2), (300, 3))
  page = List.filled_by(size, i => u8(i % 251))
  scattered: List<Slot> = [4, 0, 2]
  current = open()
  expect current.blocks_needed(page) == block_count
  current.write(page, scattered[..block_count], 7)
  (found, slots) = current.read(Place { slot: 4, generation: 7 })
  expect found == page and slots == scattered[..block_count]
}

test "a block that's changed, missing or from another save is reported" {
  current = open()
  current.write("page", [0], 7)
  expect current.read(Place { slot: 0, generation: 6 }) fails Damaged { .. }
  expect current.read(Place { slot: 1, generation: 7 }) fails Damaged { .. }
  current.file.write_at(each(0, 4, 8, 16, 127), "?")
  expect current.read(Place { slot: 0, generation: 7 }) fails Damaged { .. }
}

test "a chain that leads back to itself is reported" {
  current = open()
  var body = List.filled(128 - checksum_size, u8(0))
  body.store_le64(4, 300)
  current.file.write_at(0, checksums.wrap([0, 7], body))
  expect current.read(Place { slot: 0, generation: 7 }) fails Damaged { .. }
}
