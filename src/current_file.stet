// The file of current pages, which is a row of blocks of one size. A page takes one block, unless
// it holds a record that's too large for that, and then it takes a chain of them.
//
// A block has a checksum, the slot of the next block, the number of the page's bytes that are in
// this block and the later ones, as many of those as fit, and then zeros.
import io
import ./checksums { Damaged, checksum_size }
import ./indexes { Generation, Place, Slot }
import ./pages { PageSize }

const header_size = 4 + 8

pub data CurrentFile { file: io.File, block_size: PageSize }

fn CurrentFile.capacity(self) -> Int { @block_size - checksum_size - header_size }

pub fn CurrentFile.blocks_needed(self, page: [u8]) -> Int { page.size.ceil_div(@capacity()) }

pub fn CurrentFile.write(self, page: [u8], slots: [Slot], generation: Generation) {
  require slots.size == @blocks_needed(page)

  for at, slot in slots {
    rest = page[at * @capacity()..]
    var body = List<u8>()
    body.put_le32(slots.get(at + 1) else 0)  // The last block's isn't used.
    body.put_le64(u64(rest.size))
    body.extend(rest.first_items(@capacity()))
    body.grow_to(@block_size - checksum_size, 0)
    @file.write_at(Int(slot) * @block_size, checksums.wrap([slot, generation], body))
  }
}

// Writes a block that no link can lead to, since no tree is as old as generation 0.
pub fn CurrentFile.write_blank(self, slot: Slot) { @write([0], [slot], 0) }

// Returns a page's bytes, and the slots that they take.
pub fn CurrentFile.read(self, place: Place) -> (List<u8>, List<Slot>) {
  var page = List<u8>(), slots = List<Slot>(), slot = place.slot
  var remaining = u64.max_value()
  loop {
    slots.push(slot)
    block = @file.read_exact(Int(slot) * @block_size, @block_size) else fail damaged(place)
    body = checksums.unwrap([slot, place.generation], block) else fail damaged(place)

    // This rules out a chain that goes round in a circle.
    if body.load_le64(4) >= remaining { fail damaged(place) }
    remaining = body.load_le64(4)
    if remaining <= u64(@capacity()) {
      page.extend(body[header_size..header_size + Int(remaining)])
      return (page, slots)
    }

    page.extend(body[header_size..])
    slot = body.load_le32(0)
  }
}

// This reads only the start of the block, so damage is left for `read` to find.
pub fn CurrentFile.is_one_block(self, place: Place) -> Bool {
  start = Int(place.slot) * @block_size + checksum_size
  header = @file.read_exact(start, header_size) else fail damaged(place)
  header.load_le64(4) <= u64(@capacity())
}

pub fn damaged(place: Place) -> Damaged {
  Damaged { problem: "current page {place.slot} can't be read" }
}

pub fn CurrentFile.sync(self) { @file.sync() }

pub fn CurrentFile.check_size(self, block_count: Slot) {
  if @file.size() < Int(block_count) * @block_size {
    fail Damaged { problem: "the current file has been cut short" }
  }
}

pub fn CurrentFile.cut_to(self, block_count: Slot) {
  @check_size(block_count)
  size = Int(block_count) * @block_size
  if @file.size() > size { @file.resize(size) }
}
