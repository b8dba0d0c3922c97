// Which blocks of the file of current pages can be written.
//
// A saved page is never written over. When it changes it moves, and its old blocks are retired:
// the saved tree still needs them if the power fails, and so does anyone who is reading that tree.
import ./indexes { Generation, Slot }

// Blocks that no tree after `last_used` has a link to.
pub data Retired { last_used: Generation, slots: List<Slot> }

pub data Space {
  block_count: Slot = 0,
  free: List<Slot> = [],        // The last is used first.
  retired: List<Retired> = [],  // The oldest come first.
}

pub fn Space.allocate(edit self) -> Slot {
  if @free.pop() is some(slot) { return slot }
  @block_count += 1
  @block_count - 1
}

// Gives back a block that no saved tree has used since it was allocated.
pub fn Space.release(edit self, slot: Slot) { @free.push(slot) }

pub fn Space.retire(edit self, slots: [Slot], last_used: Generation) {
  if @retired.last()?.last_used != last_used { @retired.push(Retired { last_used, slots: [] }) }
  @retired[@retired.size - 1].slots.extend(slots)
}

// Frees the retired blocks that nobody needs. `is_read` says whether that generation, or an older
// one, still has a reader.
pub fn Space.reclaim<E>(edit self, is_read: fn(Generation) -> Bool fails E) {
  unread = @retired.find_where(retired => is_read(retired.last_used)) else @retired.size
  for retired in @retired[..unread] { @free.extend(retired.slots) }
  @retired.remove_range(0, unread)

  // Pages move to the lowest free blocks, so that the end of the file can be cut off.
  @free.sort()
  while @free.last() is some(last) and last + 1 == @block_count {
    _ = @free.pop()
    @block_count -= 1
  }

  @free.reverse()
}
