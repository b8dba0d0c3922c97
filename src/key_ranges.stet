// Which keys some sealed leaves have, so that a query needn't read them again to find nothing.
//
// A leaf keeps the region that it was sealed with, however many pages later divide those keys. So a
// query can reach it from thousands of them, and if it has a long record, each read is slow.
import ./indexes { Extent }
import ./records { Record, in_key_order }
import ./regions { Region }

pub type KeyRangeCache { max_bytes: Size, bytes: Int = 0, of_leaf: Map<Extent, Region> = Map() }

pub fn KeyRangeCache.new(max_bytes: Size = 16 << 20) -> KeyRangeCache {
  KeyRangeCache { max_bytes }
}

// What a range takes in memory besides its keys, roughly.
const range_overhead = 256

// Whether that leaf is known to have no record among the part's keys.
pub fn KeyRangeCache.misses(self, leaf: Extent, part: Region) -> Bool {
  @of_leaf.get(leaf) is some(range) and not range.shares_keys(part)
}

// Remembers a leaf's range of keys if it was read in vain. When there's no more room, the others
// are forgotten, which costs each of them one more read.
pub fn KeyRangeCache.note(edit self, leaf: Extent, records: [Record], part: Region) {
  proved require in_key_order(records)

  // No leaf comes to be passed over but this one, and never for keys that it has a record among.
  claim every asked: Extent, keys: Region {
    if @misses(asked, keys) and not (old self).misses(asked, keys) {
      asked == leaf and not records.any(record => keys.has_key(record.key))
    }
  }

  if records.is_empty() { return }
  (first, last) = (records[0].key[..], records[records.size - 1].key[..])
  range = regions.of_keys(first, last)
  if range.shares_keys(part) { return }

  bytes = range_overhead + first.size + last.size
  if @bytes + bytes > @max_bytes { self = KeyRangeCache(@max_bytes) }
  @bytes += bytes
  @of_leaf[leaf] = range
}
