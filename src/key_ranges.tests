import ./regions { of_key, of_keys }
import ./samples { record }

fn extent(offset: Size) -> Extent { Extent { offset, size: 1 } }

fn staff() -> List<Record> { [record("bo", [(1, "cook")]), record("di", [(1, "nurse")])] }

test "a leaf that was read in vain is passed over for any keys outside its own" {
  var cache = KeyRangeCache()
  cache.note(extent(0), staff(), of_key("cy"))
  cache.note(extent(0), [], of_key("ann"))
  expect not cache.misses(extent(0), of_key("ann"))

  cache.note(extent(0), staff(), of_key("ann"))
  keys = ["ann", "bo", "cy", "di", "di\u{0}", "ed"]
  expect keys.filter(key => not cache.misses(extent(0), of_key(key))).join(" ") == "bo cy di"
  expect not cache.misses(extent(0), of_keys("ann", "ed"))
  expect not cache.misses(extent(1), of_key("ann"))
}

test "the ranges stay within their memory, and the latest is always kept" {
  var cache = KeyRangeCache(each(0, 1000))
  for n in 0..20 {
    cache.note(extent(n), staff(), of_key("ann"))
    expect cache.misses(extent(n), of_key("ed"))
    expect cache.of_leaf.size <= max(cache.max_bytes / range_overhead, 1)
  }
}
