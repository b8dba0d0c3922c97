import ./regions { of_key, of_keys }
import ./samples { record }

fn extent(offset: Size) -> Extent { Extent { offset, size: 1 } }

fn staff() -> List<Record> { [record("bo", [(1, "cook")]), record("di", [(1, "nurse")])] }

test "a leaf that was read in vain is passed over for any keys outside its own" {
  var spans = Spans()
  spans.note(extent(0), staff(), of_key("cy"))
  spans.note(extent(0), [], of_key("ann"))
  expect not spans.misses(extent(0), of_key("ann"))

  spans.note(extent(0), staff(), of_key("ann"))
  keys = ["ann", "bo", "cy", "di", "di\u{0}", "ed"]
  expect keys.filter(key => not spans.misses(extent(0), of_key(key))).join(" ") == "bo cy di"
  expect not spans.misses(extent(0), of_keys("ann", "ed"))
  expect not spans.misses(extent(1), of_key("ann"))
}

test "the spans stay within their memory, and the latest is always kept" {
  var spans = Spans(each(0, 1000))
  for n in 0..20 {
    spans.note(extent(n), staff(), of_key("ann"))
    expect spans.misses(extent(n), of_key("ed"))
    expect spans.of_leaf.size <= max(spans.max_bytes / span_overhead, 1)
  }
}
