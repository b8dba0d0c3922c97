import bytes
import codec
import ./samples { record, second }

fn draft(key: Str, owner: Int, value: Str?) -> Box<Draft> {
  Box.of(Draft { key, owner: TransactionId(owner), value })
}

test "a draft gets its stamp when it's committed" {
  var leaf = Leaf([record("bo", [(1, "clerk")])])
  expect leaf.add_draft(draft("bo", 1, "manager")) and leaf.add_draft(draft("ann", 1, "typist"))
  expect leaf.commit_draft("bo", second(2))
  expect leaf.commit_draft("ann", second(2))
  expect leaf
    == Leaf([record("ann", [(2, "typist")]), record("bo", [(1, "clerk"), (2, "manager")])])
}

test "only its owner can replace a draft" {
  var leaf = Leaf([])
  expect leaf.add_draft(draft("ann", 1, "clerk"))
  expect not leaf.add_draft(draft("ann", 2, "cook"))
  expect leaf.add_draft(draft("ann", 1, "typist"))
  expect leaf.drafts == [draft("ann", 1, "typist")]
}

test "deleting what doesn't exist adds no version" {
  before = Leaf([record("ann", [(1, "clerk"), (2, "")])])
  name = each("ann", "bo")
  var leaf = copy before
  expect leaf.add_draft(draft(name, 1, none))
  expect not leaf.commit_draft(name, second(3))
  expect leaf == before
}

test "a time split copies what spans the boundary, and leaves the drafts behind" {
  committed = [
    record("ann", [(1, "clerk"), (4, "manager")]),
    record("bo", [(2, "cook"), (5, "")]),
    record("cy", [(3, "driver")]),
  ]

  var leaf = Leaf.of(committed, [draft("cy", 1, "pilot")])
  expect leaf.time_boundary() == second(5)
  expect leaf.split_off_past() == committed
  expect leaf.records == [record("ann", [(4, "manager")]), record("cy", [(3, "driver")])]
  expect leaf.drafts == [draft("cy", 1, "pilot")]
}

test "a key split balances the weight, and keeps a draft with its record" {
  var leaf = Leaf.of(
    [record("a", [(1, "x")]), record("b", [(1, "x")]), record("c", [(1, "x")])],
    [draft("c", 1, "a long value, which outweighs the rest")],
  )

  expect leaf.key_boundary() == "c"
  upper = leaf.split_off_keys("c")
  expect leaf.records.size == 2 and leaf.drafts.is_empty()
  expect upper.records.size == 1 and upper.drafts.size == 1
  expect upper.key_boundary() is none
}

test "appending a leaf undoes a key split" {
  whole = Leaf.of(
    [record("a", [(1, "x"), (2, "")]), record("c", [(1, "x")])],
    [draft("b", 1, "y"), draft("c", 2, none)],
  )

  var leaf = copy whole
  upper = leaf.split_off_keys(each("a", "b", "c", "d"))
  leaf.append(upper)
  expect leaf == whole
}

test "what a leaf keeps is all that isn't superseded" {
  leaf = Leaf.of(
    [record("a", [(1, "x"), (2, "")]), record("c", [(1, "x"), (2, "y")])],
    [draft("b", 1, "y")],
  )

  limit = each(0..100)
  expect leaf.keeps_more_than(limit)
    == (record("c", [(2, "y")]).weight() + draft("b", 1, "y").weight() > limit)
}

test "a leaf is stored in the bytes that earlier programs wrote, and weighed as it's read" {
  committed = [record("a", [(1, "x"), (2, "")]), record("b", [(1, "y")])]
  stored = codec.from_hex(
    "81b692a2021a9879a0a202c60d94911a40420f41781a80841ee04161a102c60d94911a40420f41794162"
  ) else panic("not hex")
  expect bytes.encode(Leaf.of(committed, [draft("c", 1, "z")])) == stored
  expect bytes.try_decode<Leaf>(stored) == Leaf(committed)
}
