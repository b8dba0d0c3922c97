import ./samples { record, second }

fn draft(key: Str, owner: Int, value: Str?) -> Draft {
  Draft { key, owner: TransactionId(owner), value }
}

test "a draft gets its stamp when it's committed" {
  var leaf = Leaf { records: [record("bo", [(1, "clerk")])] }
  expect leaf.add_draft(draft("bo", 1, "manager")) and leaf.add_draft(draft("ann", 1, "typist"))
  expect leaf.commit_draft("bo", second(2))
  expect leaf.commit_draft("ann", second(2))
  expect leaf == Leaf {
    records: [record("ann", [(2, "typist")]), record("bo", [(1, "clerk"), (2, "manager")])],
  }
}

test "only its owner can replace a draft" {
  var leaf = Leaf {}
  expect leaf.add_draft(draft("ann", 1, "clerk"))
  expect not leaf.add_draft(draft("ann", 2, "cook"))
  expect leaf.add_draft(draft("ann", 1, "typist"))
  expect leaf.drafts == [draft("ann", 1, "typist")]
}

test "deleting what doesn't exist adds no version" {
  before = Leaf { records: [record("ann", [(1, "clerk"), (2, "")])] }
  name = each("ann", "bo")
  var leaf = copy before
  expect leaf.add_draft(draft(name, 1, none))
  expect not leaf.commit_draft(name, second(3))
  expect leaf == before
}

test "a time split copies what spans the boundary, and leaves the drafts behind" {
  committed = [
    record("ann", [(1, "clerk"), (4, "manager")]),
    record("bo", [(2, "cook"), (5, "")]),
    record("cy", [(3, "driver")]),
  ]

  var leaf = Leaf { records: committed, drafts: [draft("cy", 1, "pilot")] }
  expect leaf.time_boundary() == second(5)
  expect leaf.split_off_past() == committed
  expect leaf.records == [record("ann", [(4, "manager")]), record("cy", [(3, "driver")])]
  expect leaf.drafts == [draft("cy", 1, "pilot")]
}

test "a key split balances the weight, and keeps a draft with its record" {
  var leaf = Leaf {
    records: [record("a", [(1, "x")]), record("b", [(1, "x")]), record("c", [(1, "x")])],
    drafts: [draft("c", 1, "a long value, which outweighs the rest")],
  }

  expect leaf.key_boundary() == "c"
  upper = leaf.split_off_keys("c")
  expect leaf.records.size == 2 and leaf.drafts.is_empty()
  expect upper.records.size == 1 and upper.drafts.size == 1
  expect upper.key_boundary() is none
}

test "appending a leaf undoes a key split" {
  whole = Leaf {
    records: [record("a", [(1, "x"), (2, "")]), record("c", [(1, "x")])],
    drafts: [draft("b", 1, "y"), draft("c", 2, none)],
  }

  var leaf = copy whole
  upper = leaf.split_off_keys(each("a", "b", "c", "d"))
  leaf.append(upper)
  expect leaf == whole
}

test "what a leaf keeps is all that isn't superseded" {
  leaf = Leaf {
    records: [record("a", [(1, "x"), (2, "")]), record("c", [(1, "x"), (2, "y")])],
    drafts: [draft("b", 1, "y")],
  }

  limit = each(0..100)
  expect leaf.keeps_more_than(limit) == (leaf.weight() - leaf.superseded_weight() > limit)
}
