import ./leaves { Draft, TransactionId }
import ./samples { leaf_page, record, second }

const small = Policy { page_size: 128, superseded: 50 }

// Each version here weighs 12 more than its value, and each record 13 more than its versions.
fn leaf_with(old_value_size: Size) -> Page {
  leaf_page([record("a", [(1, "x".repeat(old_value_size)), (2, "y")]), record("b", [(3, "y")])])
}

test "a page that has room isn't split" {
  var page = leaf_with(24)
  expect page.split(small) is :not_split
}

test "half of a page is enough to split it by time, and a byte less isn't" {
  var enough = leaf_with(40), too_little = leaf_with(39)
  expect enough.superseded_weight() == 52 and enough.weight() == 104
  expect enough.split(small) is :by_time(boundary, _) and boundary == second(3)
  expect too_little.split(small) is :by_key("a\u{0}", _)
}

test "the policy says how much is enough" {
  var strict = leaf_with(40), lenient = leaf_with(39)
  expect strict.split(Policy { ..small, superseded: 51 }) is :by_key(_, _)
  expect lenient.split(Policy { ..small, superseded: 49 }) is :by_time(_, _)
}

test "a draft doesn't supersede the version that it would replace" {
  var page = leaf_page(
    [record("a", [(1, "x".repeat(500))]), record("b", [(1, "x")])],
    [Draft { key: "a", owner: TransactionId(1), value: none }],
  )

  expect page.split(small) is :by_key("a\u{0}", _)
}

test "one large record stays whole" {
  var page = leaf_page([record("a", [(1, "x"), (2, "y".repeat(500))])])
  expect page.split(small) is :not_split
}

test "a page that isn't full needs the same share to be split early" {
  roomy = Policy { ..small, page_size: 4096 }
  var enough = leaf_with(40), too_little = leaf_with(39), empty = leaf_page([])
  expect enough.split_early(roomy, second(3)) is some(:leaf(past))
    and leaf_page(past) == leaf_with(40)
  expect enough == leaf_page([record("a", [(2, "y")]), record("b", [(3, "y")])])
  expect too_little.split_early(roomy, second(3)) is none and too_little == leaf_with(39)
  expect empty.split_early(Policy { superseded: 99 }, second(3)) == :leaf([])
}

test "a page isn't split early at a time before its last commit" {
  var page = leaf_with(40)
  expect page.split_early(small, second(2)) is none
}

test "a leaf that isn't full needs the same share to be split on request" {
  roomy = Policy { ..small, page_size: 4096 }
  var enough = leaf_with(40), too_little = leaf_with(39)
  expect enough.split_on_request(roomy) is :by_time(boundary, :leaf(past))
    and boundary == second(3)
    and leaf_page(past) == leaf_with(40)
  expect enough == leaf_page([record("a", [(2, "y")]), record("b", [(3, "y")])])
  expect too_little.split_on_request(roomy) is :not_split and too_little == leaf_with(39)
}

test "a leaf with nothing superseded isn't split on request, even an empty one" {
  var page = leaf_page(each([], [record("a", [(1, "x")])]))
  expect page.split_on_request(Policy { superseded: 1 }) is :not_split
}

test "a draft doesn't hold back a split on request, and stays in the current leaf" {
  draft = Draft { key: "a", owner: TransactionId(1), value: "x".repeat(500) }
  left = record("a", [(1, "x"), (2, "")])
  var page = leaf_page([left], [draft])
  expect page.split_on_request(Policy {}) is :by_time(_, past) and past == :leaf([left])
  expect page == leaf_page([], [draft])
}
