import bytes
import ./samples { second }

fn current(low: Str, high: Str?, after: Int) -> CurrentLink {
  CurrentLink {
    region: Region { low, high, after: second(after) },
    place: Place { slot: 0, generation: 1 },
  }
}

fn sealed(low: Str, high: Str?, after: Int, through: Int) -> SealedLink {
  SealedLink {
    region: Region { low, high, after: second(after), through: second(through) },
    extent: Extent { offset: 0, size: 0 },
  }
}

// One leaf was split by time at 2 and then by key at "m". Its halves were split at 5 and at 8.
fn sample() -> Index {
  Index {
    current: [current("", "m", 5), current("m", none, 8)],
    sealed: [sealed("", none, 0, 2), sealed("", "m", 2, 5), sealed("m", none, 2, 8)],
  }
}

test "a key leads to the current link that covers it" {
  expect ["", "a", "m", "z"].map(key => sample().position_of(key)) == [0, 0, 1, 1]
}

test "a child's parts take its place" {
  var index = sample()
  halves = [current("", "c", 9), current("c", "m", 9)]
  index.replace_link(0, Index { current: halves, sealed: [sealed("", "m", 5, 9)] })
  expect index.current == halves[..] + [current("m", none, 8)]
  expect index.sealed == sample().sealed + [sealed("", "m", 5, 9)]
}

test "a merged child takes the place of two" {
  var index = sample()
  past = sealed("", "m", 5, 8)
  index.replace_pair(0, Index { current: [current("", none, 8)], sealed: [past] })
  expect index == Index { current: [current("", none, 8)], sealed: sample().sealed + [past] }
}

test "a time split stops at the oldest current child, and copies the link that spans it" {
  var index = sample()
  expect index.time_boundary() == second(5)
  expect index.superseded_weight() == sample().sealed[..2].sum(link => link.weight())
  expect index.split_off_past(second(5)) == sample().sealed
  expect index.sealed == [sealed("m", none, 2, 8)]
}

test "a key split copies the link that spans it" {
  var index = sample()
  expect index.key_boundary() == "m"
  upper = index.split_off_keys("m")
  expect index.sealed == [sealed("", none, 0, 2), sealed("", "m", 2, 5)]
  expect upper.sealed == [sealed("", none, 0, 2), sealed("m", none, 2, 8)]
  expect index.current == [current("", "m", 5)] and upper.current == [current("m", none, 8)]
  expect upper.key_boundary() is none
}

test "links that leave a gap between their keys can't be read from disk" {
  stored = bytes.encode(Index { current: [current("", "middle", 5), current("middle", none, 8)] })
  var changed = copy stored
  changed[stored.find_bytes("middle") else panic("no key")] = each('a', 'z')
  expect bytes.try_decode<Index>(stored) is not none and bytes.try_decode<Index>(changed) is none
}
