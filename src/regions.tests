test "a key's region has that key alone" (key: Text, other: Text) {
  expect of_key(key).has_key(key)
  expect of_key(key).has_key(other) == (other == key)
  expect not of_key(key).has_key("{key}\u{0}")
}

test "a range of keys includes both of its ends" {
  keys = ["a", "b", "bb", "c", "ca"]
  expect keys.filter(key => of_keys("b", "c").has_key(key)).join(" ") == "b bb c"
  expect keys.filter(key => of_keys(none, "b").has_key(key)).join(" ") == "a b"
  expect keys.filter(key => of_keys("c", none).has_key(key)).join(" ") == "c ca"
  expect not keys.any(key => of_keys("c", "b").has_key(key))
}

test "an instant has one microsecond" {
  time = Moment.from_seconds(5)
  instant = everything().at(time)
  expect instant.has_time(time) and not instant.has_time(time - 1us)
  expect not instant.has_time(time + 1us)
}

test "the two sides of a cut don't overlap" {
  (left, right) = everything().cut_at_key("m")
  (past, present) = everything().cut_at_time(Moment.epoch())
  expect not left.overlaps(right) and not right.overlaps(left)
  expect not past.overlaps(present) and not present.overlaps(past)
  expect left.overlaps(past)
}

test "a boundary is next to the key that was asked for, and is cut short if that's long" {
  (low, high) = ("a" + "é".repeat(500), "b" + "é".repeat(500))
  expect key_between("a", "b", true) == "a\u{0}" and key_between("a", "b", false) == "b"
  expect key_between(low, high, true) == "a{"é".repeat(31)}\u{10ffff}"
  expect key_between(low, high, false) == "b{"é".repeat(31)}"

  // It has to be long enough to tell the two apart.
  expect key_between(low, low + high, false).size == 1024
  expect key_between("a" + last_char.repeat(500), "b", true).size == 2002
}
