test "each statement is read" {
  day = Period.parse("1994-03-01")
  expect parse("begin t") == :begin("t")
  expect parse("delete t ann") == :write("t", "ann", none)
  expect parse("commit t") == :commit("t", none)
  expect parse("commit t at 1994-03-01") == :commit("t", day)
  expect parse("abort t") == :abort("t")
  expect parse("get at") == :scan(regions.of_key("at"), :committed(none))
  expect parse("get ann in t") == :scan(regions.of_key("ann"), :inside("t"))
  expect parse("scan") == :scan(regions.everything(), :committed(none))
  expect parse("scan to b") == :scan(regions.of_keys(none, "b"), :committed(none))
  expect parse("scan from a to b at 1994-03-01")
    == :scan(regions.of_keys("a", "b"), :committed(day))
  expect parse("history ann") == :history("ann")
}

test "a value is the rest of its line" {
  expect parse("  put\tt  Zoë  O'Hara,  clerk # 2 ") == :write("t", "Zoë", "O'Hara,  clerk # 2")
}

test "blank lines and comments are skipped" {
  expect parse(each("", " \t", "# begin t", "  #note")) is none
}

test "a mistake says what was expected" {
  expect parse("put t ann") fails Mistake { message: "expected put NAME KEY VALUE" }
  expect parse("fetch ann") fails Mistake { message: "there's no statement called fetch" }
  expect parse([0xff]) fails Mistake { message: "the line isn't UTF-8" }
  line = each("begin", "commit t 1994-03-01", "scan from", "scan to b from a", "get a at noon")
  expect parse(line) fails Mistake { .. }
}
