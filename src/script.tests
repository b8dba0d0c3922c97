test "each statement is read" {
  day = DayOrInstant.parse("1994-03-01")
  expect parse("begin t") == :begin("t")
  expect parse("delete t ann") == :write("t", "ann", none)
  expect parse("commit t") == :commit("t", none)
  expect parse("commit t at 1994-03-01") == :commit("t", day)
  expect parse("abort t") == :abort("t")
  expect parse("get at") == :scan(regions.of_key("at"), :committed(none))
  expect parse("get ann in t") == :scan(regions.of_key("ann"), :inside("t"))
  expect parse("scan") == :scan(regions.everything(), :committed(none))
  expect parse("scan to b") == :scan(regions.of_keys(none, "b"), :committed(none))
  expect parse("scan from a to b at 1994-03-01")
    == :scan(regions.of_keys("a", "b"), :committed(day))
  expect parse("history ann") == :history("ann")
  expect parse(" seal\r") == :seal
}

test "a value is the rest of its line" {
  expect parse("  put\tt  Zoë  O'Hara,  clerk # 2 ") == :write("t", "Zoë", "O'Hara,  clerk # 2")
}

test "blank lines and comments are skipped" {
  expect parse(each("", " \t", "# begin t", "  #note")) is none
}

test "a mistake says what was expected" {
  expect parse("put t ann") fails Mistake { message: "expected put NAME KEY VALUE" }
  expect parse("fetch ann") fails Mistake { message: "there's no statement called fetch" }
  expect parse("seal {each("now", "# the year's end")}") fails Mistake { message: "expected seal" }
  expect parse([0xff]) fails Mistake { message: "the line isn't UTF-8" }
  expect parse("scan at noon") fails Mistake {
    message: "noon isn't a date such as 1994-03-01, or a time such as 1994-03-01T09:30:00Z",
  }

  line = each("begin", "commit t 1994-03-01", "scan from", "scan to b from a", "get a at noon")
  expect parse(line) fails Mistake { .. }
}

test "a listing's words are each optional, but come in one order" {
  expect parse("changes") == :changes(Request { region: regions.everything() })
  expect parse("changes from opening by-time")
    == :changes(Request { region: regions.of_keys("opening", none), order: :by_time })

  day = Region { after: Moment.epoch() - 1us, through: Moment.epoch() + 24h - 1us }
  region = regions.of_keys("a", "b").intersection(day)
  expect parse("changes from a to b since 1970-01-01 until 1970-01-01 opening by-time")
    == :changes(Request { region, has_opening: true, order: :by_time })

  words = each("by-time opening", "opening to b", "since", "since noon", "in t")
  expect parse("changes {words}") fails Mistake { .. }
}

test "a period can be one instant, but no less" {
  expect parse("changes since 1990-01-01 until 1990-01-01T00:00:00Z") is some(:changes(_))
  expect parse("changes since 1990-01-02 until 1990-01-01") fails Mistake {
    message: "the period ends before it begins",
  }
}
