fn at(text: Str) -> Moment { time.parse(text) else panic("not a time") }

fn stamp(last_commit: Str, asked: Str) -> Moment {
  next_stamp(at(last_commit), at("2020-06-01T12:00:00Z"), DayOrInstant.parse(asked))
}

test "a date is its whole day, and a time is one instant" {
  expect DayOrInstant.parse("1969-12-31")
    == DayOrInstant { first: at("1969-12-31T00:00:00Z"), last: at("1969-12-31T23:59:59.999999Z") }
  noon = at("1990-01-01T12:00:00Z")
  expect DayOrInstant.parse("1990-01-01T13:00:00+01:00") == DayOrInstant { first: noon, last: noon }
  expect DayOrInstant.parse(each("1990-02-30", "1990", "yesterday", "")) is none
}

test "commits on one date get its first free microseconds" {
  expect stamp("1989-05-05T10:00:00Z", "1990-01-01") == at("1990-01-01T00:00:00Z")
  expect stamp("1990-01-01T00:00:00Z", "1990-01-01") == at("1990-01-01T00:00:00.000001Z")
}

test "a commit can't be dated before the last one, or in the future" {
  expect stamp("1990-01-02T00:00:00Z", "1990-01-01") fails :too_early(_)
  expect stamp("1990-01-01T09:00:00Z", "1990-01-01T09:00:00Z") fails :too_early(_)
  expect stamp("1990-01-01T09:00:00Z", "2020-06-02") fails :in_the_future
  expect stamp("1990-01-01T09:00:00Z", "2020-06-01") == at("2020-06-01T00:00:00Z")
}

test "an undated commit gets the time now, unless the clock has gone back" {
  expect stamp("1990-01-01T09:00:00Z", "") == at("2020-06-01T12:00:00Z")
  expect stamp("2021-01-01T00:00:00Z", "") == at("2021-01-01T00:00:00.000001Z")
}
