// The times that users write, and the stamps that commits get.
import time

// A whole day in UTC, or a single instant.
pub data DayOrInstant { first: Moment, last: Moment } where first <= last

pub const time_forms = "a date such as 1994-03-01, or a time such as 1994-03-01T09:30:00Z"

pub fn DayOrInstant.parse(text: Str) -> DayOrInstant? {
  if time.Date.parse(text) is some(date) {
    return DayOrInstant { first: date.start_of_day(), last: date.start_of_day() + (24h - 1us) }
  }

  instant = try time.parse(text)
  DayOrInstant { first: instant, last: instant }
}

pub DayOrInstant is Shown, FromText {
  fn text(self) -> Text {
    if @first == @last { "{@first}" } else { "{time.date(@first)}" }
  }

  fn read(text: Str) -> DayOrInstant? { DayOrInstant.parse(text) }
  misfit = "must be {time_forms}"
}

pub type StampProblem = too_early(last_commit: Moment) | in_the_future

// Chooses a commit's stamp: the first free microsecond of the day or instant asked for, or else
// the time now. Stamps go on rising even if the clock is set back.
pub fn next_stamp(last_commit: Moment, now: Moment, asked: DayOrInstant?) -> Moment
    fails StampProblem {
  require last_commit < last_commit + 1us

  // Nothing is ever committed into a past that may have been sealed.
  claim if succeeds { result > last_commit }
  claim if asked is some(wanted) {
    fails == (wanted.last <= last_commit or wanted.first > now)
      and if succeeds { wanted.first <= result <= wanted.last }
  } else {
    succeeds and if now > last_commit { result == now }
  }

  earliest = last_commit + 1us
  wanted = asked else return max(now, earliest)

  // A mistyped year would otherwise push every later stamp into the future, for good.
  if wanted.first > now { fail StampProblem.in_the_future }
  if wanted.last < earliest { fail StampProblem.too_early(last_commit) }
  max(wanted.first, earliest)
}
