// The times that users write, and the stamps that commits get.
import time

// A whole day in UTC, or a single instant.
pub data Period { first: Moment, last: Moment } where first <= last

pub const time_forms = "a date such as 1994-03-01, or a time such as 1994-03-01T09:30:00Z"

pub fn Period.parse(text: Str) -> Period? {
  if time.Date.parse(text) is some(date) {
    return Period { first: date.start_of_day(), last: date.start_of_day() + (24h - 1us) }
  }

  instant = try time.parse(text)
  Period { first: instant, last: instant }
}

pub Period is Shown, FromText {
  fn text(self) -> Text {
    if @first == @last { "{@first}" } else { "{time.date(@first)}" }
  }

  fn read(text: Str) -> Period? { Period.parse(text) }
  misfit = "must be {time_forms}"
}

pub type StampProblem = too_early(last_commit: Moment) | in_the_future

// Chooses a commit's stamp: the first free microsecond of the period that was asked for, or else
// the time now. Stamps go on rising even if the clock is set back.
pub fn next_stamp(last_commit: Moment, now: Moment, asked: Period?) -> Moment fails StampProblem {
  require last_commit < last_commit + 1us

  // Nothing is ever committed into a past that may have been sealed.
  claim if succeeds { result > last_commit }
  claim if asked is some(period) {
    fails == (period.last <= last_commit or period.first > now)
      and if succeeds { period.first <= result <= period.last }
  } else {
    succeeds and if now > last_commit { result == now }
  }

  earliest = last_commit + 1us
  period = asked else return max(now, earliest)

  // A mistyped year would otherwise push every later stamp into the future, for good.
  if period.first > now { fail StampProblem.in_the_future }
  if period.last < earliest { fail StampProblem.too_early(last_commit) }
  max(period.first, earliest)
}
