// What a listing of changes asks for, and the row that each version gets in it.
import ./mistakes { Mistake }
import ./records { Record }
import ./regions { Region, before_time, end_of_time }
import ./stamps { DayOrInstant }

pub type Order = by_key | by_time

pub data Request {
  region: Region,             // The keys, during the period.
  has_opening: Bool = false,  // The records from just before the period are listed too.
  order: Order = :by_key,
  window_bytes: Size = 32 << 20,  // The memory for rows that wait to be sorted.
} where region.after < region.through

// What a user asks for, in a command or a script: the keys from `first` through `last`, from the
// start of `since` through the end of `until`. A limit that's none is left open.
pub fn Request.new(
  first: Str?,
  last: Str?,
  since: DayOrInstant?,
  until: DayOrInstant?,
  has_opening: Bool = false,
  is_by_time: Bool = false,
) -> Request {
  after = since.map(start => start.first - 1us) else before_time
  through = until?.last else end_of_time
  if through <= after { fail Mistake { message: "the period ends before it begins" } }

  region = Region { ..regions.of_keys(first, last), after, through }
  Request { region, has_opening, order: if is_by_time { :by_time } else { :by_key } }
}

pub type Kind = added | changed | deleted | held

pub data Row { stamp: Moment, key: Text, kind: Kind, value: Text }

// The keys and stamps that the rows can have.
pub fn Request.all_rows(self) -> Region {
  claim every key: Text, stamp: Moment {
    is_opening = @has_opening and @region.has_key(key) and stamp <= @region.after
    if stamp > before_time {
      result.has(key, stamp) == (@region.has(key, stamp) or is_opening)
    }
  }

  Region { ..@region, after: if @has_opening { before_time } else { @region.after } }
}

pub fn Request.start(self) -> Moment { @region.after + 1us }

// The time whose leaf gives the row with this stamp. A held version is in the leaf where the period
// starts, if only as a copy, so no page from before the period is needed.
pub fn Request.leaf_time(self, stamp: Moment) -> Moment {
  claim result == if stamp > @region.after { stamp } else { @region.after + 1us }

  max(stamp, @start())
}

// Where the leaves are for the rows with these keys and stamps.
pub fn Request.leaves_for(self, rows: Region) -> Region {
  claim every key: Text, stamp: Moment {
    if rows.has(key, stamp) { result.has(key, @leaf_time(stamp)) }
  }

  Region { ..rows, after: max(rows.after, @region.after), through: @leaf_time(rows.through) }
}

// The row for one of a record's versions. One from before the period only has a row if it's held.
//
// A leaf begins with a copy of each record that exists, so a version needs no other leaf to say
// what it replaced.
pub fn Request.row(self, record: Record, at: Int) -> Row? {
  proved require 0 <= at < record.versions.size
  claim (result is not none) == @is_due(record, at)
  claim if result is some(row) {
    row.stamp == record.versions[at].stamp and @agrees(row, record)
  }

  version = record.versions[at]
  (stamp, key) = (version.stamp, record.key[..])
  if stamp < @start() {
    if record.versions.get(at + 1) is some(next) and next.stamp < @start() { return none }
    return Row { stamp, key, kind: :held, value: try version.value }
  }

  match (record.versions.get(at - 1)?.value, version.value) {
    (none, some(value)) => Row { stamp, key, kind: :added, value }
    (some(_), some(value)) => Row { stamp, key, kind: :changed, value }
    (some(value), none) => Row { stamp, key, kind: :deleted, value }
    (none, none) => panic("only a record that exists is ever deleted")
  }
}

// Whether a version gets a row: it isn't from before the period, or it's a put that lasted until
// then.
pub spec fn Request.is_due(self, record: Record, at: Int) -> Bool {
  record.versions.get(at) is some(version)
    and (version.stamp > @region.after
      or (version.value is not none
        and if record.versions.get(at + 1) is some(next) { next.stamp > @region.after }))
}

// Whether the row says the same as reads of the record do.
pub spec fn Request.agrees(self, row: Row, record: Record) -> Bool {
  was = record.value_at(row.stamp - 1us)
  now = record.value_at(row.stamp)
  row.key == record.key and (row.kind is :held) == (row.stamp <= @region.after) and match row.kind {
    :added => was is none and now == row.value
    :changed => was is not none and now == row.value
    :deleted => was == row.value and now is none
    :held => now == row.value and record.value_at(@region.after) == row.value
  }
}

// A record has one held row if it existed just before the period, and otherwise none.
//
// No other proof uses this. `list_changes` claims to list just the versions that `is_due` picks,
// and this is what shows that those are the right opening rows.
pub proof fn held_once(request: Request, record: Record) {
  spec earlier = record.versions.find_last_where(version => version.stamp <= request.region.after)
  claim if record.value_at(request.region.after) is not none { earlier is not none }
  claim every at, version in record.versions {
    if version.stamp <= request.region.after {
      request.is_due(record, at)
        == (earlier == at and record.value_at(request.region.after) is not none)
    }
  }
}

pub fn Order.is_before(self, row: Row, other: Row) -> Bool {
  match self {
    :by_key => if row.key == other.key { row.stamp < other.stamp } else { row.key < other.key }
    :by_time => if row.stamp == other.stamp { row.key < other.key } else { row.stamp < other.stamp }
  }
}

pub data Totals { at_start: Int, added: Int = 0, changed: Int = 0, deleted: Int = 0 }

pub fn Totals.add(edit self, kind: Kind) {
  match kind {
    :added => @added += 1
    :changed => @changed += 1
    :deleted => @deleted += 1
    :held => {}
  }
}

pub fn Totals.at_end(self) -> Int { @at_start + @added - @deleted }
