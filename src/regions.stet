// Every page is responsible for a rectangle of keys and time, and every query asks about one.

pub const before_time = Moment.from_seconds(-576_460_752_303)
pub const end_of_time = Moment.from_seconds(576_460_752_303)

// The keys from `low` up to but not including `high`, at the times later than `after` and no later
// than `through`. With no `high`, the keys have no upper limit.
pub data Region {
  low: Text = "",
  high: Text? = none,
  after: Moment = before_time,
  through: Moment = end_of_time,
}

pub fn everything() -> Region { Region {} }

// The keys from `first` through `last`, at all times. A limit that's none is left open.
pub fn of_keys(first: Str?, last: Str?) -> Region {
  Region { low: first else "", high: last.map(key => next_key(key)) }
}

// No key lies between `key` and `key` followed by a zero byte.
pub fn next_key(key: Str) -> Text {
  claim every other: Text { (key <= other < result) == (other == key) }

  prove every other: Text {
    if key < other { not other.bytes.less(key.bytes + [0]) }
  } by {
    nothing_between(key, other)
  }

  "{key}\u{0}"
}

// A boundary is kept in the links on both sides of it, where a long one would crowd out the others.
const short_key_size = 64

// Cutting a key short moves it down, which would put a boundary below the key that it has to
// follow. Adding the highest character moves it back up, past nearly every key that begins the same
// way.
const last_char = "\u{10ffff}"

// A boundary between two keys, as near to one of them as it can be without being needlessly long.
pub fn key_between(last: Str, next: Str, is_near_last: Bool) -> Text {
  proved require last < next
  claim last < result <= next

  nearest: Text = if is_near_last { next_key(last) } else { next }
  var size = short_key_size
  while size < nearest.size {
    shorter = nearest.first_bytes(size) + if is_near_last { last_char } else { "" }
    if last < shorter <= next { return shorter }
    size *= 2
  }

  nearest
}

pub fn of_key(key: Str) -> Region {
  claim every other: Text { result.has_key(other) == (other == key) }

  of_keys(key, key)
}

proof fn nothing_between(key: [u8], other: [u8]) {
  claim key.less(key + [0])
  claim if key.less(other) { not other.less(key + [0]) }

  if other.size > 0 and other[0] == (key + [0])[0] {
    if key.size > 0 { nothing_between(key[1..], other[1..]) }
  }
}

// The same keys at one instant. Time is counted in microseconds.
pub fn Region.at(self, time: Moment) -> Region {
  Region { ..self, after: time - 1us, through: time }
}

pub fn Region.has_key(self, key: Str) -> Bool { @low <= key and is_below(key, @high) }

pub fn Region.has_time(self, time: Moment) -> Bool { @after < time <= @through }

pub fn Region.has(self, key: Str, time: Moment) -> Bool { @has_key(key) and @has_time(time) }

pub spec fn Region.has_only(self, key: Str) -> Bool {
  every other: Text {
    if @has_key(other) { other == key }
  }
}

// How many pages should be responsible for this key and time, if together they cover the region.
pub spec fn Region.share(self, key: Str, time: Moment) -> Int {
  if @has(key, time) { 1 } else { 0 }
}

pub fn is_below(key: Str, high: Str?) -> Bool {
  limit = high else return true
  key < limit
}

pub fn Region.overlaps(self, other: Region) -> Bool {
  claim every key: Text, time: Moment {
    if @has(key, time) and other.has(key, time) { result }
  }

  @after < other.through and other.after < @through and @shares_keys(other)
}

pub fn Region.shares_keys(self, other: Region) -> Bool {
  is_below(@low, other.high) and is_below(other.low, @high)
}

pub fn Region.intersection(self, other: Region) -> Region {
  claim every key: Text, time: Moment {
    result.has(key, time) == (@has(key, time) and other.has(key, time))
  }

  Region {
    low: if @low < other.low { other.low } else { @low },
    high: if @high is some(high) and is_below(high, other.high) { @high } else { other.high },
    after: max(@after, other.after),
    through: min(@through, other.through),
  }
}

// Returns the part below `boundary`, and the rest.
pub fn Region.cut_at_key(self, boundary: Str) -> (Region, Region) {
  claim every key: Text, time: Moment {
    result.0.has(key, time) == (@has(key, time) and key < boundary)
      and result.1.has(key, time) == (@has(key, time) and key >= boundary)
  }

  (
    @intersection(Region { ..self, high: boundary }),
    @intersection(Region { ..self, low: boundary }),
  )
}

// Returns the part through `boundary`, and the part after it.
pub fn Region.cut_at_time(self, boundary: Moment) -> (Region, Region) {
  claim every key: Text, time: Moment {
    result.0.has(key, time) == (@has(key, time) and time <= boundary)
      and result.1.has(key, time) == (@has(key, time) and time > boundary)
  }

  (
    Region { ..self, through: min(@through, boundary) },
    Region { ..self, after: max(@after, boundary) },
  )
}

// Undoes `cut_at_key`.
pub fn Region.join(self, upper: Region) -> Region {
  require @low < upper.low and @high == upper.low and is_below(upper.low, upper.high)
  require @after == upper.after and @through == upper.through
  claim every key: Text, time: Moment {
    result.share(key, time) == @share(key, time) + upper.share(key, time)
  }

  Region { ..self, high: upper.high }
}
