// A record and its committed versions, as one page holds them.
import bytes { Bytes }

// A version with no value says that the record was deleted.
pub data Version { stamp: Moment, value: Text? }

pub type Record { pub readonly key: Text, pub readonly versions: List<Version> }
  // There's at least one version, and they're in the order of their stamps.
  claim @versions.size > 0
  claim every i in 1..@versions.size { @versions[i - 1].stamp < @versions[i].stamp }

pub Record is Bytes

// Each key is there once, and in order.
pub spec fn in_key_order(records: [Record]) -> Bool {
  every i in 1..records.size { records[i - 1].key < records[i].key }
}

pub fn are_ordered(records: [Record]) -> Bool {
  claim result == in_key_order(records)

  every i in 1..records.size { records[i - 1].key < records[i].key }
}

pub spec fn has_version(records: [Record], key: Str, version: Version) -> Bool {
  any record in records { record.key == key and record.versions.has(version) }
}

// Weights are sizes in bytes, rounded up to cover what the file format adds around the texts.
const record_overhead = 12
const version_overhead = 12

pub fn key_weight(key: Str) -> Int { record_overhead + key.size }

pub fn value_weight(value: Str?) -> Int { version_overhead + (value?.size else 0) }

pub fn Record.new(take key: Text, take first: Version) -> Record {
  Record { key, versions: [first] }
}

pub fn Record.newest(self) -> read Version { @versions[@versions.size - 1] }

pub fn Record.is_deleted(self) -> Bool { @newest().value is none }

pub fn Record.add(edit self, take version: Version) {
  require @newest().stamp < version.stamp
  claim @key == old @key and @versions == old @versions + [old version]

  @versions.push(version)
}

// Returns none if the record didn't exist at that time, or had been deleted.
pub fn Record.value_at(self, time: Moment) -> Text? {
  // A version holds from its own stamp until the next version's.
  claim every i, version in @versions {
    if version.stamp <= time and (i == @versions.size - 1 or time < @versions[i + 1].stamp) {
      result == version.value
    }
  }

  claim if time < @versions[0].stamp { result is none }

  in_force = try @versions.find_last_where(version => version.stamp <= time)
  @versions[in_force].value
}

// What's left of the record without its past: the version that's still in force, if any.
pub fn Record.without_past(self) -> Record? {
  claim (result is none) == @is_deleted()
  claim if result is some(kept) { kept.key == @key and kept.versions == [@newest()] }

  if @is_deleted() { none } else { Record(@key, @newest()) }
}

pub spec fn Record.exact_weight(self) -> Int {
  key_weight(@key) + @versions.sum(version => value_weight(version.value))
}

// A version is superseded once a later one is committed, and so is all of a deleted record.
pub spec fn Record.exact_superseded_weight(self) -> Int {
  if @is_deleted() { return @exact_weight() }
  @versions[..@versions.size - 1].sum(version => value_weight(version.value))
}

pub fn Record.weight(self) -> Int {
  claim result == @exact_weight()

  key_weight(@key) + @versions.sum(version => value_weight(version.value))
}

pub fn Record.superseded_weight(self) -> Int {
  claim result == @exact_superseded_weight()

  @weight() - @lasting_weight()
}

// The weight of what isn't superseded.
pub fn Record.lasting_weight(self) -> Int {
  if @is_deleted() { 0 } else { key_weight(@key) + value_weight(@newest().value) }
}
