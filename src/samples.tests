// Short ways to write the values that tests need.
import ./records { Record, Version }

pub fn second(n: Int) -> Moment { Moment.from_seconds(n) }

// Makes a record from pairs of a second and a value, where "" is a deletion.
pub fn record(key: Str, changes: [(Int, Str)]) -> Record {
  versions = changes.map(((n, value)) => {
    Version { stamp: second(n), value: if value.is_empty() { none } else { value } }
  })

  var made = Record(key, versions[0])
  for version in versions[1..] { made.add(version) }
  made
}
