// Listing a record's versions, each exactly once.
part of queries

// Passes `found` each version of a record, oldest first.
pub fn history<E>(store: Store, key: Str, edit walker: Walker, found: fn(Version) fails E) {
  // No version is listed twice, however many pages hold copies.
  claim every version: Version { not indexes_tile() or times_listed(version) <= 1 }

  // None is left out.
  claim every version: Version {
    if succeeds and store.head.root is not none and before_time < version.stamp <= end_of_time {
      not indexes_tile() or not is_in_its_leaf(key, version) or times_listed(version) == 1
    }
  }

  // Each comes from the leaf that's responsible for its stamp.
  claim before list_version(version, _) {
    any within(records, part) returned _ {
      part.has(key, version.stamp) and has_version(records, key, version)
    }
  }

  region = regions.of_key(key)
  var pending = first_steps(store, region)
  while pending.pop() is some(step) {
    invariant pending.all(next => next.part.has_only(key))
    invariant every version: Version {
      if indexes_tile() {
        times_listed(version) + steps_at(pending, key, version.stamp) <= 1
      }
    }

    invariant every version: Version {
      if indexes_tile()
          and store.head.root is not none
          and region.has(key, version.stamp)
          and is_in_its_leaf(key, version) {
        times_listed(version) + steps_at(pending, key, version.stamp) == 1
      }
    }

    pending.append(history_step(store, key, step, edit walker, found))
  }
}

// Each time in the step's part is dealt with here, or else left to one of the steps below.
fn history_step<E>(
  store: Store,
  key: Str,
  step: Step,
  edit walker: Walker,
  found: fn(Version) fails E,
) -> List<Step> {
  proved require step.part.has_only(key)
  claim if succeeds { result.all(next => next.part.has_only(key)) }
  claim every version: Version {
    not indexes_tile() or times_listed(version) <= step.part.share(key, version.stamp)
  }

  claim every version: Version {
    if succeeds {
      dealt_with = times_listed(version) + steps_at(result, key, version.stamp)
      share = step.part.share(key, version.stamp)
      not indexes_tile()
        or (dealt_with <= share and (not is_in_its_leaf(key, version) or dealt_with == share))
    }
  }

  visit(store, step, edit walker, (records, _) => list_originals(records, key, step.part, found))
}

spec fn times_listed(version: Version) -> Int { list_version(version: version).calls.size }

// Whether each leaf that has been asked about this key and stamp has the version.
spec fn is_in_its_leaf(key: Str, version: Version) -> Bool {
  every within(records, part) returned _ {
    if part.has(key, version.stamp) { has_version(records, key, version) }
  }
}

// A copy was stamped before its page began, so only the original is listed.
fn list_originals<E>(records: [Record], key: Str, part: Region, found: fn(Version) fails E) {
  proved require in_key_order(records)
  claim every version: Version {
    if part.has_only(key) { times_listed(version) <= part.share(key, version.stamp) }
  }

  claim every version: Version {
    if succeeds and part.has_only(key) and has_version(records, key, version) {
      times_listed(version) == part.share(key, version.stamp)
    }
  }

  claim if succeeds { within(records, part) returned _ }

  [record] = within(records, part) else return
  prove every j in 0..record.versions.size {
    every i in 0..j { record.versions[i].stamp < record.versions[j].stamp }
  }

  for at, version in record.versions {
    invariant every other: Version {
      times_listed(other)
        == if part.has_time(other.stamp) and record.versions[..at].has(other) { 1 } else { 0 }
    }

    if part.has_time(version.stamp) { list_version(version, found) }
  }
}

// Claims can count the calls of this, but not those of `found` itself.
fn list_version<E>(version: Version, found: fn(Version) fails E) { found(version) }
