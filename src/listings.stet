// Listing the versions of a range of keys during a period, each exactly once.
part of queries

// How many of the records existed just before the period.
pub fn count_at_start(store: Store, request: Request, edit walker: Walker) -> Int {
  var count = 0
  walk_from_root(store, request.region.at(request.start()), edit walker, (records, _, part) => {
    count += within(records, part).count(record => record.value_at(part.after) is not none)
  })

  count
}

// Passes `found` each row, in the order asked for.
pub fn list_changes<E>(
  store: Store,
  request: Request,
  edit walker: Walker,
  found: fn(Row) fails E,
) {
  // No version is listed twice, however many pages hold copies, and none that wasn't asked for.
  claim every key: Text, stamp: Moment {
    not indexes_tile() or rows_listed(key, stamp) <= request.all_rows().share(key, stamp)
  }

  // None is left out.
  claim every key: Text, stamp: Moment {
    if succeeds and store.head.root is not none and request.all_rows().has(key, stamp) {
      not indexes_tile()
        or not is_due_in_its_leaf(request, key, stamp)
        or rows_listed(key, stamp) == 1
    }
  }

  // None is made up.
  claim before list_row(_, _, row, _) { is_from_its_leaf(request, row) }

  var pending: List<Region> = [request.all_rows()]
  while pending.pop() is some(region) {
    invariant every key: Text, stamp: Moment {
      if indexes_tile() {
        rows_listed(key, stamp) + regions_at(pending, key, stamp)
          <= request.all_rows().share(key, stamp)
      }
    }

    invariant every key: Text, stamp: Moment {
      if indexes_tile()
          and store.head.root is not none
          and is_due_in_its_leaf(request, key, stamp) {
        rows_listed(key, stamp) + regions_at(pending, key, stamp)
          == request.all_rows().share(key, stamp)
      }
    }

    window = fill_window(store, request, region, edit walker)
    list_rows(window.rows, found)
    pending.extend(window.cut_off)
  }
}

// Returns the region's first rows, in order.
fn fill_window(store: Store, request: Request, region: Region, edit walker: Walker) -> Window {
  claim if succeeds { result.rows.all(row => is_from_its_leaf(request, row)) }
  claim every key: Text, stamp: Moment {
    if succeeds { result.share(key, stamp) == region.share(key, stamp) }
  }

  claim every key: Text, stamp: Moment {
    if succeeds and indexes_tile() {
      count = rows_at(result.rows, key, stamp)
      share = result.region.share(key, stamp)
      count <= share
        and if store.head.root is not none and is_due_in_its_leaf(request, key, stamp) {
          count == share
        }
    }
  }

  var window = Window(region, request.order, request.window_bytes)
  var pending = first_steps(store, request.leaves_for(region))
  while pending.pop() is some(step) {
    invariant window.rows.all(row => is_from_its_leaf(request, row))
    invariant every key: Text, stamp: Moment {
      window.share(key, stamp) == region.share(key, stamp)
    }

    invariant every key: Text, stamp: Moment {
      if indexes_tile() and window.region.has(key, stamp) {
        count = rows_at(window.rows, key, stamp) + steps_at(pending, key, request.leaf_time(stamp))
        count <= 1
          and if store.head.root is not none and is_due_in_its_leaf(request, key, stamp) {
            count == 1
          }
      }
    }

    // The window may have shrunk since the step was planned.
    if not step.part.overlaps(request.leaves_for(window.region)) { continue }
    pending.append(
      visit(
        store,
        step,
        edit walker,
        (records, _) => add_rows(edit window, request, records, step.part),
      )
    )
  }

  window.sort()
  window
}

fn add_rows(edit window: Window, request: Request, records: [Record], part: Region) {
  proved require in_key_order(records)
  claim within(records, part) returned _
  claim window.rows.all(row => (old window).rows.has(row) or gives(request, records, part, row))
  claim has_added(window, old window, request, records, part)

  in_range = within(records, part)
  for at, record in in_range {
    invariant has_added(window, old window, request, in_range[..at], part)

    add_record(edit window, request, record, part)
  }
}

fn add_record(edit window: Window, request: Request, record: Record, part: Region) {
  proved require part.has_key(record.key)
  claim window.rows.all(row => (old window).rows.has(row) or gives(request, [record], part, row))
  claim has_added(window, old window, request, [record], part)

  prove every j in 0..record.versions.size {
    every i in 0..j { record.versions[i].stamp < record.versions[j].stamp }
  }

  for at, version in record.versions {
    invariant every key: Text, stamp: Moment {
      is_new = key == record.key
        and part.has_time(request.leaf_time(stamp))
        and is_due_among(request, record, at, stamp)
      has_gained(window, old window, key, stamp, is_new)
    }

    if not part.has_time(request.leaf_time(version.stamp)) { continue }
    if not window.region.has(record.key, version.stamp) { continue }
    if request.row(record, at) is some(row) { window.add(row) }
  }
}

fn list_rows<E>(rows: [Row], found: fn(Row) fails E) {
  claim before list_row(_, _, row, _) { rows.has(row) }
  claim every key: Text, stamp: Moment {
    rows_listed(key, stamp) <= rows_at(rows, key, stamp)
      and if succeeds { rows_listed(key, stamp) == rows_at(rows, key, stamp) }
  }

  for at, row in rows {
    invariant every key: Text, stamp: Moment {
      rows_listed(key, stamp) == rows_at(rows[..at], key, stamp)
    }

    list_row(row.key, row.stamp, row, found)
  }
}

// Claims can count the calls of this by key and stamp, but not those of `found` itself.
fn list_row<E>(key: Str, stamp: Moment, row: Row, found: fn(Row) fails E) {
  proved require key == row.key and stamp == row.stamp

  found(row)
}

spec fn rows_listed(key: Str, stamp: Moment) -> Int { list_row(key: key, stamp: stamp).calls.size }

// Whether one of the record's first `count` versions has this stamp, and gets a row.
spec fn is_due_among(request: Request, record: Record, count: Int, stamp: Moment) -> Bool {
  any at, version in record.versions {
    at < count and version.stamp == stamp and request.is_due(record, at)
  }
}

spec fn is_due_in(request: Request, records: [Record], key: Str, stamp: Moment) -> Bool {
  any record in records {
    record.key == key and is_due_among(request, record, record.versions.size, stamp)
  }
}

// Whether each leaf that has been asked about this key and stamp has a version that gets a row.
spec fn is_due_in_its_leaf(request: Request, key: Str, stamp: Moment) -> Bool {
  every within(records, part) returned _ {
    if part.has(key, request.leaf_time(stamp)) { is_due_in(request, records, key, stamp) }
  }
}

// Whether a leaf is responsible for the row, and has a record that agrees with it.
spec fn gives(request: Request, records: [Record], part: Region, row: Row) -> Bool {
  part.has(row.key, request.leaf_time(row.stamp)) and any record in records {
    request.agrees(row, record) and is_due_among(request, record, record.versions.size, row.stamp)
  }
}

spec fn is_from_its_leaf(request: Request, row: Row) -> Bool {
  any within(records, part) returned _ { gives(request, records, part, row) }
}

// Whether the window has only shrunk, and if it still takes this key and stamp, has one more row
// there just when `is_new`.
spec fn has_gained(window: Window, earlier: Window, key: Str, stamp: Moment, is_new: Bool) -> Bool {
  window.share(key, stamp) == earlier.share(key, stamp)
    and if window.region.has(key, stamp) {
      earlier.region.has(key, stamp)
        and rows_at(window.rows, key, stamp)
          == rows_at(earlier.rows, key, stamp) + if is_new { 1 } else { 0 }
    }
}

spec fn has_added(
  window: Window,
  earlier: Window,
  request: Request,
  records: [Record],
  part: Region,
) -> Bool {
  every key: Text, stamp: Moment {
    is_new = part.has(key, request.leaf_time(stamp)) and is_due_in(request, records, key, stamp)
    has_gained(window, earlier, key, stamp, is_new)
  }
}
