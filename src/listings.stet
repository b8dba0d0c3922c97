// Listing the versions of a range of keys during a period, each exactly once.
part of queries

// How many of the records existed just before the period.
pub fn count_at_start(store: Store, request: Request, edit visits: Visits) -> Int {
  var count = 0
  walk_from_root(store, request.region.at(request.start()), edit visits, (records, _, part) => {
    count += within(records, part).count(record => record.value_at(part.after) is not none)
  })

  count
}

// Passes `found` each row, in the order asked for.
pub fn list_changes<E>(
  store: Store,
  request: Request,
  edit visits: Visits,
  found: fn(Row) fails E,
) {
  var pending: List<Region> = [request.all_rows()]
  while pending.pop() is some(region) {
    window = fill_window(store, request, region, edit visits)
    for row in window.rows { found(row) }
    pending.extend(window.cut_off)
  }
}

// Returns the region's first rows, in order.
fn fill_window(store: Store, request: Request, region: Region, edit visits: Visits) -> Window {
  var window = Window(region, request.order, request.window_bytes)
  var pending = first_steps(store, request.leaves_for(region))
  while pending.pop() is some(step) {
    // The window may have shrunk since the step was planned.
    if not step.part.overlaps(request.leaves_for(window.region)) { continue }
    pending.append(
      visit(
        store,
        step,
        edit visits,
        (records, _) => add_rows(edit window, request, records, step.part),
      )
    )
  }

  window.sort()
  window
}

fn add_rows(edit window: Window, request: Request, records: [Record], part: Region) {
  for record in within(records, part) {
    for at, version in record.versions {
      if not part.has_time(request.leaf_time(version.stamp)) { continue }
      if not window.region.has(record.key, version.stamp) { continue }
      if request.row(record, at) is some(row) { window.add(row) }
    }
  }
}
