// Listing the versions of a range of keys during a period, each exactly once.
part of queries

// How many of the records existed just before the period.
pub fn count_at_start(store: Store, request: Request, edit visits: Visits) -> Int {
  var count = 0
  walk_from_root(store, request.region.at(request.start()), edit visits, (records, _, part) => {
    count += within(records, part).count(record => record.value_at(part.after) is not none)
  })

  count
}

// Passes `found` each row, in the order asked for.
pub fn list_changes<E>(
  store: Store,
  request: Request,
  edit visits: Visits,
  found: fn(Row) fails E,
) {
  var rows = List<Row>()
  wanted = request.all_rows()
  walk_from_root(store, request.region, edit visits, (records, _, part) => {
    for record in within(records, part) {
      for at, version in record.versions {
        if part.has_time(request.leaf_time(version.stamp)) and wanted.has_time(version.stamp) {
          if request.row(record, at) is some(row) { rows.push(row) }
        }
      }
    }
  })

  rows.sort_with((row, other) => request.order.is_before(row, other))
  for row in rows { found(row) }
}
