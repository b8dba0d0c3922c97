import ./samples { second }

test "windows of any size give each row once, in order" (points: Set<(u8, u8)>, room: u8) {
  // The rows are scattered, or are all of one key, or all of one stamp.
  (keys, stamps) = each((5, 5), (1, 256), (256, 1))
  spread = Set.of(points.map(((key, stamp)) => (Int(key) % keys, Int(stamp) % stamps)))
  rows = spread.map(((key, stamp)) => {
    Row { stamp: second(0) + 1us * stamp, key: "k" + "\u{0}".repeat(key), kind: :added, value: "v" }
  })

  order = each(Order.all)
  max_bytes = 4 * Int(room)
  var pending: List<Region> = [regions.everything()], listed = List<Row>()
  while pending.pop() is some(region) {
    var window = Window(region, order, max_bytes)
    for row in rows {
      if window.region.has(row.key, row.stamp) { window.add(row) }
      expect window.rows.size <= 1 or window.rows.sum(row_bytes) <= max_bytes
    }

    window.sort()
    listed.extend(window.rows)
    pending.extend(window.cut_off)
  }

  expect listed == match order {
    :by_key => rows.sorted_by(row => (row.key[..], row.stamp))
    :by_time => rows.sorted_by(row => (row.stamp, row.key[..]))
  }
}
