import ./samples { record, second }

// The rows of one career, for a period that starts at that second.
fn rows_since(start: Int) -> List<Text> {
  ann = record("ann", [(2, "clerk"), (4, "clerk"), (6, "manager"), (8, ""), (10, "adviser")])
  request = Request { region: Region { after: second(start) - 1us } }
  rows = List.filled_by(ann.versions.size, at => request.row(ann, at)).filter_map(row => row)
  rows.map(row => "{row.stamp.seconds()} {row.kind.name} {row.value}")
}

test "a version's kind depends on the one before it, and a delete shows the last value" {
  expect rows_since(each(0, 2)) == [
    "2 added clerk", "4 changed clerk", "6 changed manager", "8 deleted manager",
    "10 added adviser",
  ]
}

test "only the version in force just before the period is held" {
  expect rows_since(each(5, 6))
    == ["4 held clerk", "6 changed manager", "8 deleted manager", "10 added adviser"]
  expect rows_since(11) == ["10 held adviser"]
}

test "a record that was deleted before the period isn't held" {
  expect rows_since(9) == ["10 added adviser"]
}
