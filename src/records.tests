import ./samples { record, second }

test "a version holds from its stamp until the next" {
  ann = record("ann", [(2, "clerk"), (4, "manager"), (5, ""), (7, "adviser")])
  values = List.filled_by(9, n => ann.value_at(second(n)) else "-")
  expect values.join(" ") == "- - clerk clerk manager - - adviser adviser"
}

test "all but the newest version is superseded" {
  ann = record("ann", [(2, "clerk"), (4, "manager")])
  expect ann.without_past() == record("ann", [(4, "manager")])
  expect ann.superseded_weight() == value_weight("clerk")
  expect record("bo", [(1, "clerk")]).superseded_weight() == 0
}

test "all of a deleted record is superseded" {
  ann = record("ann", [(2, "clerk"), (4, "")])
  expect ann.without_past() is none
  expect ann.superseded_weight() == ann.weight()
}
