import ./samples { second }

test "transactions that always overlap don't make the memory grow" {
  var conflicts = Conflicts()
  for n in 0..1000 {
    conflicts.open(TransactionId(n), second(n))
    conflicts.add_version("k{n}", second(n + 1))
    conflicts.close(TransactionId(n - 1))
    expect conflicts.has_version_after("k{n}", second(n)) and conflicts.latest.size <= 6
  }
}
