// A long record takes its own room and time, and adds little to what its neighbors take.
import random
import system { FakeDisk }
import ./audit
import ./pages { Policy }
import ./samples { write }
import ./store

with Fs, Disk, FileInfo, FileControl = FakeDisk.new()

type Arrival = ascending | descending | outward | inward | shuffled

fn employee(number: Int) -> Text { "emp/{number.zero_pad(4)}" }

// The numbers below `count`. Outward and inward are from and to `center`.
fn arrivals(count: Int, arrival: Arrival, center: Int, edit rng: random.Rng) -> List<Int> {
  var numbers = List.filled_by(count, n => n)
  if arrival is :outward | :inward { numbers.sort_by_int(n => (n - center).abs()) }
  if arrival is :descending | :inward { numbers.reverse() }
  if arrival is :shuffled { rng.shuffle(edit numbers) }
  numbers
}

// Nothing is merged here, so this is the most that a load takes on its way.
fn pages_after(folder: Path, policy: Policy, first: [(Text, Text)], staff: [Int]) -> Int {
  store.create(folder, policy)
  var db = store.open_to_write(folder)
  for n, (key, value) in first + staff.map(number => (employee(number), "clerk")) {
    write(edit db, key, value, n)
  }

  db.save()
  current = audit.check(db).current
  current.leaves + current.indexes
}

test "whatever is long, and in whatever order keys arrive, few pages are added" (seed: u16) {
  var rng = random.new(seed)
  policy = Policy { page_size: 1500 + rng.below(1000) }
  count = 3000
  (start, center) = [("about", 0), ("emp/1500/", 1500), ("zone", count)][rng.below(3)]
  long = "x".repeat(rng.below(policy.page_size * (1 + rng.below(2))))
  (records, most_percent): (List<(Text, Text)>, Int) = match rng.below(4) {
    0 => ([(start, "v{long}")], 110)
    1 => ([(start + long, "v")], 110)
    2 => ([("{start}1", "v{long}"), ("{start}2", "v{long}")], 110)

    // No short key lies between these two, so an index may be split with 4 links on each side.
    else => ([("{start}{long}1", "v"), ("{start}{long}2", "v")], 135)
  }

  staff = arrivals(count, Arrival.all[rng.below(Arrival.all.size)], center, edit rng)
  alone = pages_after("alone", policy, [], staff)
  expect pages_after("beside", policy, records, staff) <= alone * most_percent / 100 + 8
}
