// A long record takes its own room and time, and adds little to what its neighbors take.
import random
import system { FakeDisk }
import ./answers
import ./audit
import ./changes { Request }
import ./pages { Policy }
import ./regions
import ./samples { second, write }
import ./stamps { DayOrInstant }
import ./store

with Fs, Disk, FileInfo, FileControl = FakeDisk.new()

type Arrival = ascending | descending | outward | inward | shuffled

fn employee(number: Int) -> Text { "emp/{number.zero_pad(4)}" }

// The numbers below `count`. Outward and inward are from and to `center`.
fn arrivals(count: Int, arrival: Arrival, center: Int, edit rng: random.Rng) -> List<Int> {
  var numbers = List.filled_by(count, n => n)
  if arrival is :outward | :inward { numbers.sort_by_int(n => (n - center).abs()) }
  if arrival is :descending | :inward { numbers.reverse() }
  if arrival is :shuffled { rng.shuffle(edit numbers) }
  numbers
}

// Nothing is merged here, so this is the most that a load takes on its way.
fn pages_after(folder: Path, policy: Policy, first: [(Text, Text)], staff: [Int]) -> Int {
  store.create(folder, policy)
  var db = store.open_to_write(folder)
  for n, (key, value) in first + staff.map(number => (employee(number), "clerk")) {
    write(edit db, key, value, n)
  }

  db.save()
  current = audit.check(db).current
  current.leaves + current.indexes
}

test "whatever is long, and in whatever order keys arrive, few pages are added" (seed: u16) {
  var rng = random.new(seed)
  policy = Policy { page_size: 1500 + rng.below(1000) }
  count = 3000
  (start, center) = [("about", 0), ("emp/1500/", 1500), ("zone", count)][rng.below(3)]
  long = "x".repeat(rng.below(policy.page_size * (1 + rng.below(2))))
  (records, most_percent): (List<(Text, Text)>, Int) = match rng.below(4) {
    0 => ([(start, "v{long}")], 110)
    1 => ([(start + long, "v")], 110)
    2 => ([("{start}1", "v{long}"), ("{start}2", "v{long}")], 110)

    // No short key lies between these two, so an index may be split with 4 links on each side.
    else => ([("{start}{long}1", "v"), ("{start}{long}2", "v")], 135)
  }

  staff = arrivals(count, Arrival.all[rng.below(Arrival.all.size)], center, edit rng)
  alone = pages_after("alone", policy, [], staff)
  expect pages_after("beside", policy, records, staff) <= alone * most_percent / 100 + 8
}

// The most times that `query` reads any one page of more than `size` bytes from the disk.
fn most_reads<E>(size: Int, query: fn() fails E) -> Int {
  earlier = Disk.read_at.calls.size
  query()
  var reads = Map<Int, Int>()
  for call in Disk.read_at.calls[earlier..] {
    if call.result is :ok(bytes) and bytes > size { reads.increment(call.args.at) }
  }

  reads.values().max() else 0
}

test "however many staff came later, no query keeps reading a long old record" (seed: u16) {
  var rng = random.new(seed), clock = 0
  policy = Policy { page_size: 256 + rng.below(256), superseded: 1 + rng.below(45) }
  store.create("db", policy)
  var db = store.open_to_write("db")

  // Long records are written, replaced and deleted, and then staff are hired and promoted.
  for post in ["clerk", "manager"] {
    for _ in 0..2 + rng.below(12) {
      key = ["about", "emp/0200/", "zone"][rng.below(3)]
      value = if rng.below(5) == 0 { "" } else { "x".repeat(2000 + rng.below(2000)) }
      write(edit db, key, value, clock)
      clock += 1
    }

    for number in arrivals(400, Arrival.all[rng.below(Arrival.all.size)], 200, edit rng) {
      write(edit db, employee(number), post, clock)
      clock += 1
    }
  }

  db.save()
  (all, time) = (regions.everything(), second(rng.below(14)))
  then = DayOrInstant { first: time, last: time }
  later = regions.Region { after: time }

  // One read may be in vain, and one finds the record. `check` also reads the page for itself.
  expect most_reads(2000, () => answers.records(db, all, :committed(then), false, _ => {})) <= 2
  expect most_reads(2000, () => { _ = audit.check(db) }) <= 3

  // A period needs the record again in each part that time splits of the indexes have made of it.
  expect most_reads(2000, () => answers.listing(db, Request { region: later }, false, _ => {}))
    <= 10
  expect most_reads(2000, () => answers.export(db, all, false, _ => {})) <= 10
}
