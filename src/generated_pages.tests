// Runs generated scripts, and looks at the pages that they seal and visit, which the model lacks.
import random
import system { FakeDisk, FakeStdout }
import ./audit
import ./draws { draw_keys, draw_model, draw_policy, draw_statement }
import ./drivers { ask, clock, expect_drawn, visited, without_pages, write_all }
import ./indexes { Place }
import ./pages { Policy }
import ./records { Record }
import ./session { BatchLimits, Session }
import ./sessions { execute, flush }
import ./store { Store }

with Fs, Disk, FileInfo, FileControl = FakeDisk.new(), Stdout, Console = FakeStdout.new()

fn current_leaves(db: Store, place: Place) -> List<List<Record>> {
  match db.read_page(place).page {
    :leaf(leaf) => [leaf.records]
    :index(index) => index.current.flat_map(link => current_leaves(db, link.place))
  }
}

fn saved_leaves() -> List<List<Record>> {
  db = store.open_to_read("db")
  current_leaves(db, db.head.root else return [])
}

// What a seal should leave of a leaf: just today's versions, if the rest is the policy's share of
// it.
fn after_seal(leaf: [Record], policy: Policy) -> List<Record> {
  today = leaf
    .filter(record => record.newest().value is not none)
    .map(record => Record(record.key, record.newest()))
  (kept, all) = (today.sum(record => record.weight()), leaf.sum(record => record.weight()))
  if 100 * (all - kept) >= policy.superseded * all { today } else { copy leaf }
}

test "a seal takes just the leaves that have enough superseded, and counts them" (seed: u16) {
  var rng = random.new(seed)
  var model = draw_model(edit rng)
  policy = Policy { page_size: 128 + rng.below(1000), superseded: 1 + rng.below(60) }
  keys = draw_keys(edit rng)
  store.create("db", policy)
  limits = BatchLimits { unsaved_bytes: rng.below(8000) }
  var session = Session(store.open_to_write("db"), true, limits)
  for year in 0..8 {
    for _ in 0..rng.below(60) { expect_drawn(edit model, edit session, edit rng, keys) }

    // This commit saves every page, and some still have drafts in memory.
    write_all(edit model, edit session, ["year"], "v{year}", true)
    (leaves, before) = (saved_leaves(), audit.check(store.open_to_read("db")))
    count = leaves.count(leaf => after_seal(leaf, policy) != leaf)
    expect ask(edit session, "seal") == "{count.with_noun("leaf", "leaves")} sealed\n"
    expect saved_leaves() == leaves.map(leaf => after_seal(leaf, policy))
    after = audit.check(store.open_to_read("db"))
    expect (after.sealed.leaves, after.versions) == (before.sealed.leaves + count, before.versions)
  }
}

// Where the pages in a trace begin in their files, and any further blocks that they take.
fn traced_offsets(output: Str, page_size: Int) -> Set<Int> {
  var offsets = Set<Int>()
  current = Fs.files["db/current"]
  for line in output.lines() {
    ["#", "visited", kind, "page", digits] = line.words().list() else continue
    number = digits.to_int() else panic("not a number")
    var offset = if kind == "sealed" { number } else { number * page_size }
    _ = offsets.add(offset)
    while kind == "current" and current.load_le64(offset + 8) > u64(page_size - 16) {
      offset = Int(current.load_le32(offset + 4)) * page_size
      _ = offsets.add(offset)
    }
  }

  offsets
}

test "a query reports the pages that a new reader takes from the disk" (seed: u16) {
  var rng = random.new(seed)
  var model = draw_model(edit rng), queries = List<Text>()
  policy = draw_policy(edit rng)
  keys = draw_keys(edit rng)
  store.create("db", policy)
  var writer = Session(store.open_to_write("db"), true)
  for _ in 0..600 {
    (line, output) = draw_statement(edit model, edit rng, keys)
    if ["scan", "history", "changes"].any(verb => line.starts_with(verb)) {
      queries.push(line)
    } else {
      execute(edit writer, line, clock(output))
    }
  }

  _ = flush(edit writer)
  for query in queries.last_items(20) + ["get k0", "get k1 at {model.stamp(5)}"] {
    var reader = Session(store.open_to_read("db"), true)
    earlier = Disk.read_at.calls.size
    output = ask(edit reader, query)
    read = Set.of(Disk.read_at.calls[earlier..].map(call => call.args.at))
    expect read.size > 0 and read == traced_offsets(output, policy.page_size)
    _ = without_pages(output)

    // The writer has some of those pages in memory, and counts them all the same.
    expect ask(edit writer, query) == output
  }
}

test "however pages were sealed, nobody who reads today's records visits one" (seed: u16) {
  var rng = random.new(seed)
  var model = draw_model(edit rng)
  keys = draw_keys(edit rng)
  store.create("db", draw_policy(edit rng))
  var session = Session(store.open_to_write("db"), true)
  for _ in 0..300 {
    expect_drawn(edit model, edit session, edit rng, keys)

    query: Text = if rng.below(2) == 0 { "scan" } else { "get {keys[rng.below(keys.size)]}" }
    today = visited(edit session, query)
    expect not today.any(page => page.contains("sealed"))
    for name, open in model.open {
      if open.snapshot == model.commits.size and not open.is_rolled_back {
        expect visited(edit session, "{query} in {name}") == today
      }
    }
  }
}
