// Runs generated scripts on the engine and on a plain list of commits, and compares what they
// print.
import io
import random
import system { FakeDisk, FakeStdout }
import time
import ./answers
import ./audit
import ./changes { Request }
import ./indexes { Place }
import ./pages { Policy }
import ./records { Record }
import ./regions { Region }
import ./samples { second }
import ./script
import ./session { BatchLimits, Session }
import ./sessions { execute, flush }
import ./store { Store }

with Fs, Disk, FileInfo, FileControl = FakeDisk.new(), Stdout, Console = FakeStdout.new()

// A transaction sees the first `snapshot` commits. A write of "" deletes.
data Open { snapshot: Int, writes: Map<Text, Text> = Map(), is_rolled_back: Bool = false }

// The commits are one `tick` apart.
data Model { tick: Duration, commits: List<Map<Text, Text>> = [], open: Map<Text, Open> = Map() }

// A microsecond apart is how one day's dated commits come, and leaves no slack at any boundary.
fn draw_model(edit rng: random.Rng) -> Model {
  Model { tick: if rng.below(2) == 0 { 1s } else { 1us } }
}

fn Model.stamp(self, commit: Int) -> Moment { second(0) + @tick * commit }

fn Model.state(self, commit_count: Int) -> Map<Text, Text> {
  var state = Map<Text, Text>()
  for commit in @commits[..commit_count] {
    for key, value in commit { state[key] = value }
  }

  state
}

fn rows(state: Map<Text, Text>, first: Str, last: Str) -> List<Text> {
  keys = state.keys().sorted().filter(key => first <= key <= last and state[key] != "")
  keys.map(key => "{key}\t{state[key]}")
}

// Adds the start of a query's last line.
fn with_count(lines: [Text], noun: Str) -> List<Text> {
  lines + ["# {lines.size} {noun}{if lines.size == 1 { "" } else { "s" }}"]
}

fn scan(state: Map<Text, Text>, first: Str, last: Str) -> List<Text> {
  with_count(rows(state, first, last), "record")
}

fn Model.write(edit self, name: Str, key: Str, value: Str) -> List<Text> {
  mine = copy @open[name]
  if mine.is_rolled_back { return [] }
  if @commits[mine.snapshot..].any(commit => commit.has(key))
      or @open.any((other, theirs) => other != name and theirs.writes.has(key)) {
    @open[name] = Open { snapshot: 0, is_rolled_back: true }
    return ["{name} rolled back: another transaction wrote {key}"]
  }

  @open[name].writes[key] = value
  []
}

fn Model.commit(edit self, name: Str, is_dated: Bool = true) -> List<Text> {
  var mine = @open.swap_remove(name) else panic("not open")
  if mine.is_rolled_back { return ["{name} not committed: it was rolled back"] }
  before = @state(@commits.size)
  mine.writes.retain((key, value) => value != "" or (before.get(key) else "") != "")
  if mine.writes.is_empty() and not is_dated { return ["{name} committed: nothing changed"] }
  @commits.push(mine.writes)
  ["{name} committed at {@stamp(@commits.size - 1)}"]
}

// This is long after any date that's yet to be committed.
const much_later = second(1_000_000)

// The time at which to run a statement that should print this.
fn clock(output: [Text]) -> Moment {
  stamp = output.first()?.cut_text(" committed at ").1 else return much_later
  time.parse(stamp) else panic("not a stamp")
}

fn Model.abort(edit self, name: Str) -> List<Text> {
  _ = @open.swap_remove(name)
  ["{name} aborted"]
}

fn Model.scan_inside(self, name: Str, first: Str, last: Str) -> List<Text> {
  if @open[name].is_rolled_back { return ["{name} can't read: it was rolled back"] }
  var state = @state(@open[name].snapshot)
  for key, value in @open[name].writes { state[key] = value }
  scan(state, first, last)
}

fn Model.history(self, key: Str) -> List<Text> {
  var lines = List<Text>()
  for n, commit in @commits {
    value = commit.get(key) else continue
    lines.push(if value == "" { "{@stamp(n)}\tdelete" } else { "{@stamp(n)}\tput\t{value}" })
  }

  with_count(lines, "version")
}

// What `changes` prints for the commits from `since` through `until`, which needn't exist.
fn Model.changes(self, first: Str, last: Str, since: Int, until: Int, flags: Str) -> List<Text> {
  var lines = List<(Int, Text, Text, Text)>(), latest = Map<Text, (Int, Text)>()
  for n, commit in @commits.first_items(since) {
    for key, value in commit { latest[key] = (n, value) }
  }

  for key, (n, value) in latest {
    if value != "" and flags.contains("opening") { lines.push((n, key, "held", value)) }
  }

  for n in since..min(until + 1, @commits.size) {
    for key, value in @commits[n] {
      was: Text = latest.get(key)?.1 else ""
      kind = if value == "" { "deleted" } else if was == "" { "added" } else { "changed" }
      lines.push((n, key, kind, if value == "" { was } else { value }))
      latest[key] = (n, value)
    }
  }

  lines.retain(line => first <= line.1 <= last)
  lines.sort()
  if not flags.contains("by-time") { lines.sort_by(line => line.1[..]) }

  at_start = rows(@state(min(since, @commits.size)), first, last).size
  at_end = rows(@state(min(until + 1, @commits.size)), first, last).size
  kinds =
    ["added", "changed", "deleted"].map(kind => "{lines.count(line => line.2 == kind)} {kind}")
  listed = lines.map(((n, key, kind, value)) => "{@stamp(n)}\t{key}\t{kind}\t{value}")
  var output = with_count(listed, "version")
  output.insert(listed.size, "# {at_start} at start; {kinds.join(", ")}; {at_end} at end")
  output
}

// Makes up a `changes` of these keys. Returns it with the lines that it should print.
fn Model.draw_changes(self, edit rng: random.Rng, first: Str, last: Str) -> (Text, List<Text>) {
  since = rng.below(@commits.size + 2)
  until = since + rng.below(1 + rng.below(@commits.size + 1))
  flags = ["", "opening", "by-time", "opening by-time"][rng.below(4)]
  (
    "changes from {first} to {last} since {@stamp(since)} until {@stamp(until)} {flags}",
    @changes(first, last, since, until, flags),
  )
}

// Makes up a statement and takes it. Returns it with the lines that it should print.
fn Model.step(edit self, edit rng: random.Rng, keys: [Text]) -> (Text, List<Text>) {
  // A seal changes nothing here. It's rare enough that pages still fill in between.
  if rng.below(80) == 0 { return ("seal", ["some leaves sealed"]) }

  name = "t{rng.below(1 + rng.below(3))}"
  if not @open.has(name) {
    @open[name] = Open { snapshot: @commits.size }
    return ("begin {name}", [])
  }

  key = keys[rng.below(1 + rng.below(keys.size))]
  last = keys[rng.below(keys.size)]
  match rng.below(21) {
    0..=7 => {
      // Some values are larger than a page.
      value = "v{rng.below(1000)}".repeat(if rng.below(25) == 0 { 90 } else { 1 })
      ("put {name} {key} {value}", @write(name, key, value))
    }
    8..=9 => ("delete {name} {key}", @write(name, key, ""))
    10..=12 => ("commit {name} at {@stamp(@commits.size)}", @commit(name))
    13..=14 => ("commit {name}", @commit(name, is_dated: false))
    15 => ("abort {name}", @abort(name))
    16 => ("scan from {key} to {last} in {name}", @scan_inside(name, key, last))
    17 => ("history {key}", @history(key))
    18 => ("scan to {last}", scan(@state(@commits.size), "", last))
    19 => @draw_changes(edit rng, key, last)
    else => {
      seen = rng.below(@commits.size + 1)
      ("scan from {key} at {@stamp(seen - 1)}", scan(@state(seen), key, "z"))
    }
  }
}

// The model has no pages. So this checks each query's counts against its trace, and drops both.
// It drops a seal's count too.
fn without_pages(output: Str) -> Text {
  var kept = List<Str>(), traced = List<Str>()
  for line in output.lines() {
    if line.strip_prefix("# visited ") is some(page) {
      expect not traced.has(page)
      traced.push(page)
      continue
    }

    if line.words().list() is [_, "leaf" | "leaves", "sealed"] {
      kept.push("some leaves sealed")
      continue
    }

    if line.ends_with(" at end") {
      kept.push(line)
      continue
    }

    (start, rest) = line.cut(';')
    kept.push(start)
    counts = rest else continue
    current = traced.count(page => page.starts_with("current"))
    sealed = traced.count(page => page.starts_with("sealed"))
    pages = traced.size.with_noun("page", "pages").replace(",", "")
    expect counts == " {pages} visited: {current} current, {sealed} sealed"
    traced.clear()
  }

  kept.join("\n")
}

fn draw_policy(edit rng: random.Rng) -> Policy {
  Policy { page_size: 128 + rng.below(300), superseded: 1 + rng.below(99) }
}

fn draw_keys(edit rng: random.Rng) -> List<Text> {
  List.filled_by(2 + rng.below(60), n => "k{n}".repeat(if n % 13 == 5 { 70 } else { 1 }))
}

test "interleaved transactions do what the model says, over several runs" (seed: u16) {
  var rng = random.new(seed)
  var model = draw_model(edit rng), sealed = List<u8>()
  policy = draw_policy(edit rng)
  keys = draw_keys(edit rng)
  store.create("db", policy)
  for _ in 0..4 {
    small = BatchLimits { unsaved_bytes: rng.below(8000), held_output: rng.below(4000) }
    limits = if rng.below(3) == 0 { small } else { BatchLimits {} }
    var session = Session(store.open_to_write("db"), true, limits), expected = List<Text>()
    for step in 1..=400 {
      (line, output) = model.step(edit rng, keys)
      execute(edit session, line, clock(output))
      expected.extend(output)
      if step < 400 and rng.below(30) != 0 and not session.is_batch_full() { continue }

      expect without_pages(flush(edit session)) == expected.join("\n")
      expected.clear()

      // What was sealed is still there, byte for byte.
      expect io.read("db/history").starts_with(sealed)
      sealed = io.read("db/history")
    }

    // The run ends with transactions still open, and none of their drafts may show.
    model.open.clear()
    totals = audit.check(store.open_to_read("db"))
    expect totals.versions == model.commits.sum(commit => commit.size)
    expect totals.records == rows(model.state(model.commits.size), "", "z").size
  }
}

// Takes a statement on the engine, which has to print what the model did.
fn expect_output(edit session: Session, line: Str, output: [Text]) {
  execute(edit session, line, clock(output))
  printed = flush(edit session)
  expect without_pages(printed) == output.join("\n")

  // With room for only a few rows at a time, a listing has the same rows and counts.
  if script.parse(line) is some(:changes(request)) {
    session.execute(:changes(Request { ..request, window_bytes: 1000 }), much_later)
    cramped = flush(edit session)
    expect without_pages(cramped) == output.join("\n")
    expect cramped.lines().last() == printed.lines().last()
  }
}

// Writes one value to all the keys in a transaction, and then commits or aborts it.
fn Model.write_all(edit self, edit session: Session, keys: [Text], value: Str, commits: Bool) {
  @open["all"] = Open { snapshot: @commits.size }
  expect_output(edit session, "begin all", [])
  for key in keys {
    line = if value == "" { "delete all {key}" } else { "put all {key} {value}" }
    expect_output(edit session, line, @write("all", key, value))
  }

  if commits {
    line = "commit all at {@stamp(@commits.size)}"
    expect_output(edit session, line, @commit("all"))
  } else {
    expect_output(edit session, "abort all", @abort("all"))
  }
}

test "however staff come and go, their past is kept and their pages aren't" (seed: u16) {
  var rng = random.new(seed)
  var model = draw_model(edit rng)
  store.create("db", draw_policy(edit rng))
  limits = BatchLimits { unsaved_bytes: rng.below(20_000) }
  var session = Session(store.open_to_write("db"), true, limits)
  var keys = List.filled_by(1 + rng.below(150), n => "k{n.zero_pad(3)}")

  // Whole ranges are hired or let go, among other transactions that read and write.
  for n in 0..20 {
    range = keys[rng.below(keys.size)..].first_items(1 + rng.below(60))
    model.write_all(edit session, range, if n % 2 == 0 { "v{n}" } else { "" }, rng.below(4) > 0)
    for _ in 0..rng.below(15) {
      (line, output) = model.step(edit rng, keys)
      expect_output(edit session, line, output)
    }
  }

  for name in model.open.keys() {
    expect_output(edit session, "abort {name}", model.abort(name))
  }

  // Once everyone has left, in any order and any number at a time, one leaf is all that's current.
  if rng.below(2) == 0 { rng.shuffle(edit keys) }
  for leavers in keys.chunks(1 + rng.below(keys.size)) {
    model.write_all(edit session, leavers, "", true)
  }

  totals = audit.check(store.open_to_read("db"))
  expect totals.current.leaves == 1
  expect totals.versions == model.commits.sum(commit => commit.size)
  for key in keys {
    expect_output(edit session, "history {key}", model.history(key))
  }

  for seen in 0..=model.commits.size {
    expect_output(edit session, "scan at {model.stamp(seen - 1)}", scan(model.state(seen), "", "z"))
  }

  expect_output(edit session, "changes", model.changes("", "z", 0, model.commits.size, ""))
  for _ in 0..10 {
    (line, output) = model.draw_changes(edit rng, "a", "z")
    expect_output(edit session, line, output)
  }
}

fn current_leaves(db: Store, place: Place) -> List<List<Record>> {
  match db.read_page(place).page {
    :leaf(leaf) => [leaf.records]
    :index(index) => index.current.flat_map(link => current_leaves(db, link.place))
  }
}

fn saved_leaves() -> List<List<Record>> {
  db = store.open_to_read("db")
  current_leaves(db, db.head.root else return [])
}

// What a seal should leave of a leaf: just today's versions, if the rest is the policy's share of
// it.
fn after_seal(leaf: [Record], policy: Policy) -> List<Record> {
  today = leaf
    .filter(record => record.newest().value is not none)
    .map(record => Record(record.key, record.newest()))
  (kept, all) = (today.sum(record => record.weight()), leaf.sum(record => record.weight()))
  if 100 * (all - kept) >= policy.superseded * all { today } else { copy leaf }
}

test "a seal takes just the leaves that have enough superseded, and counts them" (seed: u16) {
  var rng = random.new(seed)
  var model = draw_model(edit rng)
  policy = Policy { page_size: 128 + rng.below(1000), superseded: 1 + rng.below(60) }
  keys = draw_keys(edit rng)
  store.create("db", policy)
  limits = BatchLimits { unsaved_bytes: rng.below(8000) }
  var session = Session(store.open_to_write("db"), true, limits)
  for year in 0..8 {
    for _ in 0..rng.below(60) {
      (line, output) = model.step(edit rng, keys)
      expect_output(edit session, line, output)
    }

    // This commit saves every page, and some still have drafts in memory.
    model.write_all(edit session, ["year"], "v{year}", true)
    (leaves, before) = (saved_leaves(), audit.check(store.open_to_read("db")))
    count = leaves.count(leaf => after_seal(leaf, policy) != leaf)
    expect ask(edit session, "seal") == "{count.with_noun("leaf", "leaves")} sealed\n"
    expect saved_leaves() == leaves.map(leaf => after_seal(leaf, policy))
    after = audit.check(store.open_to_read("db"))
    expect (after.sealed.leaves, after.versions) == (before.sealed.leaves + count, before.versions)
  }
}

test "a database loaded from an export reads like the original throughout the period" (seed: u16) {
  var rng = random.new(seed)
  var model = draw_model(edit rng)
  keys = draw_keys(edit rng)
  store.create("db", draw_policy(edit rng))
  var session = Session(store.open_to_write("db"), true)
  for _ in 0..500 {
    (line, output) = model.step(edit rng, keys)
    execute(edit session, line, clock(output))
  }

  _ = flush(edit session)
  (first, last) = (keys[rng.below(2)], keys[rng.below(keys.size)])
  since = rng.below(model.commits.size)
  until = since + rng.below(model.commits.size - since)
  period = Region { after: model.stamp(since) - 1us, through: model.stamp(until) }
  var exported = ""
  region = regions.of_keys(first, last).intersection(period)
  answers.export(store.open_to_read("db"), region, true, text => exported.add(text))

  store.create("new", draw_policy(edit rng))
  var loaded = Session(store.open_to_write("new"), true)
  for line in exported.lines() { execute(edit loaded, line, much_later) }
  _ = flush(edit loaded)
  for n in since..=until {
    expect_output(edit loaded, "scan at {model.stamp(n)}", scan(model.state(n + 1), first, last))
  }

  listed = model.changes(first, last, since, until, "opening")
  expect_output(edit loaded, "changes since {model.stamp(since)} opening", listed)
}

// Runs one query. If it's inside a transaction, a new one stands in for that.
fn ask(edit session: Session, query: Str) -> Text {
  (start, name) = query.cut_text(" in ")
  lines: List<Text> = if name is none { [query] } else { ["begin q", "{start} in q", "abort q"] }
  for line in lines { execute(edit session, line, much_later) }

  flush(edit session)
}

// Where the pages in a trace begin in their files, and any further blocks that they take.
fn traced_offsets(output: Str, page_size: Int) -> Set<Int> {
  var offsets = Set<Int>()
  current = Fs.files["db/current"]
  for line in output.lines() {
    ["#", "visited", kind, "page", digits] = line.words().list() else continue
    number = digits.to_int() else panic("not a number")
    var offset = if kind == "sealed" { number } else { number * page_size }
    _ = offsets.add(offset)
    while kind == "current" and current.load_le64(offset + 8) > u64(page_size - 16) {
      offset = Int(current.load_le32(offset + 4)) * page_size
      _ = offsets.add(offset)
    }
  }

  offsets
}

test "a query reports the pages that a new reader takes from the disk" (seed: u16) {
  var rng = random.new(seed)
  var model = draw_model(edit rng), queries = List<Text>()
  policy = draw_policy(edit rng)
  keys = draw_keys(edit rng)
  store.create("db", policy)
  var writer = Session(store.open_to_write("db"), true)
  for _ in 0..600 {
    (line, output) = model.step(edit rng, keys)
    if ["scan", "history", "changes"].any(verb => line.starts_with(verb)) {
      queries.push(line)
    } else {
      execute(edit writer, line, clock(output))
    }
  }

  _ = flush(edit writer)
  for query in queries.last_items(20) + ["get k0", "get k1 at {model.stamp(5)}"] {
    var reader = Session(store.open_to_read("db"), true)
    earlier = Disk.read_at.calls.size
    output = ask(edit reader, query)
    read = Set.of(Disk.read_at.calls[earlier..].map(call => call.args.at))
    expect read.size > 0 and read == traced_offsets(output, policy.page_size)
    _ = without_pages(output)

    // The writer has some of those pages in memory, and counts them all the same.
    expect ask(edit writer, query) == output
  }
}

// The pages that a query visits, as its trace names them.
fn visited(edit session: Session, query: Str) -> List<Text> {
  execute(edit session, query, much_later)
  flush(edit session).lines().filter(line => line.starts_with("# visited")).map(Text)
}

test "however pages were sealed, nobody who reads today's records visits one" (seed: u16) {
  var rng = random.new(seed)
  var model = draw_model(edit rng)
  keys = draw_keys(edit rng)
  store.create("db", draw_policy(edit rng))
  var session = Session(store.open_to_write("db"), true)
  for _ in 0..300 {
    (line, output) = model.step(edit rng, keys)
    expect_output(edit session, line, output)

    query: Text = if rng.below(2) == 0 { "scan" } else { "get {keys[rng.below(keys.size)]}" }
    today = visited(edit session, query)
    expect not today.any(page => page.contains("sealed"))
    for name, open in model.open {
      if open.snapshot == model.commits.size and not open.is_rolled_back {
        expect visited(edit session, "{query} in {name}") == today
      }
    }
  }
}
