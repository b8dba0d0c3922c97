// The slow model of a database: a plain list of commits, and what each statement should print.
// It uses none of the engine's code, so that one slip can't change both.
import ./samples { second }

// A transaction sees the first `snapshot` commits. A write of "" deletes.
pub data Open { snapshot: Int, writes: Map<Text, Text> = Map(), is_rolled_back: Bool = false }

// The commits are one `tick` apart.
pub data Model {
  tick: Duration,
  commits: List<Map<Text, Text>> = [],
  open: Map<Text, Open> = Map(),
}

pub fn Model.stamp(self, commit: Int) -> Moment { second(0) + @tick * commit }

pub fn Model.state(self, commit_count: Int) -> Map<Text, Text> {
  var state = Map<Text, Text>()
  for commit in @commits[..commit_count] {
    for key, value in commit { state[key] = value }
  }

  state
}

pub fn rows(state: Map<Text, Text>, first: Str, last: Str) -> List<Text> {
  keys = state.keys().sorted().filter(key => first <= key <= last and state[key] != "")
  keys.map(key => "{key}\t{state[key]}")
}

// Adds the start of a query's last line.
fn with_count(lines: [Text], noun: Str) -> List<Text> {
  lines + ["# {lines.size} {noun}{if lines.size == 1 { "" } else { "s" }}"]
}

pub fn scan(state: Map<Text, Text>, first: Str, last: Str) -> List<Text> {
  with_count(rows(state, first, last), "record")
}

pub fn Model.begin(edit self, name: Str) -> List<Text> {
  @open[name] = Open { snapshot: @commits.size }
  []
}

pub fn Model.write(edit self, name: Str, key: Str, value: Str) -> List<Text> {
  mine = copy @open[name]
  if mine.is_rolled_back { return [] }
  if @commits[mine.snapshot..].any(commit => commit.has(key))
      or @open.any((other, theirs) => other != name and theirs.writes.has(key)) {
    @open[name] = Open { snapshot: 0, is_rolled_back: true }
    return ["{name} rolled back: another transaction wrote {key}"]
  }

  @open[name].writes[key] = value
  []
}

pub fn Model.commit(edit self, name: Str, is_dated: Bool = true) -> List<Text> {
  var mine = @open.swap_remove(name) else panic("not open")
  if mine.is_rolled_back { return ["{name} not committed: it was rolled back"] }
  before = @state(@commits.size)
  mine.writes.retain((key, value) => value != "" or (before.get(key) else "") != "")
  if mine.writes.is_empty() and not is_dated { return ["{name} committed: nothing changed"] }
  @commits.push(mine.writes)
  ["{name} committed at {@stamp(@commits.size - 1)}"]
}

pub fn Model.abort(edit self, name: Str) -> List<Text> {
  _ = @open.swap_remove(name)
  ["{name} aborted"]
}

pub fn Model.scan_inside(self, name: Str, first: Str, last: Str) -> List<Text> {
  if @open[name].is_rolled_back { return ["{name} can't read: it was rolled back"] }
  var state = @state(@open[name].snapshot)
  for key, value in @open[name].writes { state[key] = value }
  scan(state, first, last)
}

pub fn Model.history(self, key: Str) -> List<Text> {
  var lines = List<Text>()
  for n, commit in @commits {
    value = commit.get(key) else continue
    lines.push(if value == "" { "{@stamp(n)}\tdelete" } else { "{@stamp(n)}\tput\t{value}" })
  }

  with_count(lines, "version")
}

// What `changes` prints for the commits from `since` through `until`, which needn't exist.
pub fn Model.changes(
  self,
  first: Str,
  last: Str,
  since: Int,
  until: Int,
  flags: Str,
) -> List<Text> {
  var lines = List<(Int, Text, Text, Text)>(), latest = Map<Text, (Int, Text)>()
  for n, commit in @commits.first_items(since) {
    for key, value in commit { latest[key] = (n, value) }
  }

  for key, (n, value) in latest {
    if value != "" and flags.contains("opening") { lines.push((n, key, "held", value)) }
  }

  for n in since..min(until + 1, @commits.size) {
    for key, value in @commits[n] {
      was: Text = latest.get(key)?.1 else ""
      kind = if value == "" { "deleted" } else if was == "" { "added" } else { "changed" }
      lines.push((n, key, kind, if value == "" { was } else { value }))
      latest[key] = (n, value)
    }
  }

  lines.retain(line => first <= line.1 <= last)
  lines.sort()
  if not flags.contains("by-time") { lines.sort_by(line => line.1[..]) }

  at_start = rows(@state(min(since, @commits.size)), first, last).size
  at_end = rows(@state(min(until + 1, @commits.size)), first, last).size
  kinds =
    ["added", "changed", "deleted"].map(kind => "{lines.count(line => line.2 == kind)} {kind}")
  listed = lines.map(((n, key, kind, value)) => "{@stamp(n)}\t{key}\t{kind}\t{value}")
  var output = with_count(listed, "version")
  output.insert(listed.size, "# {at_start} at start; {kinds.join(", ")}; {at_end} at end")
  output
}
