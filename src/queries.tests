import random
import system { FakeDisk }
import ./audit
import ./pages { Policy }
import ./samples { second, small_store, write }
import ./surveys

with Fs, Disk, FileInfo, FileControl = FakeDisk.new()

fn scanned(tree: Store, keys: Region, time: Moment, edit walker: Walker) -> List<Text> {
  var rows = List<Text>()
  scan(tree, keys, time, edit walker, (key, value) => rows.push("{key}={value}"))
  rows
}

fn listed(tree: Store, key: Str, edit walker: Walker) -> List<(Moment, Text)> {
  var rows = List<(Moment, Text)>()
  history(tree, key, edit walker, version => { rows.push((version.stamp, version.value else "")) })

  rows
}

test "an empty database has no records and no pages" {
  var walker = Walker()
  expect scanned(small_store(), regions.everything(), end_of_time, edit walker).is_empty()
  expect walker.visited.is_empty()
}

test "a version that's copied into many pages is listed once" {
  store.create("db", Policy { page_size: 256 })
  var tree = store.open_to_write("db"), walker = Walker()
  write(edit tree, "a", "1", 0)
  for n in 1..500 { write(edit tree, "b", "{n}", n) }
  expect listed(tree, "a", edit walker) == [(second(0), "1")]
  expect walker.sealed_count() > 40
}

// The log has the key and the value that were committed at each second.
fn model_scan(log: [(Text, Text)], first: Str, last: Str, n: Int) -> List<Text> {
  var state = Map<Text, Text>()
  for (key, value) in log.first_items(n + 1) { state[key] = value }
  keys = state.keys().sorted().filter(key => first <= key <= last and state[key] != "")
  keys.map(key => "{key}={state[key]}")
}

fn model_history(log: [(Text, Text)], key: Str) -> List<(Moment, Text)> {
  var rows = List<(Moment, Text)>()
  for n, (changed, value) in log {
    exists = (rows.last()?.1 else "") != ""
    if changed == key and (value != "" or exists) { rows.push((second(n), value)) }
  }

  rows
}

test "a deep tree answers as a plain log does" (seed: u8, key_count: u8) {
  var rng = random.new(seed), tree = small_store(), log = List<(Text, Text)>()
  keys = List.filled_by(1 + key_count % 40, n => "k{n}")
  for n in 0..400 {
    // Some records change much more often than others.
    key = keys[rng.below(1 + rng.below(keys.size))]
    value = if rng.below(6) == 0 { "" } else { "v{n}" }
    write(edit tree, key, value, n)
    log.push((key, value))
    if rng.below(50) == 0 { tree.save() }
  }

  var walker = Walker()
  for key in keys {
    expect listed(tree, key, edit walker) == model_history(log, key)
  }

  for n in 0..400 {
    (first, last) = if n % 2 == 0 { ("", "z") } else { ("k{rng.below(40)}", "k{rng.below(40)}") }
    expect scanned(tree, regions.of_keys(first, last), second(n), edit walker)
      == model_scan(log, first, last, n)
  }

  expect walker.sealed_count() > 0
  var today = Walker()
  expect scanned(tree, regions.everything(), end_of_time, edit today)
    == model_scan(log, "", "z", 400)
  expect today.sealed_count() == 0

  tree.save()
  expect audit.check(tree).versions == keys.sum(key => model_history(log, key).size)
}

// Every page, with the whole region that its link gives it.
fn all_pages(tree: Store) -> Map<PageId, Region> {
  var found = Map<PageId, Region>(), pending = first_steps(tree, regions.everything())
  var walker = Walker()
  while pending.pop() is some(step) {
    if found.has(step.address.id()) { continue }
    found[step.address.id()] = step.part
    whole = Step { ..step, part: regions.everything() }
    pending.append(visit(tree, whole, edit walker, (_, _) => {}))
  }

  found
}

test "a listing visits just the pages whose keys and times meet those asked for" (seed: u8) {
  var rng = random.new(seed), tree = small_store()
  for n in 0..300 {
    key = "k{rng.below(30).zero_pad(2)}"
    write(edit tree, key, if rng.below(3) == 0 { "" } else { "v{n}" }, n)
    surveys.compact(edit tree, key)
  }

  everywhere = all_pages(tree)
  for n in 0..20 {
    // Pages end on whole seconds, and the first period begins just after the last commit.
    since = if n == 0 { second(299) + 1us } else { second(rng.below(300)) + 1us * rng.below(2) }
    until = since + 1s * rng.below(100)
    low = rng.below(30)
    (first, last) = ("k{low.zero_pad(2)}", "k{(low + rng.below(30)).zero_pad(2)}")
    request = Request {
      region: Region { ..regions.of_keys(first, last), after: since - 1us, through: until },
      has_opening: rng.below(2) == 0,
      order: if rng.below(2) == 0 { :by_key } else { :by_time },
      window_bytes: rng.below(5000),
    }

    var walker = Walker()
    _ = count_at_start(tree, request, edit walker)
    list_changes(tree, request, edit walker, _ => {})
    met = everywhere.filter((_, page) => {
      page.low <= last
        and first < (page.high else "z")
        and page.after < until
        and since <= page.through
    })

    expect walker.visited == Set.of(met.keys())
    if n == 0 { expect walker.sealed_count() == 0 }
  }
}
