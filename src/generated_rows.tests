// Runs generated scripts on the engine and on the model, and compares their rows.
import io
import random
import system { FakeDisk, FakeStdout }
import ./answers
import ./audit
import ./draws { draw_changes, draw_keys, draw_model, draw_policy, draw_statement }
import ./drivers { clock, expect_drawn, expect_output, much_later, without_pages, write_all }
import ./model { rows, scan }
import ./regions { Region }
import ./session { BatchLimits, Session }
import ./sessions { execute, flush }
import ./store

with Fs, Disk, FileInfo, FileControl = FakeDisk.new(), Stdout, Console = FakeStdout.new()

test "interleaved transactions do what the model says, over several runs" (seed: u16) {
  var rng = random.new(seed)
  var model = draw_model(edit rng), sealed = List<u8>()
  policy = draw_policy(edit rng)
  keys = draw_keys(edit rng)
  store.create("db", policy)
  for _ in 0..4 {
    small = BatchLimits { unsaved_bytes: rng.below(8000), held_output: rng.below(4000) }
    limits = if rng.below(3) == 0 { small } else { BatchLimits {} }
    var session = Session(store.open_to_write("db"), true, limits), expected = List<Text>()
    for step in 1..=400 {
      (line, output) = draw_statement(edit model, edit rng, keys)
      execute(edit session, line, clock(output))
      expected.extend(output)
      if step < 400 and rng.below(30) != 0 and not session.is_batch_full() { continue }

      expect without_pages(flush(edit session)) == expected.join("\n")
      expected.clear()

      // What was sealed is still there, byte for byte.
      expect io.read("db/history").starts_with(sealed)
      sealed = io.read("db/history")
    }

    // The run ends with transactions still open, and none of their drafts may show.
    model.open.clear()
    inventory = audit.check(store.open_to_read("db"))
    expect inventory.versions == model.commits.sum(commit => commit.size)
    expect inventory.records == rows(model.state(model.commits.size), "", "z").size
  }
}

test "however staff come and go, their past is kept and their pages aren't" (seed: u16) {
  var rng = random.new(seed)
  var model = draw_model(edit rng)
  store.create("db", draw_policy(edit rng))
  limits = BatchLimits { unsaved_bytes: rng.below(20_000) }
  var session = Session(store.open_to_write("db"), true, limits)
  var keys = List.filled_by(1 + rng.below(150), n => "k{n.zero_pad(3)}")

  // Whole ranges are hired or let go, among other transactions that read and write.
  for n in 0..20 {
    range = keys[rng.below(keys.size)..].first_items(1 + rng.below(60))
    write_all(
      edit model,
      edit session,
      range,
      if n % 2 == 0 { "v{n}" } else { "" },
      rng.below(4) > 0,
    )
    for _ in 0..rng.below(15) { expect_drawn(edit model, edit session, edit rng, keys) }
  }

  for name in model.open.keys() {
    expect_output(edit session, "abort {name}", model.abort(name))
  }

  // Once everyone has left, in any order and any number at a time, one leaf is all that's current.
  if rng.below(2) == 0 { rng.shuffle(edit keys) }
  for leavers in keys.chunks(1 + rng.below(keys.size)) {
    write_all(edit model, edit session, leavers, "", true)
  }

  inventory = audit.check(store.open_to_read("db"))
  expect inventory.current.leaves == 1
  expect inventory.versions == model.commits.sum(commit => commit.size)
  for key in keys {
    expect_output(edit session, "history {key}", model.history(key))
  }

  for seen in 0..=model.commits.size {
    expect_output(edit session, "scan at {model.stamp(seen - 1)}", scan(model.state(seen), "", "z"))
  }

  expect_output(edit session, "changes", model.changes("", "z", 0, model.commits.size, ""))
  for _ in 0..10 {
    (line, output) = draw_changes(model, edit rng, "a", "z")
    expect_output(edit session, line, output)
  }
}

test "a database loaded from an export reads like the original throughout the period" (seed: u16) {
  var rng = random.new(seed)
  var model = draw_model(edit rng)
  keys = draw_keys(edit rng)
  store.create("db", draw_policy(edit rng))
  var session = Session(store.open_to_write("db"), true)
  for _ in 0..500 {
    (line, output) = draw_statement(edit model, edit rng, keys)
    execute(edit session, line, clock(output))
  }

  _ = flush(edit session)
  (first, last) = (keys[rng.below(2)], keys[rng.below(keys.size)])
  since = rng.below(model.commits.size)
  until = since + rng.below(model.commits.size - since)
  period = Region { after: model.stamp(since) - 1us, through: model.stamp(until) }
  var exported = ""
  region = regions.of_keys(first, last).intersection(period)
  answers.export(store.open_to_read("db"), region, true, text => exported.add(text))

  store.create("new", draw_policy(edit rng))
  var loaded = Session(store.open_to_write("new"), true)
  for line in exported.lines() { execute(edit loaded, line, much_later) }
  _ = flush(edit loaded)
  for n in since..=until {
    expect_output(edit loaded, "scan at {model.stamp(n)}", scan(model.state(n + 1), first, last))
  }

  listed = model.changes(first, last, since, until, "opening")
  expect_output(edit loaded, "changes since {model.stamp(since)} opening", listed)
}
