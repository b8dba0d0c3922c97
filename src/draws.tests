// Makes up databases and statements for the generated tests.
import random
import ./model { Model, scan }
import ./pages { Policy }

// A microsecond apart is how one day's dated commits come, and leaves no slack at any boundary.
pub fn draw_model(edit rng: random.Rng) -> Model {
  Model { tick: if rng.below(2) == 0 { 1s } else { 1us } }
}

pub fn draw_policy(edit rng: random.Rng) -> Policy {
  Policy { page_size: 128 + rng.below(300), superseded: 1 + rng.below(99) }
}

pub fn draw_keys(edit rng: random.Rng) -> List<Text> {
  List.filled_by(2 + rng.below(60), n => "k{n}".repeat(if n % 13 == 5 { 70 } else { 1 }))
}

// Makes up a `changes` of these keys. Returns it with the lines that it should print.
pub fn draw_changes(
  model: Model,
  edit rng: random.Rng,
  first: Str,
  last: Str,
) -> (Text, List<Text>) {
  since = rng.below(model.commits.size + 2)
  until = since + rng.below(1 + rng.below(model.commits.size + 1))
  flags = ["", "opening", "by-time", "opening by-time"][rng.below(4)]
  (
    "changes from {first} to {last} since {model.stamp(since)} until {model.stamp(until)} {flags}",
    model.changes(first, last, since, until, flags),
  )
}

// Makes up a statement and has the model carry it out. Returns it with the lines that it should
// print.
pub fn draw_statement(edit model: Model, edit rng: random.Rng, keys: [Text]) -> (Text, List<Text>) {
  // A seal changes nothing in the model. It's rare enough that pages still fill in between.
  if rng.below(80) == 0 { return ("seal", ["some leaves sealed"]) }

  name = "t{rng.below(1 + rng.below(3))}"
  if not model.open.has(name) { return ("begin {name}", model.begin(name)) }

  key = keys[rng.below(1 + rng.below(keys.size))]
  last = keys[rng.below(keys.size)]
  match rng.below(21) {
    0..=7 => {
      // Some values are larger than a page.
      value = "v{rng.below(1000)}".repeat(if rng.below(25) == 0 { 90 } else { 1 })
      ("put {name} {key} {value}", model.write(name, key, value))
    }
    8..=9 => ("delete {name} {key}", model.write(name, key, ""))
    10..=12 => ("commit {name} at {model.stamp(model.commits.size)}", model.commit(name))
    13..=14 => ("commit {name}", model.commit(name, is_dated: false))
    15 => ("abort {name}", model.abort(name))
    16 => ("scan from {key} to {last} in {name}", model.scan_inside(name, key, last))
    17 => ("history {key}", model.history(key))
    18 => ("scan to {last}", scan(model.state(model.commits.size), "", last))
    19 => draw_changes(model, edit rng, key, last)
    else => {
      seen = rng.below(model.commits.size + 1)
      ("scan from {key} at {model.stamp(seen - 1)}", scan(model.state(seen), key, "z"))
    }
  }
}
