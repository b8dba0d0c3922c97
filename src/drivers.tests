// Drives the engine beside the model, and compares what they print.
import random
import time
import ./changes { Request }
import ./draws { draw_statement }
import ./model { Model }
import ./samples { second }
import ./script
import ./session { Session }
import ./sessions { execute, flush }

// This is long after any date that's yet to be committed.
pub const much_later = second(1_000_000)

// The time at which to run a statement that should print this.
pub fn clock(output: [Text]) -> Moment {
  stamp = output.first()?.cut_text(" committed at ").1 else return much_later
  time.parse(stamp) else panic("not a stamp")
}

// The model has no pages. So this checks each query's counts against its trace, and drops both.
// It drops a seal's count too.
pub fn without_pages(output: Str) -> Text {
  var kept = List<Str>(), traced = List<Str>()
  for line in output.lines() {
    if line.strip_prefix("# visited ") is some(page) {
      expect not traced.has(page)
      traced.push(page)
      continue
    }

    if line.words().list() is [_, "leaf" | "leaves", "sealed"] {
      kept.push("some leaves sealed")
      continue
    }

    if line.ends_with(" at end") {
      kept.push(line)
      continue
    }

    (start, rest) = line.cut(';')
    kept.push(start)
    counts = rest else continue
    current = traced.count(page => page.starts_with("current"))
    sealed = traced.count(page => page.starts_with("sealed"))
    pages = traced.size.with_noun("page", "pages").replace(",", "")
    expect counts == " {pages} visited: {current} current, {sealed} sealed"
    traced.clear()
  }

  kept.join("\n")
}

// Runs a statement on the engine, which has to print what the model did.
pub fn expect_output(edit session: Session, line: Str, output: [Text]) {
  execute(edit session, line, clock(output))
  printed = flush(edit session)
  expect without_pages(printed) == output.join("\n")

  // With room for only a few rows at a time, a listing has the same rows and counts.
  if script.parse(line) is some(:changes(request)) {
    session.execute(:changes(Request { ..request, window_bytes: 1000 }), much_later)
    cramped = flush(edit session)
    expect without_pages(cramped) == output.join("\n")
    expect cramped.lines().last() == printed.lines().last()
  }
}

// Writes one value to all the keys in a transaction, and then commits or aborts it.
pub fn write_all(
  edit model: Model,
  edit session: Session,
  keys: [Text],
  value: Str,
  commits: Bool,
) {
  expect_output(edit session, "begin all", model.begin("all"))
  for key in keys {
    line = if value == "" { "delete all {key}" } else { "put all {key} {value}" }
    expect_output(edit session, line, model.write("all", key, value))
  }

  if commits {
    line = "commit all at {model.stamp(model.commits.size)}"
    expect_output(edit session, line, model.commit("all"))
  } else {
    expect_output(edit session, "abort all", model.abort("all"))
  }
}

// Runs one made-up statement on both the model and the engine.
pub fn expect_drawn(edit model: Model, edit session: Session, edit rng: random.Rng, keys: [Text]) {
  (line, output) = draw_statement(edit model, edit rng, keys)
  expect_output(edit session, line, output)
}

// Runs one query. If it's inside a transaction, a new one stands in for that.
pub fn ask(edit session: Session, query: Str) -> Text {
  (start, name) = query.cut_text(" in ")
  lines: List<Text> = if name is none { [query] } else { ["begin q", "{start} in q", "abort q"] }
  for line in lines { execute(edit session, line, much_later) }

  flush(edit session)
}

// The pages that a query visits, as its trace names them.
pub fn visited(edit session: Session, query: Str) -> List<Text> {
  execute(edit session, query, much_later)
  flush(edit session).lines().filter(line => line.starts_with("# visited")).map(Text)
}
