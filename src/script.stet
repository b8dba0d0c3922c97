// The language of scripts, which has one statement on each line.
import io
import ./changes { Request }
import ./mistakes { Mistake }
import ./regions { Region }
import ./stamps { DayOrInstant }

pub type Statement =
  | begin(name: Text)
  | write(name: Text, key: Text, value: Text?)
  | commit(name: Text, asked: DayOrInstant?)
  | abort(name: Text)
  | scan(keys: Region, view: View)
  | history(key: Text)
  | changes(Request)
  | seal

pub type View = committed(DayOrInstant?) | inside(name: Text)

table Verb | usage: Str {
  begin    | "begin NAME"
  put      | "put NAME KEY VALUE"
  delete   | "delete NAME KEY"
  commit   | "commit NAME [at TIME]"
  abort    | "abort NAME"
  get      | "get KEY [at TIME | in NAME]"
  scan     | "scan [from KEY] [to KEY] [at TIME | in NAME]"
  history  | "history KEY"
  changes  | "changes [from KEY] [to KEY] [since TIME] [until TIME] [opening] [by-time]"
  seal     | "seal"
}

// Only a script's last line can lack its newline, and then some of it may be missing too.
pub type Line { bytes: List<u8>, pub readonly has_newline: Bool }

const byte_order_mark = "\u{feff}"

// The Reader's own `read_line` doesn't say how a line ended. A CR is left in, as white space.
pub fn read_line(edit input: io.Reader) -> Line? {
  start = input.position()
  var bytes = try input.read_until('\n')
  has_newline = input.position() - start > bytes.size
  if start == 0 and bytes.starts_with(byte_order_mark) {
    bytes.remove_range(0, byte_order_mark.size)
  }

  Line { bytes, has_newline }
}

// A commit that has lost its date is still a commit, and can't be undone. So one with no newline is
// refused, however much of it is there.
pub fn Line.statement(self) -> Statement? {
  claim if succeeds and result is some(:commit(_, _)) { @has_newline }

  if not @has_newline and @bytes.words().first() == "commit".bytes {
    fail Mistake { message: "this commit has no newline after it, so it may have been cut off" }
  }

  parse(@bytes)
}

// Returns none for a blank line or a comment.
pub fn parse(line: [u8]) -> Statement? {
  text = line.utf8() else fail Mistake { message: "the line isn't UTF-8" }
  words = text.words().list()
  first = try words.first()
  if first.starts_with("#") { return none }

  verb = Verb.from_name(first) else fail Mistake { message: "there's no statement called {first}" }
  parse_operands(verb, words[1..], text) else fail Mistake { message: "expected {verb.usage}" }
}

fn parse_operands(verb: Verb, operands: [Str], line: Str) -> Statement? {
  match (verb, operands) {
    (:begin, [name]) => :begin(name)
    (:put, [name, key, _, ..]) => :write(name, key, after_words(line, ["put", name, key]))
    (:delete, [name, key]) => :write(name, key, none)
    (:commit, [name]) => :commit(name, none)
    (:commit, [name, "at", time]) => :commit(name, parse_time(time))
    (:abort, [name]) => :abort(name)
    (:get, [key, ..]) => :scan(regions.of_key(key), try parse_view(operands[1..]))
    (:scan, _) => parse_scan(operands)
    (:history, [key]) => :history(key)
    (:changes, _) => parse_changes(operands)
    (:seal, []) => :seal
    else => none
  }
}

// A value is the rest of its line, so it needs no quotes.
fn after_words(line: Str, words: [Str]) -> Str {
  var rest = line
  for word in words { rest = rest.trim_start()[word.size..] }
  rest.trim()
}

fn parse_scan(operands: [Str]) -> Statement? {
  (first, after_first) = parse_option("from", operands)
  (last, rest) = parse_option("to", after_first)
  :scan(regions.of_keys(first, last), try parse_view(rest))
}

fn parse_changes(operands: [Str]) -> Statement? {
  (first, after_first) = parse_option("from", operands)
  (last, after_last) = parse_option("to", after_first)
  (since, after_since) = parse_option("since", after_last)
  (until, after_until) = parse_option("until", after_since)
  (has_opening, after_opening) = parse_flag("opening", after_until)
  (is_by_time, rest) = parse_flag("by-time", after_opening)
  if not rest.is_empty() { return none }

  (start, end) = (since.map(parse_time), until.map(parse_time))
  :changes(Request(first, last, start, end, has_opening, is_by_time))
}

// Returns whether the words begin with `keyword`, and the words that remain.
fn parse_flag(keyword: Str, words: [Str]) -> (Bool, [Str]) {
  if words.first() == keyword { (true, words[1..]) } else { (false, words) }
}

// Returns the word after `keyword`, if the words begin with that, and the words that remain.
fn parse_option(keyword: Str, words: [Str]) -> (Str?, [Str]) {
  if words is [word, value, ..] and word == keyword { (value, words[2..]) } else { (none, words) }
}

fn parse_view(words: [Str]) -> View? {
  match words {
    [] => :committed(none)
    ["at", time] => :committed(parse_time(time))
    ["in", name] => :inside(name)
    else => none
  }
}

fn parse_time(word: Str) -> DayOrInstant {
  DayOrInstant.parse(word) else fail Mistake { message: "{word} isn't {stamps.time_forms}" }
}
