// Helpers for the tests that drive a Session, with no main around it.
import system { FakeStdout }
import ./script
import ./session { Session }

with Stdout, Console = FakeStdout.new()

// Parses a line, and carries it out with the clock at `now`. The batch goes on, even if it's full.
pub fn execute(edit session: Session, line: Str, now: Moment) {
  if script.parse(line) is some(statement) { session.execute(statement, now) }
}

// Returns what has been printed since the last call.
pub fn take_printed() -> Text {
  replace(edit Stdout.out, []).into_text() else panic("the output isn't UTF-8")
}

// Ends the batch, and returns what has been printed since the last call.
pub fn flush(edit session: Session) -> Text {
  session.end_batch()
  take_printed()
}
