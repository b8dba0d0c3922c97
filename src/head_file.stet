// The small file that says which pages make up the tree. Replacing it is what completes a save.
import bytes { Bytes }
import io
import ./checksums { Damaged }
import ./indexes { Generation, Place }
import ./pages { Policy }
import ./regions { before_time }
import ./space { Space }

pub data Head {
  policy: Policy,
  generation: Generation = 1,
  root: Place? = none,  // A new database has no pages.
  last_commit: Moment = before_time,
  history_size: Size = 0,
  space: Space = Space {},
}

Head is Bytes { is_saved = true }

pub fn exists(folder: Path) -> Bool { io.exists("{folder}/head") }

pub fn read(folder: Path) -> Head {
  stored = io.read("{folder}/head")

  // Whoever saved it may not have made it durable yet, or may have been killed first. Until it is,
  // a power cut could undo what a reader has shown, or bring back blocks that a writer has reused.
  io.sync(folder)
  body = checksums.unwrap([], stored) else fail Damaged { problem: "its head can't be read" }
  bytes.try_decode<Head>(body) else fail Damaged { problem: "its head has an unknown format" }
}

pub fn save(folder: Path, head: Head) {
  io.save("{folder}/head", checksums.wrap([], bytes.encode(head)))
}
