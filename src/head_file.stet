// The small file that says which pages make up the tree. Replacing it is what completes a save.
import bytes { Bytes }
import io
import ./checksums { Damaged }
import ./indexes { Generation, Place }
import ./pages { Policy }
import ./regions { before_time }
import ./space { Space }

pub data Head {
  policy: Policy,
  generation: Generation = 1,
  root: Place? = none,  // A new database has no pages.
  last_commit: Moment = before_time,
  history_size: Size = 0,
  space: Space = Space {},
}

Head is Bytes { is_saved = true }

pub fn exists(folder: io.Folder) -> Bool { folder.exists("head") }

pub fn read(folder: io.Folder) -> Head {
  claim if succeeds {
    any io.Folder.read(_, _, _) returned stored { decode(stored) returns head and head == result }
  }

  stored = folder.read("head")

  // Whoever saved it may not have made it durable yet, or may have been killed first. Until it is,
  // a power cut could undo what a reader has shown, or bring back blocks that a writer has reused.
  folder.sync()
  decode(stored)
}

pub fn is_still(folder: io.Folder, head: Head) -> Bool { decode(folder.read("head")) == head }

pub fn save(folder: io.Folder, head: Head) {
  claim before io.Folder.save(_, _, stored, _, _) { stored == encode(head) }
  claim if succeeds { io.Folder.save returned _ }

  folder.save("head", encode(head))
}

fn encode(head: Head) -> List<u8> {
  // The next run reads the head just as it was saved.
  claim decode(result) == head

  checksums.wrap([], bytes.encode(head))
}

fn decode(stored: [u8]) -> Head {
  body = checksums.unwrap([], stored) else fail Damaged { problem: "its head can't be read" }
  bytes.try_decode<Head>(body) else fail Damaged { problem: "its head has an unknown format" }
}

// Whether the sealed pages of every head that has been read or saved so far end by this position.
// A save that failed may have replaced the head all the same, so it's false after one of those.
pub spec fn sealed_pages_end_by(position: Int) -> Bool {
  (every read(_) returned head { head.history_size <= position })
    and (every save(_, head) returned _ { head.history_size <= position })
    and not save failed _
}
