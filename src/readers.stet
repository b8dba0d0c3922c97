// How readers tell the writer which tree they still need, with neither ever waiting for the other.
//
// A reader holds a shared lock on the byte of the current file whose offset is its generation. The
// writer only asks whether such locks exist. They end with their process, however that ends.
import io
import system
import ./head_file { Head }
import ./indexes { Generation }

// Reads the head, and protects its tree until `current` is closed.
pub fn join(folder: io.Folder, current: io.File) -> Head {
  // No tree is as old as generation 0, so this protects them all until ours is known.
  set_lock(current, 0, :shared)
  head = head_file.read(folder)
  set_lock(current, head.generation, :shared)
  set_lock(current, 0, :unlock)
  head
}

fn set_lock(current: io.File, generation: Generation, mode: system.Lock) {
  if Disk.lock(current.handle, generation, 1, mode) is :failed(reason) {
    fail current.error(reason)
  }
}

// Whether anyone is reading this generation or an older one.
pub fn any_through(current: io.File, generation: Generation) -> Bool {
  match Disk.is_locked(current.handle, 0, generation + 1) {
    :locked => true
    :unlocked => false
    :failed(reason) => fail current.error(reason)
  }
}
