// When a session saves and prints. Its output is held back until the work that it reports is on
// disk, so many commits can share one save.
part of session

// These bound the memory that a batch of commits takes.
pub data BatchLimits { unsaved_bytes: Size = 64 << 20, held_output: Size = 1 << 20 }

// The points at which the tree is whole, and so can be saved.
type SavePoint =
  | within_seal    // After each leaf, since there may be more of them than memory should hold.
  | end_of_batch   // The output that's held is about to be let out.
  | end_of_script  // The same, for the last time.

// This is the whole rule for when to save.
fn Session.is_save_due(self, point: SavePoint) -> Bool {
  @are_pages_at_limit() or match point {
    :within_seal => false
    :end_of_batch => @reports_unsaved_work()
    :end_of_script => @reports_unsaved_work() or @may_leave_empty_pages()
  }
}

fn Session.are_pages_at_limit(self) -> Bool { @store.unsaved_size() >= @limits.unsaved_bytes }

// Whether the output tells of a commit or a `seal` that isn't on disk yet.
fn Session.reports_unsaved_work(self) -> Bool {
  @store.head.last_commit != @store.saved_head.last_commit
    or @history_at_seal > @store.saved_head.history_size
}

// Drafts are never saved, but an earlier save may have the pages that they split. A rollback merges
// those again, whether it has been made or is still to come.
fn Session.may_leave_empty_pages(self) -> Bool {
  @has_saved and (@store.unsaved_size() > 0 or not @named.is_empty())
}

fn Session.save_if_due(edit self, point: SavePoint) {
  if not @is_save_due(point) { return }
  @store.save()
  @has_saved = true
}

pub fn Session.is_batch_full(self) -> Bool {
  @are_pages_at_limit() or @output.size >= @limits.held_output
}

spec fn Session.is_between_batches(self) -> Bool {
  @output.is_empty() and @store.saved_head.last_commit == @store.head.last_commit
}

// Saves the commits and seals so far, and prints the output that was waiting for that.
pub fn Session.end_batch(edit self) {
  claim if succeeds and old @store.head.last_commit != old @store.saved_head.last_commit {
    Store.save returned _
  }

  claim if succeeds and old @history_at_seal > old @store.saved_head.history_size {
    Store.save returned _
  }

  claim if succeeds { @is_between_batches() }

  // These repeat `Store.save`'s claims, which keeps the proof of a whole script short.
  claim @sealed_end() >= (old self).sealed_end()
  claim if succeeds { sealed_pages_end_by(@sealed_end()) }
  claim before HistoryFile.save(history) {
    history.saved_size >= (old self).sealed_end() and sealed_pages_end_by(history.saved_size)
  }

  claim before head_file.save(_, head) {
    head.history_size >= (old self).sealed_end() and sealed_pages_end_by(head.history_size)
  }

  @save_if_due(:end_of_batch)
  io.write_stdout(replace(edit @output, ""))
}

// A short listing is held like any other output. A long one is printed as it goes, so the batch has
// to end first. Its length isn't known until it's walked, and the store can't be saved during a
// walk, so it's begun again after that. Ending the batch for every listing would cost a save each.
fn Session.list(edit self, request: Request) {
  if @short_listing(request) is some(listed) { return @output.add(listed) }
  @end_batch()
  @stream_listing(request)
}

type TooLong {}

// Gives up, and returns none, as soon as there's more output than a batch may hold.
fn Session.short_listing(self, request: Request) -> Text? {
  var listed = ""
  answers.listing(@store, request, @traces, text => {
    listed.add(text)
    if listed.size > @limits.held_output { fail TooLong {} }
  }) catch TooLong(_) {
    return none
  }

  listed
}

fn Session.stream_listing(self, request: Request) {
  proved require @is_between_batches()

  io.with_stdout(add => answers.listing(@store, request, @traces, text => add(text)))
}
