// Transactions, with snapshot isolation. Each reads the records as they stood when it began, with
// its own drafts on top. It can't write a record that another has written since then.
import ./conflicts { Conflicts }
import ./leaves { Leaf, TransactionId }
import ./queries { Walker }
import ./regions { Region, end_of_time }
import ./stamps { DayOrInstant }
import ./store { Store }
import ./surveys
import ./tree

pub unique type Transaction { id: TransactionId, snapshot: Moment, written: Set<Text> = Set() }

// No other open transaction may have this id.
pub fn begin(store: Store, edit conflicts: Conflicts, id: TransactionId) -> Transaction {
  conflicts.open(id, store.head.last_commit)
  Transaction { id, snapshot: store.head.last_commit }
}

// Puts a draft in the record's current page. A value of none deletes the record. Returns false, and
// writes nothing, if that conflicts with another transaction.
pub fn Transaction.write(
  edit self,
  edit store: Store,
  conflicts: Conflicts,
  key: Str,
  value: Str?,
) -> Bool {
  if conflicts.has_version_after(key, @snapshot) { return false }

  if tree.change_leaf(edit store, key, :write(@id, value)).effect is :refused { return false }
  _ = @written.add(key)
  true
}

// Gives all the drafts one stamp, and returns it. An undated commit that adds no version takes no
// stamp. The commit is durable after the store's next save.
pub fn Transaction.commit(
  take self,
  edit store: Store,
  edit conflicts: Conflicts,
  now: Moment,
  asked: DayOrInstant?,
) -> Moment? {
  // The dates that are left to commit change just if it's dated, or a leaf gains a version.
  claim if succeeds {
    (store.head.last_commit != old store.head.last_commit)
      == (asked is not none or Leaf.commit_draft returned true)
  }

  claim if succeeds {
    store.head.last_commit == (result else old store.head.last_commit)
  }

  // A merge may seal a leaf that has drafts, so it waits until these all have their stamp.
  claim before surveys.compact(_, _) { Transaction.stamp_drafts returned _ }
  claim never uses Leaf.split_off_past except [Transaction.stamp_drafts, surveys.compact]

  conflicts.close(@id)
  stamp = stamps.next_stamp(store.head.last_commit, now, asked)
  (has_version, sparse) = @stamp_drafts(edit store, edit conflicts, stamp)
  takes_stamp = has_version or asked is not none
  if takes_stamp { store.set_last_commit(stamp) }
  for key in sparse { surveys.compact(edit store, key) }
  if takes_stamp { stamp } else { none }
}

// Returns whether this added a version, and the keys whose leaves it left sparse.
fn Transaction.stamp_drafts(
  self,
  edit store: Store,
  edit conflicts: Conflicts,
  stamp: Moment,
) -> (Bool, List<Str>) {
  claim if succeeds { result.0 == (Leaf.commit_draft returned true) }

  // A leaf isn't split by time while it has some of these versions and awaits others, which would
  // belong in the sealed page too.
  claim before Leaf.split_off_past(leaf) { leaf.drafts.is_empty() }

  var has_version = false, sparse = List<Str>()
  for key in @written {
    outcome = tree.change_leaf(edit store, key, :commit(stamp))
    if outcome.effect is :stamped {
      has_version = true
      conflicts.add_version(key, stamp)
    }

    if outcome.is_sparse { sparse.push(key) }
  }

  (has_version, sparse)
}

pub fn Transaction.roll_back(take self, edit store: Store, edit conflicts: Conflicts) {
  conflicts.close(@id)
  var sparse = List<Str>()
  for key in @written {
    if tree.change_leaf(edit store, key, :roll_back).is_sparse { sparse.push(key) }
  }

  for key in sparse { surveys.compact(edit store, key) }
}

// Passes `found` each record among the region's keys as this transaction sees it, in order.
pub fn Transaction.scan<E>(
  self,
  store: Store,
  keys: Region,
  edit walker: Walker,
  found: fn(Str, Str) fails E,
) {
  // The last commit's instant may have been sealed, but until the next commit, the current pages
  // have the same records.
  time = if @snapshot == store.head.last_commit { end_of_time } else { @snapshot }
  drafts = queries.drafts(store, keys, @id, edit walker)
  var next = 0
  queries.scan(store, keys, time, edit walker, (key, value) => {
    while drafts.get(next) is some(draft) and draft.key <= key {
      if draft.value is some(drafted) { found(draft.key, drafted) }
      next += 1
    }

    if not @written.has(key) { found(key, value) }
  })

  for draft in drafts[next..] {
    if draft.value is some(drafted) { found(draft.key, drafted) }
  }
}
