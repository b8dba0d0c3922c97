// Transactions, with snapshot isolation. Each reads the records as they stood when it began, with
// its own drafts on top. It can't write a record that another has written since then.
import ./leaves { Leaf, TransactionId }
import ./queries { Visits }
import ./regions { Region }
import ./stamps { Period }
import ./store { Store }
import ./tree

pub unique type Transaction { id: TransactionId, snapshot: Moment, written: Set<Text> = Set() }

// No other open transaction may have this id.
pub fn begin(store: Store, id: TransactionId) -> Transaction {
  Transaction { id, snapshot: store.head.last_commit }
}

// Puts a draft in the record's current page. A value of none deletes the record. Returns false, and
// writes nothing, if that conflicts with another transaction.
pub fn Transaction.write(edit self, edit store: Store, key: Str, value: Str?) -> Bool {
  if @has_missed_a_version(store, key) { return false }

  is_added = tree.change_leaf(edit store, key, :write(@id, value))
  if is_added { _ = @written.add(key) }
  is_added
}

fn Transaction.has_missed_a_version(self, store: Store, key: Str) -> Bool {
  if @snapshot == store.head.last_commit { return false }

  // The current page isn't enough, since a time split drops a deleted record from it.
  var visits = Visits(), has_missed = false
  queries.history(store, key, @snapshot, edit visits, _ => has_missed = true)
  has_missed
}

// Gives all the drafts one stamp, and returns it. The commit is durable after the store's next
// save.
pub fn Transaction.commit(take self, edit store: Store, now: Moment, asked: Period?) -> Moment {
  // A leaf isn't split by time while it has some of these versions and awaits others, which would
  // belong in the sealed page too.
  claim before Leaf.split_off_past(leaf) { leaf.drafts.is_empty() }

  stamp = stamps.next_stamp(store.head.last_commit, now, asked)
  for key in @written { _ = tree.change_leaf(edit store, key, :commit(stamp)) }
  store.set_last_commit(stamp)
  stamp
}

pub fn Transaction.roll_back(take self, edit store: Store) {
  for key in @written { _ = tree.change_leaf(edit store, key, :roll_back) }
}

// Passes `found` each record among the region's keys as this transaction sees it, in order.
pub fn Transaction.scan(
  self,
  store: Store,
  keys: Region,
  edit visits: Visits,
  found: fn(Str, Str),
) {
  drafts = queries.drafts(store, keys, @id, edit visits)
  var next = 0
  queries.scan(store, keys, @snapshot, edit visits, (key, value) => {
    while drafts.get(next) is some(draft) and draft.key <= key {
      if draft.value is some(drafted) { found(draft.key, drafted) }
      next += 1
    }

    if not @written.has(key) { found(key, value) }
  })

  for draft in drafts[next..] {
    if draft.value is some(drafted) { found(draft.key, drafted) }
  }
}
