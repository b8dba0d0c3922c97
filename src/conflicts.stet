// Which records have had a version committed since each open transaction began.
//
// The current pages can't say, since a time split drops a deleted record from them, and the sealed
// ones would take too long to ask. But a run is the only writer, so it sees each of those commits.
import ./leaves { TransactionId }

pub type Conflicts {
  snapshots: Map<TransactionId, Moment> = Map(),  // Of the transactions that are open.
  latest: Map<Text, Moment> = Map(),
  tidy_above: Int = 0,
}

pub fn Conflicts.new() -> Conflicts { Conflicts {} }

// `snapshot` has to be the stamp of the last commit.
pub fn Conflicts.open(edit self, id: TransactionId, snapshot: Moment) { @snapshots[id] = snapshot }

pub fn Conflicts.close(edit self, id: TransactionId) { _ = @snapshots.swap_remove(id) }

// This is only known for the snapshot of a transaction that's open.
pub fn Conflicts.has_version_after(self, key: Str, snapshot: Moment) -> Bool {
  @latest.get(key) is some(stamp) and stamp > snapshot
}

pub fn Conflicts.add_version(edit self, key: Str, stamp: Moment) {
  // Each open transaction learns of this version, and forgets no other.
  claim every _, snapshot in @snapshots {
    every other: Text {
      @has_version_after(other, snapshot)
        == if other == key {
          stamp > snapshot
        } else {
          (old self).has_version_after(other, snapshot)
        }
    }
  }

  claim @snapshots == old @snapshots

  if @snapshots.is_empty() { return }
  @latest[key] = stamp
  if @latest.size <= @tidy_above { return }

  // Drop what they've all seen, but seldom enough that it costs little for each version.
  oldest = @snapshots.values().min() else panic("a transaction is open")
  @latest.retain((_, latest) => latest > oldest)
  @tidy_above = 2 * @latest.size + @snapshots.size
}
