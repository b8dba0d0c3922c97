// The contents of a current page at the bottom of the tree.
import bytes { Bytes }
import ./records {
  Record, Version, are_ordered, has_version, in_key_order, key_weight, value_weight,
}
import ./regions { key_between }

// A version that a transaction has written but not committed, and so has no stamp. A Record can't
// hold one, which is what keeps drafts out of sealed pages.
pub data Draft { key: Text, owner: TransactionId, value: Text? }

pub type TransactionId = distinct Int

// What a transaction does to one record. A value of none deletes it.
pub type Change = write(owner: TransactionId, value: Text?) | commit(stamp: Moment) | roll_back

// What came of a Change.
pub type Effect =
  | drafted    // A write was made.
  | refused    // A write met another transaction's draft, and changed nothing.
  | stamped    // A draft became a version.
  | discarded  // A draft was rolled back, or was committed but deleted nothing.

pub type Leaf {
  pub readonly records: List<Record>,
  pub readonly drafts: List<Box<Draft>>,  // Boxed, so that one comes or goes without moving much.
  pub readonly committed_weight: Int,     // What a sealed page would get.
  pub readonly superseded_weight: Int,
  drafted_weight: Int,
}
  // Both lists are in the order of their keys, and have each key at most once.
  claim in_key_order(@records)
  claim drafts_in_key_order(@drafts)

  // Every write asks for the weights, so they're kept up to date, and not added up each time.
  claim @committed_weight == @records.sum(record => record.exact_weight())
  claim @superseded_weight == @exact_superseded_weight()
  claim @drafted_weight == @drafts.sum(draft => draft.weight())

// Drafts aren't saved, so after a kill there's nothing to roll back.
pub data SavedLeaf { records: List<Record> = [] }

pub Leaf is Bytes

pub Leaf is StandIn {
  fn stand_in(self) -> SavedLeaf { SavedLeaf { records: @records } }

  fn from_stand_in(take saved: SavedLeaf) -> Leaf? {
    if are_ordered(saved.records) { Leaf.of(take saved.records, []) } else { none }
  }
}

spec fn drafts_in_key_order(drafts: [Box<Draft>]) -> Bool {
  every i in 1..drafts.size { drafts[i - 1].key < drafts[i].key }
}

pub fn Leaf.new(take records: List<Record>) -> Leaf {
  require are_ordered(records)

  Leaf.of(records, [])
}

fn Leaf.of(take records: List<Record>, take drafts: List<Box<Draft>>) -> Leaf {
  proved require in_key_order(records) and drafts_in_key_order(drafts)
  claim result.records == records and result.drafts == drafts

  Leaf {
    committed_weight: records.sum(record => record.weight()),
    superseded_weight: records.sum(record => record.superseded_weight()),
    drafted_weight: drafts.sum(draft => draft.weight()),
    records,
    drafts,
  }
}

// A draft weighs as much as it can once it's committed, so a commit never fills a page.
fn Draft.weight(self) -> Int { key_weight(@key) + value_weight(@value) }

// A box has a `value` of its own, so a claim about a boxed draft asks this.
spec fn Draft.writes(self, value: Text?) -> Bool { @value == value }

fn Leaf.find_draft(self, key: Str) -> Int? {
  claim every at, draft in @drafts { (result == at) == (draft.key == key) }

  at = @drafts.partition_point(draft => draft.key < key)
  if @drafts.get(at)?.key == key { at } else { none }
}

// Returns false, and changes nothing, if another transaction has a draft of that record.
pub fn Leaf.add_draft(edit self, take draft: Draft) -> Bool {
  claim @records == old @records
  claim result
    == every other in old @drafts { other.key != draft.key or other.owner == draft.owner }
  claim if result { @drafts.has(old draft) } else { @drafts == old @drafts }
  claim every other: Draft {
    if other.key != draft.key { @drafts.has(other) == (old @drafts).has(other) }
  }

  if @find_draft(draft.key) is some(at) {
    if @drafts[at].owner != draft.owner { return false }
    @drafted_weight += draft.weight() - @drafts[at].weight()
    @drafts[at] = Box.of(draft)
  } else {
    @drafted_weight += draft.weight()
    @drafts.insert(@drafts.partition_point(other => other.key < draft.key), Box.of(draft))
  }

  true
}

pub fn Leaf.remove_draft(edit self, key: Str) -> Draft {
  claim @records == old @records
  claim result.key == key and (old @drafts).has(result)
  claim every draft: Draft {
    @drafts.has(draft) == ((old @drafts).has(draft) and draft.key != key)
  }

  draft = @drafts.remove(@find_draft(key) else panic("a draft stays until its transaction ends"))
  @drafted_weight -= draft.weight()
  draft
}

// Turns a draft into a version, or returns false if it deletes a record that doesn't exist.
pub fn Leaf.commit_draft(edit self, key: Str, stamp: Moment) -> Bool {
  claim result == (@records != old @records)
  claim @exact_weight() <= (old self).exact_weight()
  claim @drafts.size == old @drafts.size - 1

  // No version is lost or changed, and the only one that's added is the draft's.
  claim every other: Text, version: Version {
    has_version(@records, other, version)
      == (has_version(old @records, other, version)
        or (other == key
          and version.stamp == stamp
          and (old @drafts).any(draft => draft.key == key and draft.writes(version.value))
          and (version.value is not none
            or (old @records).any(record => record.key == key and not record.is_deleted()))))
  }

  version = Version { stamp, value: @remove_draft(key).value }
  added = value_weight(version.value)
  at = @records.partition_point(record => record.key < key)
  if edit @records.get(at) is some(record) and record.key == key {
    if version.value is none and record.is_deleted() { return false }
    was_lasting = record.lasting_weight()
    record.add(version)
    @superseded_weight += added + was_lasting - record.lasting_weight()
    @committed_weight += added
  } else {
    if version.value is none { return false }
    @records.insert(at, Record(key, version))
    @committed_weight += key_weight(key) + added
  }

  true
}

pub fn Leaf.apply(edit self, key: Str, change: Change) -> Effect {
  match change {
    :write(owner, value) => if @add_draft(Draft { key, owner, value }) {
      :drafted
    } else {
      :refused
    }
    :commit(stamp) => if @commit_draft(key, stamp) { :stamped } else { :discarded }
    :roll_back => {
      _ = @remove_draft(key)
      :discarded
    }
  }
}

spec fn Leaf.has_key(self, key: Str) -> Bool {
  @records.any(record => record.key == key) or @drafts.any(draft => draft.key == key)
}

pub spec fn Leaf.exact_weight(self) -> Int {
  @records.sum(record => record.exact_weight()) + @drafts.sum(draft => draft.weight())
}

// A draft supersedes nothing, since it may never be committed.
pub spec fn Leaf.exact_superseded_weight(self) -> Int {
  @records.sum(record => record.exact_superseded_weight())
}

pub fn Leaf.weight(self) -> Int {
  claim result == @exact_weight()

  @committed_weight + @drafted_weight
}

// Whether what isn't superseded weighs more than `limit`.
pub fn Leaf.keeps_more_than(self, limit: Int) -> Bool { @weight() - @superseded_weight > limit }

// The time at which to split off the past: the page's last commit. Any later commit has a later
// stamp, so nothing can arrive that would belong in the sealed page.
pub fn Leaf.time_boundary(self) -> Moment? {
  claim if result is some(boundary) {
    @records.any(record => record.newest().stamp == boundary)
      and every record in @records { record.newest().stamp <= boundary }
  }

  @records.map(record => record.newest().stamp).max()
}

// Returns every committed version, to be sealed. The leaf keeps its drafts, and a copy of each
// version that spans the boundary.
pub fn Leaf.split_off_past(edit self) -> List<Record> {
  claim result == old @records and @drafts == old @drafts

  // No record that exists today is lost or changed.
  claim every record in result {
    record.is_deleted() or any kept in @records {
      kept.key == record.key and kept.versions == [record.newest()]
    }
  }

  // Nothing else is kept, so no deleted record or old value comes back.
  claim every kept in @records {
    not kept.is_deleted() and any record in result {
      kept.key == record.key and kept.versions == [record.newest()]
    }
  }

  Leaf { records, drafts, .. } = replace(edit self, Leaf([]))
  self = Leaf.of(records.filter_map(record => record.without_past()), drafts)
  records
}

// A key that divides the weight most evenly, or none if the page is about a single record.
//
// The unused keys between the two sides go to the lower one, unless a long record makes that much
// the heavier. Otherwise keys that arrive in descending order would fill it again and again.
pub fn Leaf.key_boundary(self) -> Text? {
  claim if @drafts.size > 1 { result is not none }

  // Neither side is empty.
  claim if result is some(boundary) {
    (@records.any(record => record.key < boundary) or @drafts.any(draft => draft.key < boundary))
      and (@records.any(record => record.key >= boundary)
        or @drafts.any(draft => draft.key >= boundary))
  }

  var items = List<(Str, Int)>()
  for record in @records { items.push((record.key, record.weight())) }
  for draft in @drafts { items.push((draft.key, draft.weight())) }

  // The items have the leaf's keys, so two drafts mean a second key.
  prove every draft in @drafts { items.any(item => item.0 == draft.key) }
  prove every item in items { @has_key(item.0) }
  items.sort()
  prove if @drafts.size > 1 { @drafts[0].key != @drafts[1].key }

  total = @weight()
  var candidates = List<Cut>(), below = 0
  for at, (key, weight) in items {
    invariant candidates.size > 0 or every i in 0..at { items[i].0 == items[0].0 }
    invariant every cut in candidates {
      cut.last < cut.next and @has_key(cut.last) and @has_key(cut.next)
    }

    if at > 0 and key != items[at - 1].0 {
      candidates.push(Cut { last: items[at - 1].0, next: key, excess: 2 * below - total })
    }

    below += weight
  }

  best = try candidates.min_by(cut => cut.excess.abs())

  // Records of like size seldom divide exactly, but 16 or more of them come within a sixteenth. So
  // only more than that is taken as the sign of a long record.
  key_between(best.last, best.next, is_near_last: best.excess > total / 16)
}

// A place between two of a leaf's keys, and how much more weight is below it than above.
data Cut { last: Str, next: Str, excess: Int }

// Returns the keys from `boundary` up, with all their versions and drafts.
pub fn Leaf.split_off_keys(edit self, boundary: Str) -> Leaf {
  claim every record: Record {
    @records.has(record) == ((old @records).has(record) and record.key < boundary)
      and result.records.has(record) == ((old @records).has(record) and record.key >= boundary)
  }

  claim every draft: Draft {
    @drafts.has(draft) == ((old @drafts).has(draft) and draft.key < boundary)
      and result.drafts.has(draft) == ((old @drafts).has(draft) and draft.key >= boundary)
  }

  upper = Leaf.of(
    @records.filter(record => record.key >= boundary),
    @drafts.filter(draft => draft.key >= boundary),
  )

  @records.retain(record => record.key < boundary)
  @drafts.retain(draft => draft.key < boundary)
  @committed_weight -= upper.committed_weight
  @superseded_weight -= upper.superseded_weight
  @drafted_weight -= upper.drafted_weight
  upper
}

// Adds the records and drafts of a leaf whose keys are all higher.
pub fn Leaf.append(edit self, take upper: Leaf) {
  require if @records.last() is some(last) and upper.records.first() is some(next) {
    last.key < next.key
  }

  require if @drafts.last() is some(last) and upper.drafts.first() is some(next) {
    last.key < next.key
  }

  claim @records == old @records + upper.records and @drafts == old @drafts + upper.drafts

  @committed_weight += upper.committed_weight
  @superseded_weight += upper.superseded_weight
  @drafted_weight += upper.drafted_weight
  @records.append(upper.records)
  @drafts.append(upper.drafts)
}
