// Reading the tree, by walks over the pages that overlap a region. A scan or a history is one walk,
// and a read in a transaction makes another for its drafts. A listing makes one for each window of
// its rows, and `changes` one more to count the records at the start.
//
// On the way down, the region is narrowed to each link's. The regions that reach the leaves then
// tile the one that was asked for, even where two index pages link to the same sealed page. So each
// key and time is looked up in exactly one leaf, and copies of a version are never seen twice.
part histories, listings

import ./changes { Request, Row }
import ./indexes { CurrentLink, Extent, Place, SealedLink, links_at, tiles }
import ./leaves { Draft, TransactionId }
import ./records { Record, Version, has_version, in_key_order }
import ./regions { Region, before_time, end_of_time }
import ./key_ranges { KeyRangeCache }
import ./store { Store }
import ./windows { Window, regions_at, rows_at }

pub type Address = current(Place) | sealed(Extent)

pub fn Address.name(self) -> Text { @id().name() }

// A sealed page's offset, or a negative number for a current page's slot. It's a third the size of
// an Address, and a listing may have to remember millions.
pub type PageId = distinct Int

fn Address.id(self) -> PageId {
  match self {
    :current(place) => PageId(-1 - Int(place.slot))
    :sealed(extent) => PageId(extent.offset)
  }
}

fn PageId.is_sealed(self) -> Bool { Int(self) >= 0 }

pub fn PageId.name(self) -> Text {
  if @is_sealed() { "sealed page {Int(self)}" } else { "current page {-1 - Int(self)}" }
}

// A page, and the part of the query that it has to answer.
data Step { address: Address, part: Region }

// What's carried from page to page, through all the walks of one query or one `check`.
pub type Walker {
  pub readonly visited: Set<PageId> = Set(),  // In the order that they were first reached.
  key_ranges: KeyRangeCache = KeyRangeCache(),
}

pub fn Walker.new() -> Walker { Walker {} }

pub fn Walker.sealed_count(self) -> Int { @visited.count(page => page.is_sealed()) }

// Passes `found` each record among the region's keys as it stood at `time`, in the order of keys.
pub fn scan<E>(
  store: Store,
  keys: Region,
  time: Moment,
  edit walker: Walker,
  found: fn(Str, Str) fails E,
) {
  walk_from_root(store, keys.at(time), edit walker, (records, _, part) => {
    for record in within(records, part) {
      if record.value_at(time) is some(value) { found(record.key, value) }
    }
  })
}

// Returns one transaction's drafts among the region's keys, in the order of keys.
pub fn drafts(
  store: Store,
  keys: Region,
  owner: TransactionId,
  edit walker: Walker,
) -> List<Draft> {
  var found = List<Draft>()
  walk_from_root(store, keys.at(end_of_time), edit walker, (_, in_leaf, part) => {
    for draft in in_leaf[in_leaf.partition_point(other => other.key < part.low)..] {
      if not part.has_key(draft.key) { break }
      if draft.owner == owner { found.push(draft) }
    }
  })

  found
}

fn within(records: [Record], part: Region) -> [Record] {
  proved require in_key_order(records)
  claim in_key_order(result)
  claim every record: Record {
    result.has(record) == (records.has(record) and part.has_key(record.key))
  }

  rest = records[records.partition_point(record => record.key < part.low)..]
  rest[..rest.partition_point(record => part.has_key(record.key))]
}

// Passes `found` the contents of each leaf that the region overlaps, with that leaf's part of it.
fn walk_from_root<E>(
  store: Store,
  region: Region,
  edit walker: Walker,
  found: fn([Record], [Box<Draft>], Region) fails E,
) {
  var pending = first_steps(store, region)
  while pending.pop() is some(step) {
    pending.append(
      visit(store, step, edit walker, (records, in_leaf) => found(records, in_leaf, step.part))
    )
  }
}

fn first_steps(store: Store, region: Region) -> List<Step> {
  root = store.head.root else return []
  [Step { address: :current(root), part: region }]
}

spec fn steps_at(steps: [Step], key: Str, time: Moment) -> Int {
  steps.count(step => step.part.has(key, time))
}

// Whether each index that has been read tiles the part of the query that reached it.
spec fn indexes_tile() -> Bool {
  every steps_below(current, sealed, part) returned _ { tiles(current, sealed, part) }
}

// Reads one page. It passes a leaf's contents to `found`, or returns the steps below an index,
// with the first one last.
fn visit<E>(
  store: Store,
  step: Step,
  edit walker: Walker,
  found: fn([Record], [Box<Draft>]) fails E,
) -> List<Step> {
  claim if succeeds {
    every next in result {
      every key: Text {
        if next.part.has_key(key) { step.part.has_key(key) }
      }
    }
  }

  claim if succeeds {
    every key: Text, time: Moment {
      not indexes_tile()
        or steps_at(result, key, time)
          == if steps_below called { step.part.share(key, time) } else { 0 }
    }
  }

  _ = walker.visited.add(step.address.id())
  var below = List<Step>()
  match step.address {
    :current(place) => store.with_page(place, page => match page {
      :leaf(leaf) => found(leaf.records, leaf.drafts)
      :index(index) => below = steps_below(index.current, index.sealed, step.part)
    })
    :sealed(extent) if walker.key_ranges.misses(extent, step.part) => found([], [])
    :sealed(extent) => match store.sealed_page(extent) {
      :leaf(records) => {
        walker.key_ranges.note(extent, records, step.part)
        found(records, [])
      }
      :index(links) => below = steps_below([], links, step.part)
    }
  }

  below.reverse()
  below
}

// This order is by key for a query of one time, and by time for a query of one key.
fn steps_below(current: [CurrentLink], sealed: [SealedLink], part: Region) -> List<Step> {
  claim every key: Text, time: Moment {
    steps_at(result, key, time)
      == if part.has(key, time) { links_at(current, sealed, key, time) } else { 0 }
  }

  claim every step in result {
    every key: Text {
      if step.part.has_key(key) { part.has_key(key) }
    }
  }

  var steps = List<Step>()
  for link in current {
    if link.region.overlaps(part) {
      steps.push(Step { address: :current(link.place), part: link.region.intersection(part) })
    }
  }

  for link in sealed {
    if link.region.overlaps(part) {
      steps.push(Step { address: :sealed(link.extent), part: link.region.intersection(part) })
    }
  }

  steps.sort_by(step => (step.part.low[..], step.part.after))
  steps
}
