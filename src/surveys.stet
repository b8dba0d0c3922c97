// Finding the pages that are worth merging, after a transaction has written to them.
import ./head_file { Head }
import ./indexes { Place }
import ./pages { Weights }
import ./store { Store }
import ./tree { Merge }

// Every commit may look, so it gives up on an index that has more leaves below it than this. Those
// merge with each other as they're written to.
const max_leaves = 24

// Merges the pages around a key that has just been written, for as long as that's worth doing.
// Don't call it while a commit has drafts left to stamp, since those would belong in the pages that
// it seals.
pub fn compact(edit store: Store, key: Str) {
  while find_merge(edit store, key) is some(merge) { tree.merge_pages(edit store, merge) }
}

// What some neighboring leaves hold.
data Survey {
  leaves: Int,
  weight: Int,
  lasting_weight: Int,    // Of what isn't superseded.
  common_start: Moment?,  // This is none unless they all begin at the same time.
  can_start_now: Bool,    // Each begins at the last commit, or may be sealed through it.
}

fn Survey.plus(self, other: Survey) -> Survey {
  Survey {
    leaves: @leaves + other.leaves,
    weight: @weight + other.weight,
    lasting_weight: @lasting_weight + other.lasting_weight,
    common_start: if @common_start == other.common_start { @common_start } else { none },
    can_start_now: @can_start_now and other.can_start_now,
  }
}

// When one leaf in place of these would begin, or none if they can't be merged.
fn Survey.boundary(self, head: Head) -> Moment? {
  room = head.policy.merged_weight()
  if @common_start is not none and @weight <= room { return @common_start }
  if @can_start_now and @lasting_weight <= room { head.last_commit } else { none }
}

// An index on the way to a key, and the position of the link that leads on.
data Ancestor { parent: Place, at: Int, has_neighbor: Bool }

// Tries the key's leaf with each of its neighbors, and then each index above it with theirs.
fn find_merge(edit store: Store, key: Str) -> Merge? {
  // The write has just changed all these pages, so they're in memory.
  var route = List<Ancestor>(), place = try store.head.root
  while store.in_memory(place) is some(:index(index)) {
    at = index.position_of(key)
    route.push(Ancestor { parent: place, at, has_neighbor: index.current.size > 1 })
    place = index.current[at].place
  }

  for depth, Ancestor { parent, at, has_neighbor } in reverse route {
    if not has_neighbor { continue }

    height = route.size - 1 - depth
    own = try survey_child(edit store, parent, at, height)
    for neighbor in [at - 1, at + 1] {
      other = survey_child(edit store, parent, neighbor, height) else continue
      boundary = own.plus(other).boundary(store.head) else continue
      path = route[..depth].map(ancestor => ancestor.at) + [min(at, neighbor)]
      return Merge { path, height, boundary }
    }
  }

  none
}

// Surveys the leaves that one of an index's links leads to, through `height` more indexes. Returns
// none if there's no such link, or its leaves can't be part of a merge.
fn survey_child(edit store: Store, parent: Place, at: Int, height: Int) -> Survey? {
  some(:index(index)) = store.in_memory(parent) else panic("the parent has been loaded")
  link = try index.current.get(at)
  (place, start) = (link.place, link.region.after)
  if height == 0 {
    survey_leaf(edit store, place, start)
  } else {
    survey_index(edit store, place, height)
  }
}

fn survey_index(edit store: Store, place: Place, height: Int) -> Survey? {
  store.load(place)
  some(:index(index)) = store.in_memory(place) else return none
  children = index.current.size
  if children > max_leaves { return none }

  var survey = try survey_child(edit store, place, 0, height - 1)
  for at in 1..children {
    survey = survey.plus(try survey_child(edit store, place, at, height - 1))
    if survey.leaves > max_leaves or survey.boundary(store.head) is none { return none }
  }

  survey
}

fn survey_leaf(edit store: Store, place: Place, start: Moment) -> Survey? {
  Weights { total: weight, superseded } = try store.weigh_leaf(place)
  survey = Survey {
    leaves: 1,
    weight,
    lasting_weight: weight - superseded,
    common_start: start,
    can_start_now: start == store.head.last_commit
      or store.head.policy.is_enough(superseded, weight),
  }

  if survey.boundary(store.head) is none { none } else { survey }
}
