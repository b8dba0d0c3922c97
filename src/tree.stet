// Changes to the tree. They go down through current pages alone, and splits come back up.
part merges, seals

import ./indexes { CurrentLink, Index, SealedLink, links_at }
import ./leaves { Change, Effect, Leaf }
import ./pages { Page, SealedPage, Split }
import ./records { Record }
import ./regions { Region, is_below }
import ./store { Store }

// Whether each key and time in the region has exactly one of these links, and no other has any.
spec fn replaces(parts: Index, region: Region) -> Bool {
  parts.spans(region.low, region.high)
    and every key: Text, time: Moment { parts.links_at(key, time) == region.share(key, time) }
}

pub data Outcome {
  effect: Effect,
  // A draft has ended, and left so little in its leaf that a merge may be worth it.
  is_sparse: Bool,
}

// Changes the current leaf that covers `key`, and splits the pages that this fills.
pub fn change_leaf(edit store: Store, key: Str, change: Change) -> Outcome {
  claim if succeeds and change is :commit(_) {
    (result.effect is :stamped) == (Leaf.commit_draft returned true)
  }

  claim before note_link(fits) { stays_fitting(fits) }

  claim before Leaf.split_off_past(leaf) {
    if change is :commit(_) { leaf.drafts.is_empty() }
  }

  root = if root_link(store) is some(link) {
    take_linked(edit store, link)
  } else {
    Page.leaf(Leaf([]))
  }

  (top, outcome) = change_below(edit store, root, regions.everything(), key, change)
  set_top(edit store, top)
  outcome
}

// Returns none if the database has no pages yet.
fn root_link(store: Store) -> CurrentLink? {
  CurrentLink { region: regions.everything(), place: try store.head.root }
}

// Makes a root of whatever the old one has become, with new levels above it if it was split.
fn set_top(edit store: Store, take top: Index) {
  while top.link_count() > 1 {
    top = add_parts(edit store, :index(top), regions.everything())
  }

  store.set_root(top.current[0].place)
}

// Returns the links to what the page has become, and what happened in the leaf.
fn change_below(
  edit store: Store,
  take page: Page,
  take region: Region,
  key: Str,
  change: Change,
) -> (Index, Outcome) {
  proved require page.is_settled(store.head.policy)
  proved require is_below(region.low, region.high)
  claim if succeeds { replaces(result.0, region) }
  claim if succeeds and change is :commit(_) {
    (result.1.effect is :stamped) == (Leaf.commit_draft returned true)
  }

  claim before Leaf.split_off_past(leaf) {
    if change is :commit(_) { leaf.drafts.is_empty() }
  }

  claim before note_link(fits) {
    if page.fits(region) and region.has_key(key) { stays_fitting(fits) }
  }

  outcome = match edit page {
    :leaf(leaf) => {
      effect = leaf.apply(key, change)
      is_sparse = effect is :stamped | :discarded
        and not leaf.keeps_more_than(store.head.policy.sparse_weight())
      Outcome { effect, is_sparse }
    }
    :index(index) => {
      at = index.position_of(key)
      link = index.current[at]
      child = take_linked(edit store, link)
      (parts, below) = change_below(edit store, child, link.region, key, change)
      index.replace_link(at, parts)
      below
    }
  }

  (add_parts(edit store, page, region), outcome)
}

// Adds a page to the store, split as often as it needs to be, and returns the links to its parts.
fn add_parts(edit store: Store, take page: Page, take region: Region) -> Index {
  proved require is_below(region.low, region.high)
  claim if succeeds { replaces(result, region) }
  claim before Leaf.split_off_past(part) {
    page is :leaf(leaf)
      and not page.has_room(old store.head.policy)
      and part.drafts.size <= leaf.drafts.size
  }

  claim before note_link(fits) {
    if page.fits(region) { fits }
  }

  match take page.split(store.head.policy) {
    :not_split => link_current(edit store, page, region)
    :by_time(boundary, past) => add_time_parts(edit store, past, page, region, boundary)
    :by_key(boundary, upper_page) => {
      if boundary <= region.low or not is_below(boundary, region.high) {
        panic("a page's keys are in its region")
      }

      (lower, upper) = region.cut_at_key(boundary)
      var parts = add_parts(edit store, page, lower)
      parts.append(add_parts(edit store, upper_page, upper))
      parts
    }
  }
}

// Adds both parts of a page that has been split by time, and returns the links to them.
fn add_time_parts(
  edit store: Store,
  past: SealedPage,
  take present: Page,
  region: Region,
  boundary: Moment,
) -> Index {
  proved require is_below(region.low, region.high)
  claim if succeeds { replaces(result, region) }
  claim before Leaf.split_off_past(part) {
    present is :leaf(leaf)
      and not present.has_room(old store.head.policy)
      and part.drafts.size <= leaf.drafts.size
  }

  claim before note_link(fits) {
    if Split.by_time(boundary, past).fits(present, region) { fits }
  }

  (earlier, later) = region.cut_at_time(boundary)
  sealed = link_sealed(edit store, past, earlier)
  var parts = add_parts(edit store, present, later)
  parts.append(sealed)
  parts
}

// Every page leaves or enters the store by one of these three, where a claim can see its region
// too.
fn take_linked(edit store: Store, link: CurrentLink) -> Page { store.take_page(link.place) }

fn link_current(edit store: Store, take page: Page, take region: Region) -> Index {
  proved require page.is_settled(store.head.policy)
  proved require is_below(region.low, region.high)
  claim note_link called

  note_link(proof_only(page.fits(region)))
  Index.of_current(CurrentLink { region, place: store.add_page(page) })
}

fn link_sealed(edit store: Store, page: SealedPage, take region: Region) -> Index {
  claim note_link called

  note_link(proof_only(page.fits(region)))
  Index.of_sealed([SealedLink { region, extent: store.add_sealed_page(page) }])
}

// This does nothing, but lets one claim cover both kinds of link.
fn note_link(_fits: ProofOnly<Bool>) {}

spec fn taken_pages_fit() -> Bool {
  every take_linked(_, link) returned page { page.fits(link.region) }
}

// What every change to the tree claims: if the pages that it has taken fit their links, so does
// each one that it puts back or seals.
spec fn stays_fitting(new_page_fits: Bool) -> Bool { new_page_fits or not taken_pages_fit() }
