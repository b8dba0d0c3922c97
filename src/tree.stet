// Changes to the tree. They go down through current pages alone, and splits come back up.
part merges, seals

import ./indexes { CurrentLink, Index, SealedLink, links_at }
import ./leaves { Change, Effect, Leaf }
import ./pages { Page, SealedPage, Split }
import ./records { Record }
import ./regions { Region, is_below }
import ./store { Store }

// Whether each key and time in the region has exactly one of these links, and no other has any.
spec fn replaces(parts: Index, region: Region) -> Bool {
  parts.spans(region.low, region.high)
    and every key: Text, time: Moment { parts.links_at(key, time) == region.share(key, time) }
}

pub data Outcome {
  effect: Effect,
  // A draft has ended, and left so little in its leaf that a merge may be worth it.
  is_sparse: Bool,
}

// Changes the current leaf that covers `key`, and splits the pages that this fills.
pub fn change_leaf(edit store: Store, key: Str, change: Change) -> Outcome {
  claim if succeeds and change is :commit(_) {
    (result.effect is :stamped) == (Leaf.commit_draft returned true)
  }

  claim before add_linked(_, added, its_region) { stays_fitting(added, its_region) }

  claim before Leaf.split_off_past(leaf) {
    if change is :commit(_) { leaf.drafts.is_empty() }
  }

  root = if root_link(store) is some(link) {
    take_linked(edit store, link)
  } else {
    Page.leaf(Leaf([]))
  }

  (top, outcome) = change_below(edit store, root, regions.everything(), key, change)
  set_top(edit store, top)
  outcome
}

// Returns none if the database has no pages yet.
fn root_link(store: Store) -> CurrentLink? {
  CurrentLink { region: regions.everything(), place: try store.head.root }
}

// Makes a root of whatever the old one has become, with new levels above it if it was split.
fn set_top(edit store: Store, take top: Index) {
  while top.link_count() > 1 {
    top = add_parts(edit store, :index(top), regions.everything())
  }

  store.set_root(top.current[0].place)
}

// Returns the links to what the page has become, and what happened in the leaf.
fn change_below(
  edit store: Store,
  take page: Page,
  take region: Region,
  key: Str,
  change: Change,
) -> (Index, Outcome) {
  proved require page.is_settled(store.head.policy)
  proved require is_below(region.low, region.high)
  claim if succeeds { replaces(result.0, region) }
  claim if succeeds and change is :commit(_) {
    (result.1.effect is :stamped) == (Leaf.commit_draft returned true)
  }

  claim before Leaf.split_off_past(leaf) {
    if change is :commit(_) { leaf.drafts.is_empty() }
  }

  claim before add_linked(_, added, its_region) {
    if page.fits(region) and region.has_key(key) { stays_fitting(added, its_region) }
  }

  outcome = match edit page {
    :leaf(leaf) => {
      effect = leaf.apply(key, change)
      is_sparse = effect is :stamped | :discarded
        and not leaf.keeps_more_than(store.head.policy.sparse_weight())
      Outcome { effect, is_sparse }
    }
    :index(index) => {
      at = index.position_of(key)
      link = index.current[at]
      child = take_linked(edit store, link)
      (parts, below) = change_below(edit store, child, link.region, key, change)
      index.replace_link(at, parts)
      below
    }
  }

  (add_parts(edit store, page, region), outcome)
}

// Adds a page to the store, split as often as it needs to be, and returns the links to its parts.
fn add_parts(edit store: Store, take page: Page, take region: Region) -> Index {
  proved require is_below(region.low, region.high)
  claim if succeeds { replaces(result, region) }
  claim before Leaf.split_off_past(part) {
    page is :leaf(leaf)
      and not page.has_room(old store.head.policy)
      and part.drafts.size <= leaf.drafts.size
  }

  claim before add_linked(_, added, its_region) {
    if page.fits(region) { added.fits(its_region) }
  }

  match take page.split(store.head.policy) {
    :not_split => add_linked(edit store, :current(page), region)
    :by_time(boundary, past) => add_time_parts(edit store, past, page, region, boundary)
    :by_key(boundary, upper_page) => {
      if boundary <= region.low or not is_below(boundary, region.high) {
        panic("a page's keys are in its region")
      }

      (lower, upper) = region.cut_at_key(boundary)
      var parts = add_parts(edit store, page, lower)
      parts.append(add_parts(edit store, upper_page, upper))
      parts
    }
  }
}

// Adds both parts of a page that has been split by time, and returns the links to them.
fn add_time_parts(
  edit store: Store,
  take past: SealedPage,
  take present: Page,
  region: Region,
  boundary: Moment,
) -> Index {
  proved require is_below(region.low, region.high)
  claim if succeeds { replaces(result, region) }
  claim before Leaf.split_off_past(part) {
    present is :leaf(leaf)
      and not present.has_room(old store.head.policy)
      and part.drafts.size <= leaf.drafts.size
  }

  claim before add_linked(_, added, its_region) {
    if Split.by_time(boundary, past).fits(present, region) { added.fits(its_region) }
  }

  (earlier, later) = region.cut_at_time(boundary)
  sealed = add_linked(edit store, :sealed(past), earlier)
  var parts = add_parts(edit store, present, later)
  parts.append(sealed)
  parts
}

// Every page leaves or enters the store by one of these two, where a claim can see its region too.
fn take_linked(edit store: Store, link: CurrentLink) -> Page { store.take_page(link.place) }

fn add_linked(edit store: Store, take added: AddedPage, take region: Region) -> Index {
  proved require if added is :current(page) {
    page.is_settled(store.head.policy) and is_below(region.low, region.high)
  }

  match take added {
    :current(page) => Index.of_current(CurrentLink { region, place: store.add_page(page) })
    :sealed(page) => Index.of_sealed([SealedLink { region, extent: store.add_sealed_page(page) }])
  }
}

type AddedPage = current(Page) | sealed(SealedPage)

spec fn AddedPage.fits(self, region: Region) -> Bool {
  match self {
    :current(page) => page.fits(region)
    :sealed(page) => page.fits(region)
  }
}

spec fn taken_pages_fit() -> Bool {
  every take_linked(_, link) returned page { page.fits(link.region) }
}

// What every change to the tree claims: if the pages that it has taken fit their links, so does
// each one that it puts back or seals.
spec fn stays_fitting(added: AddedPage, region: Region) -> Bool {
  if taken_pages_fit() { added.fits(region) } else { true }
}
