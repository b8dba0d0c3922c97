// Changes to the tree. They go down through current pages alone, and splits come back up.
import ./indexes { CurrentLink, Index, SealedLink }
import ./leaves { Change, Leaf }
import ./pages { Page }
import ./regions { Region, is_below }
import ./store { Store }

// Whether each key and time in the region has exactly one of these links, and no other has any.
spec fn replaces(parts: Index, region: Region) -> Bool {
  parts.spans(region.low, region.high)
    and every key: Text, time: Moment { parts.links_at(key, time) == region.share(key, time) }
}

// Changes the current leaf that covers `key`, and splits the pages that this fills. Returns false
// if a write conflicts with another transaction's draft.
pub fn change_leaf(edit store: Store, key: Str, change: Change) -> Bool {
  claim before Leaf.split_off_past(leaf) {
    if change is :commit(_) { leaf.drafts.is_empty() }
  }

  root = if store.head.root is some(place) { store.take_page(place) } else { Page.leaf(Leaf([])) }
  var is_applied = false
  var top = change_below(edit store, root, regions.everything(), key, change, edit is_applied)
  while top.link_count() > 1 {
    top = add_parts(edit store, :index(top), regions.everything())
  }

  store.set_root(top.current[0].place)
  is_applied
}

// Returns the links to what the page has become.
fn change_below(
  edit store: Store,
  take page: Page,
  take region: Region,
  key: Str,
  change: Change,
  edit is_applied: Bool,
) -> Index {
  proved require page.is_settled(store.head.policy)
  proved require is_below(region.low, region.high)
  claim if succeeds { replaces(result, region) }
  claim before Leaf.split_off_past(leaf) {
    if change is :commit(_) { leaf.drafts.is_empty() }
  }

  match edit page {
    :leaf(leaf) => is_applied = leaf.apply(key, change)
    :index(index) => {
      at = index.position_of(key)
      link = index.current[at]
      child = store.take_page(link.place)
      parts = change_below(edit store, child, link.region, key, change, edit is_applied)
      index.replace_link(at, parts)
    }
  }

  add_parts(edit store, page, region)
}

// Adds a page to the store, split as often as it needs to be, and returns the links to its parts.
fn add_parts(edit store: Store, take page: Page, take region: Region) -> Index {
  proved require is_below(region.low, region.high)
  claim if succeeds { replaces(result, region) }
  claim before Leaf.split_off_past(part) {
    page is :leaf(leaf)
      and not page.has_room(old store.head.policy)
      and part.drafts.size <= leaf.drafts.size
  }

  match take page.split(store.head.policy) {
    :not_split => Index.of_current(CurrentLink { region, place: store.add_page(page) })
    :by_time(boundary, past) => {
      (earlier, later) = region.cut_at_time(boundary)
      link = SealedLink { region: earlier, extent: store.seal(past) }
      var parts = add_parts(edit store, page, later)
      parts.append(Index.of_sealed([link]))
      parts
    }
    :by_key(boundary, upper_page) => {
      if boundary <= region.low or not is_below(boundary, region.high) {
        panic("a page's keys are in its region")
      }

      (lower, upper) = region.cut_at_key(boundary)
      var parts = add_parts(edit store, page, lower)
      parts.append(add_parts(edit store, upper_page, upper))
      parts
    }
  }
}
