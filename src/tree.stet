// Changes to the tree. They go down through current pages alone, and splits come back up.
import ./indexes { CurrentLink, Index, SealedLink }
import ./leaves { Leaf }
import ./pages { Page }
import ./regions { Region }
import ./store { Store }

// Calls `change` on the current leaf that covers `key`, and splits the pages that this fills.
pub fn change_leaf(edit store: Store, key: Str, change: fn(edit Leaf)) {
  root = if store.head.root is some(place) { store.take_page(place) } else { Page.leaf(Leaf([])) }
  var top = change_below(edit store, root, regions.everything(), key, change)
  while top.link_count() > 1 {
    top = add_parts(edit store, :index(top), regions.everything())
  }

  store.set_root(top.current[0].place)
}

// Returns the links to what the page has become.
fn change_below(
  edit store: Store,
  take page: Page,
  take region: Region,
  key: Str,
  change: fn(edit Leaf),
) -> Index {
  match edit page {
    :leaf(leaf) => change(edit leaf)
    :index(index) => {
      at = index.position_of(key)
      link = index.current[at]
      parts = change_below(edit store, store.take_page(link.place), link.region, key, change)
      index.replace_link(at, parts)
    }
  }

  add_parts(edit store, page, region)
}

// Adds a page to the store, split as often as it needs to be, and returns the links to its parts.
fn add_parts(edit store: Store, take page: Page, take region: Region) -> Index {
  match take page.split(store.head.policy) {
    :not_split => Index { current: [CurrentLink { region, place: store.add_page(page) }] }
    :by_time(boundary, past) => {
      (earlier, later) = region.cut_at_time(boundary)
      link = SealedLink { region: earlier, extent: store.seal(past) }
      var parts = add_parts(edit store, page, later)
      parts.sealed.push(link)
      parts
    }
    :by_key(boundary, upper_page) => {
      (lower, upper) = region.cut_at_key(boundary)
      var parts = add_parts(edit store, page, lower)
      upper_parts = add_parts(edit store, upper_page, upper)
      parts.current.append(upper_parts.current)
      parts.sealed.append(upper_parts.sealed)
      parts
    }
  }
}
