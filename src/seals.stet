// Sealing the past of the current leaves on request, without waiting for them to fill.
part of tree

// Returns the lowest key of each leaf that's ready to be sealed. Sealing one changes no other leaf.
pub fn leaves_to_seal(store: Store) -> List<Text> {
  root = root_link(store) else return []
  ready_below(store, root)
}

fn ready_below(store: Store, link: CurrentLink) -> List<Text> {
  var keys = List<Text>()
  store.with_page(link.place, page => {
    if page.is_ready_to_seal(store.head.policy) { keys.push(link.region.low) }
    if page is :index(index) {
      for child in index.current { keys.append(ready_below(store, child)) }
    }
  })

  keys
}

// Splits the current leaf that covers `key` by time, and splits the indexes that this fills. The
// leaf has to be ready, and no commit may have drafts left to stamp.
pub fn seal_leaf(edit store: Store, key: Str) {
  claim store.head.last_commit == old store.head.last_commit
  claim before note_link(fits) { stays_fitting(fits) }

  root = root_link(store) else panic("there's a leaf to seal")
  set_top(edit store, seal_below(edit store, root, key))
}

// Returns the links to what the page has become.
fn seal_below(edit store: Store, link: CurrentLink, key: Str) -> Index {
  proved require is_below(link.region.low, link.region.high)
  claim if succeeds { replaces(result, link.region) }
  claim before note_link(fits) { stays_fitting(fits) }

  var page = take_linked(edit store, link)
  if edit page is :index(index) {
    at = index.position_of(key)
    parts = seal_below(edit store, index.current[at], key)
    index.replace_link(at, parts)
    return add_parts(edit store, page, link.region)
  }

  :by_time(boundary, past) =
    take page.split_on_request(store.head.policy) else panic("only a leaf that's ready is sealed")
  add_time_parts(edit store, past, page, link.region, boundary)
}
