// Carrying out a merge of two neighbors.
//
// A page's region is a rectangle, so pages can only be joined if they begin at the same time. Each
// one that began earlier is first split by time at that boundary. No sealed page is read or
// changed.
part of tree

// Two neighbors, and all the current pages below them, are to become one leaf.
pub data Merge {
  path: List<Int>,   // The position of each link on the way from the root to the lower neighbor.
  height: Int,       // The levels of indexes in each neighbor, which the new leaf gets too.
  boundary: Moment,  // The new leaf begins after this.
}

pub fn merge_pages(edit store: Store, merge: Merge) {
  // So no later commit falls in the time that's sealed.
  require merge.boundary <= store.head.last_commit
  claim before note_link(fits) { stays_fitting(fits) }

  root = root_link(store) else panic("there are pages to merge")
  set_top(edit store, merge_below(edit store, root, merge, 0))
}

// Returns the links to what the page has become.
fn merge_below(edit store: Store, link: CurrentLink, merge: Merge, depth: Int) -> Index {
  proved require is_below(link.region.low, link.region.high)
  claim if succeeds { replaces(result, link.region) }
  claim before note_link(fits) { stays_fitting(fits) }

  var page = take_linked(edit store, link)
  :index(index) = edit page else panic("a merge's path leads through indexes")
  at = merge.path[depth]
  if depth == merge.path.size - 1 {
    parts = merge_pair(edit store, index.current[at], index.current[at + 1], merge)
    index.replace_pair(at, parts)
  } else {
    parts = merge_below(edit store, index.current[at], merge, depth + 1)
    index.replace_link(at, parts)
  }

  add_parts(edit store, page, link.region)
}

// Returns the links to what the two pages have become.
fn merge_pair(edit store: Store, lower: CurrentLink, upper: CurrentLink, merge: Merge) -> Index {
  claim if succeeds {
    result.spans(lower.region.low, upper.region.high) and every key: Text, time: Moment {
      result.links_at(key, time) == lower.region.share(key, time) + upper.region.share(key, time)
    }
  }

  claim before note_link(fits) { stays_fitting(fits) }

  claim if succeeds { past_is_sealed(merge.boundary) }

  // No record or draft is lost or changed, and nothing that was deleted or superseded comes back.
  claim before add_merged(_, merged, _, _) {
    loses_nothing(merged, merge.boundary) and invents_nothing(merged, merge.boundary)
  }

  (_, lower_later) = lower.region.cut_at_time(merge.boundary)
  (_, upper_later) = upper.region.cut_at_time(merge.boundary)
  region = lower_later.join(upper_later)
  var both = take_apart(edit store, lower, merge.boundary)
  both.append(take_apart(edit store, upper, merge.boundary))

  var parts = add_merged(edit store, take both.present, region, merge.height)
  parts.append(Index.of_sealed(take both.past))
  parts
}

// Adds a leaf to the store below `height` indexes, so that all the leaves stay at one depth.
fn add_merged(edit store: Store, take leaf: Leaf, region: Region, height: Int) -> Index {
  proved require is_below(region.low, region.high)
  claim if succeeds { replaces(result, region) }

  var parts = add_parts(edit store, :leaf(leaf), region)
  for _ in 0..height {
    invariant replaces(parts, region)

    parts = add_parts(edit store, :index(parts), region)
  }

  parts
}

// What's left of some pages that have been split by time: links to their past, and all the rest.
data Remains { past: List<SealedLink> = [], present: Leaf = Leaf([]) }

fn Remains.append(edit self, take upper: Remains) {
  @past.append(upper.past)

  // allow(slow-guard): it only compares the keys on either side of the join.
  @present.append(upper.present)
}

// Takes a page and all the current pages below it from the store, and seals their times through
// `boundary`.
fn take_apart(edit store: Store, link: CurrentLink, boundary: Moment) -> Remains {
  require link.region.after <= boundary
  claim link_current never called
  claim if succeeds { past_is_sealed(boundary) }
  claim if succeeds { loses_nothing(result.present, boundary) }
  claim if succeeds { invents_nothing(result.present, boundary) }
  claim if succeeds and taken_pages_fit() { Page.leaf(result.present).fits(link.region) }
  claim if succeeds {
    every key: Text, time: Moment {
      links_at([], result.past, key, time)
        == if time <= boundary { link.region.share(key, time) } else { 0 }
    }
  }

  claim before note_link(fits) { stays_fitting(fits) }

  var page = take_linked(edit store, link)
  if page is :index(index) {
    Remains { past: links, present } = take_children_apart(edit store, index, boundary)
    var childless = Page.index(Index.of_sealed(index.sealed + links))
    return Remains {
      past: seal_through(edit store, edit childless, link.region, boundary),
      present,
    }
  }

  past = seal_through(edit store, edit page, link.region, boundary)
  :leaf(present) = take page else panic("a leaf stays a leaf")
  Remains { past, present }
}

fn take_children_apart(edit store: Store, index: Index, boundary: Moment) -> Remains {
  claim link_current never called
  claim if succeeds { past_is_sealed(boundary) }
  claim if succeeds { loses_nothing(result.present, boundary) }
  claim if succeeds { invents_nothing(result.present, boundary) }
  claim every region: Region {
    if succeeds and taken_pages_fit() and index.spans(region.low, region.high) {
      Page.leaf(result.present).fits(region)
    }
  }

  claim if succeeds {
    every key: Text, time: Moment {
      links_at([], result.past, key, time)
        == if time <= boundary { links_at(index.current, [], key, time) } else { 0 }
    }
  }

  claim before note_link(fits) { stays_fitting(fits) }

  var all = Remains {}
  for at, child in index.current {
    invariant past_is_sealed(boundary)
    invariant loses_nothing(all.present, boundary)
    invariant invents_nothing(all.present, boundary)
    invariant every region: Region {
      if taken_pages_fit() and index.spans(region.low, region.high) {
        Page.leaf(all.present).fits(region)
      }
    }

    invariant every key: Text, time: Moment {
      links_at([], all.past, key, time)
        == if time <= boundary { links_at(index.current[..at], [], key, time) } else { 0 }
    }

    proof indexes.child_is_within(index, at)
    all.append(take_apart(edit store, child, boundary))
  }

  all
}

// Returns a link to the page's past, unless it begins at the boundary and so has none.
fn seal_through(
  edit store: Store,
  edit page: Page,
  region: Region,
  boundary: Moment,
) -> List<SealedLink> {
  if region.after == boundary { return [] }

  past = page.split_early(store.head.policy, boundary) else panic("a merge seals only what it may")
  link_sealed(edit store, past, region.cut_at_time(boundary).0).sealed
}

// Whether each leaf that has been taken, and began before the boundary, has been sealed whole.
spec fn past_is_sealed(boundary: Moment) -> Bool {
  every was: Leaf, region: Region {
    region.after == boundary
      or not (any take_linked(_, link) returned page {
        link.region == region and page == :leaf(was)
      })
      or any link_sealed(_, past, earlier) returned _ {
        past == :leaf(was.records) and earlier == region.cut_at_time(boundary).0
      }
  }
}

// Whether `kept` is what's left of a record in the link's leaf, once its times through `boundary`
// are sealed.
spec fn is_left_of(kept: Record, record: Record, link: CurrentLink, boundary: Moment) -> Bool {
  if link.region.after == boundary { return kept == record }
  not record.is_deleted() and kept.key == record.key and kept.versions == [record.newest()]
}

// Whether the leaf has each draft of the leaves that have been taken, and what's left of each
// record.
spec fn loses_nothing(merged: Leaf, boundary: Moment) -> Bool {
  every take_linked(_, link) returned page {
    if page is :leaf(was) {
      was.drafts.all(draft => merged.drafts.has(draft)) and every record in was.records {
        (record.is_deleted() and link.region.after < boundary)
          or merged.records.any(kept => is_left_of(kept, record, link, boundary))
      }
    }
  }
}

spec fn invents_nothing(merged: Leaf, boundary: Moment) -> Bool {
  every kept in merged.records {
    any take_linked(_, link) returned page {
      page is :leaf(was) and was.records.any(record => is_left_of(kept, record, link, boundary))
    }
  }
}
