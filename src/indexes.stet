// The contents of a current page above the leaves: links whose regions tile the page's own.
import bytes { Bytes }
import ./regions { Region, is_below }

// The position of a block in the file of current pages.
pub type Slot = u32

// Each save makes a new generation of the tree. The first is 1.
pub type Generation = Size

// A current page's first block, and the save that wrote it there.
pub data Place { slot: Slot, generation: Generation }

// Where a sealed page is in its file, counted in bytes.
pub data Extent { offset: Size, size: Size }

pub data CurrentLink { region: Region, place: Place }

// Several pages may have a copy of one sealed link, so its region can reach beyond theirs.
pub data SealedLink { region: Region, extent: Extent }

pub type Index {
  pub readonly current: List<CurrentLink> = [],
  pub readonly sealed: List<SealedLink> = [],
}
  // The current links are in the order of their keys, and each begins where the last one ends.
  claim every link in @current { is_below(link.region.low, link.region.high) }
  claim every i in 1..@current.size { @current[i - 1].region.high == @current[i].region.low }

pub Index is Bytes

pub spec fn links_at(current: [CurrentLink], sealed: [SealedLink], key: Str, time: Moment) -> Int {
  current.count(link => link.region.has(key, time))
    + sealed.count(link => link.region.has(key, time))
}

// Whether each key and time in the region has exactly one link.
pub spec fn tiles(current: [CurrentLink], sealed: [SealedLink], region: Region) -> Bool {
  every key: Text, time: Moment {
    if region.has(key, time) { links_at(current, sealed, key, time) == 1 }
  }
}

pub spec fn Index.links_at(self, key: Str, time: Moment) -> Int {
  links_at(@current, @sealed, key, time)
}

// Whether the current links cover just the keys from `low` up to `high`.
pub spec fn Index.spans(self, low: Str, high: Text?) -> Bool {
  @current.size > 0
    and @current[0].region.low == low
    and @current[@current.size - 1].region.high == high
}

proof fn links_ascend(current: [CurrentLink]) {
  require every link in current { is_below(link.region.low, link.region.high) }
  require every i in 1..current.size { current[i - 1].region.high == current[i].region.low }
  claim every j in 0..current.size {
    every i in 0..j { current[i].region.low < current[j].region.low }
  }
}

pub proof fn child_is_within(index: Index, at: Int) {
  require 0 <= at < index.current.size
  claim every region: Region, key: Text {
    if index.spans(region.low, region.high) and index.current[at].region.has_key(key) {
      region.has_key(key)
    }
  }

  links_ascend(index.current)
}

pub fn Index.of_current(take link: CurrentLink) -> Index {
  proved require is_below(link.region.low, link.region.high)

  Index { current: [link] }
}

pub fn Index.of_sealed(take sealed: List<SealedLink>) -> Index { Index { sealed } }

// Adds the links for the next keys, or for other times.
pub fn Index.append(edit self, take more: Index) {
  proved require if @current.last() is some(last) and more.current.first() is some(next) {
    last.region.high == next.region.low
  }

  claim @current == old @current + more.current and @sealed == old @sealed + more.sealed

  @current.append(more.current)
  @sealed.append(more.sealed)
}

// What the file format adds to a link's two keys, rounded up.
const current_link_overhead = 48
const sealed_link_overhead = 50

fn keys_weight(region: Region) -> Int { region.low.size + (region.high?.size else 0) }

fn CurrentLink.weight(self) -> Int { current_link_overhead + keys_weight(@region) }

fn SealedLink.weight(self) -> Int { sealed_link_overhead + keys_weight(@region) }

pub fn Index.link_count(self) -> Int { @current.size + @sealed.size }

// The position of the current link that leads to this key.
pub fn Index.position_of(self, key: Str) -> Int {
  claim if @current.size > 0
      and @current[0].region.low <= key
      and is_below(key, @current[@current.size - 1].region.high) {
    0 <= result < @current.size and @current[result].region.has_key(key)
  }

  @current.partition_point(link => link.region.low <= key) - 1
}

// Replaces a current link with the links to whatever its page has become.
pub fn Index.replace_link(edit self, at: Int, take parts: Index) {
  proved require 0 <= at < @current.size
  proved require parts.spans(@current[at].region.low, @current[at].region.high)
  claim @current == (old @current)[..at] + parts.current + (old @current)[at + 1..]
  claim every key: Text, time: Moment {
    @links_at(key, time) + (old @current)[at].region.share(key, time)
      == (old self).links_at(key, time) + parts.links_at(key, time)
  }

  @current.remove(at)
  for offset, link in take parts.current { @current.insert(at + offset, link) }
  @sealed.append(parts.sealed)
}

// Replaces a current link and the next with the links to whatever their pages have become.
pub fn Index.replace_pair(edit self, at: Int, take parts: Index) {
  proved require 0 <= at < @current.size - 1
  proved require parts.spans(@current[at].region.low, @current[at + 1].region.high)
  claim @current == (old @current)[..at] + parts.current + (old @current)[at + 2..]
  claim every key: Text, time: Moment {
    @links_at(key, time)
        + (old @current)[at].region.share(key, time)
        + (old @current)[at + 1].region.share(key, time)
      == (old self).links_at(key, time) + parts.links_at(key, time)
  }

  @current = @current[..at] + parts.current + @current[at + 2..]
  @sealed.append(parts.sealed)
}

// The latest time at which the past can be split off. A sealed page can't link to a current one,
// which will move, so this is where the oldest current child begins.
pub fn Index.time_boundary(self) -> Moment {
  claim every link in @current { result <= link.region.after }
  claim @current.any(link => link.region.after == result)

  @current.map(link => link.region.after).min() else panic("an index has a current link")
}

pub spec fn Index.exact_weight(self) -> Int {
  @current.sum(link => link.weight()) + @sealed.sum(link => link.weight())
}

pub fn Index.weight(self) -> Int {
  claim result == @exact_weight()

  @current.sum(link => link.weight()) + @sealed.sum(link => link.weight())
}

// A link is superseded if its page had ended before any current child began.
pub spec fn Index.exact_superseded_weight(self) -> Int {
  @sealed.sum(link => {
    if every child in @current { link.region.through <= child.region.after } {
      link.weight()
    } else {
      0
    }
  })
}

pub fn Index.superseded_weight(self) -> Int {
  claim result == @exact_superseded_weight()

  boundary = @time_boundary()
  @sealed.sum(link => if link.region.through <= boundary { link.weight() } else { 0 })
}

// Returns the links for the times through `boundary`, to be sealed. A link that spans the boundary
// ends up on both sides.
pub fn Index.split_off_past(edit self, boundary: Moment) -> List<SealedLink> {
  proved require every link in @current { boundary <= link.region.after }
  claim @current == old @current

  // Whatever time a link covers, it's still found on that time's side of the boundary.
  claim every link: SealedLink, time: Moment {
    if link.region.has_time(time) {
      (old @sealed).has(link) == if time <= boundary { result.has(link) } else { @sealed.has(link) }
    }
  }

  // Each key and time has as many links on its side as it had before.
  claim every key: Text, time: Moment {
    (old self).links_at(key, time)
      == if time <= boundary { links_at([], result, key, time) } else { @links_at(key, time) }
  }

  past = @sealed.filter(link => link.region.after < boundary)
  @sealed.retain(link => link.region.through > boundary)
  past
}

// The key that divides the current links in half, or none if there's only one.
pub fn Index.key_boundary(self) -> Text? {
  if @current.size < 2 { none } else { @current[@current.size / 2].region.low }
}

// Returns the links for the keys from `boundary` up, which has to be where a current link begins.
// A sealed link that spans the boundary ends up on both sides.
pub fn Index.split_off_keys(edit self, boundary: Str) -> Index {
  // Whatever key a sealed link covers, it's still found on that key's side of the boundary.
  claim every link: SealedLink, key: Text {
    if link.region.has_key(key) {
      (old @sealed).has(link)
        == if key < boundary { @sealed.has(link) } else { result.sealed.has(link) }
    }
  }

  claim @current + result.current == old @current

  // Each key and time has as many links on its side as it had before.
  claim if (old @current).any(link => link.region.low == boundary) {
    every key: Text, time: Moment {
      (old self).links_at(key, time)
        == if key < boundary { @links_at(key, time) } else { result.links_at(key, time) }
    }
  }

  proof links_ascend(@current)
  upper = Index {
    current: @current.split_off(@current.partition_point(link => link.region.low < boundary)),
    sealed: @sealed.filter(link => is_below(boundary, link.region.high)),
  }

  @sealed.retain(link => link.region.low < boundary)
  upper
}
