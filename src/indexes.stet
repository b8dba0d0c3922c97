// The contents of a current page above the leaves: links whose regions tile the page's own.
import ./regions { Region, is_below }

// The position of a block in the file of current pages.
pub type Slot = u32

// Each save makes a new generation of the tree. The first is 1.
pub type Generation = Size

// A current page's first block, and the save that wrote it there.
pub data Place { slot: Slot, generation: Generation }

// Where a sealed page is in its file, counted in bytes.
pub data Extent { offset: Size, size: Size }

pub data CurrentLink { region: Region, place: Place }

// Several pages may have a copy of one sealed link, so its region can reach beyond theirs.
pub data SealedLink { region: Region, extent: Extent }

// The current links are in the order of their keys.
pub data Index { current: List<CurrentLink> = [], sealed: List<SealedLink> = [] }

// What the file format adds to a link's two keys, rounded up.
const current_link_overhead = 48
const sealed_link_overhead = 50

fn keys_weight(region: Region) -> Int { region.low.size + (region.high?.size else 0) }

fn CurrentLink.weight(self) -> Int { current_link_overhead + keys_weight(@region) }

fn SealedLink.weight(self) -> Int { sealed_link_overhead + keys_weight(@region) }

pub fn Index.link_count(self) -> Int { @current.size + @sealed.size }

// The position of the current link that leads to this key.
pub fn Index.position_of(self, key: Str) -> Int {
  @current.partition_point(link => link.region.low <= key) - 1
}

// Replaces a current link with the links to whatever its page has become.
pub fn Index.replace_link(edit self, at: Int, take parts: Index) {
  @current.remove(at)
  for offset, link in take parts.current { @current.insert(at + offset, link) }
  @sealed.append(parts.sealed)
}

// The latest time at which the past can be split off. A sealed page can't link to a current one,
// which will move, so this is where the oldest current child begins.
pub fn Index.time_boundary(self) -> Moment {
  claim every link in @current { result <= link.region.after }

  @current.map(link => link.region.after).min() else panic("an index has a current link")
}

pub spec fn Index.exact_weight(self) -> Int {
  @current.sum(link => link.weight()) + @sealed.sum(link => link.weight())
}

pub fn Index.weight(self) -> Int {
  claim result == @exact_weight()

  @current.sum(link => link.weight()) + @sealed.sum(link => link.weight())
}

// A link is superseded if its page had ended before any current child began.
pub spec fn Index.exact_superseded_weight(self) -> Int {
  @sealed.sum(link => {
    if every child in @current { link.region.through <= child.region.after } {
      link.weight()
    } else {
      0
    }
  })
}

pub fn Index.superseded_weight(self) -> Int {
  claim result == @exact_superseded_weight()

  boundary = @time_boundary()
  @sealed.sum(link => if link.region.through <= boundary { link.weight() } else { 0 })
}

// Returns the links for the times through `boundary`, to be sealed. A link that spans the boundary
// ends up on both sides.
pub fn Index.split_off_past(edit self, boundary: Moment) -> List<SealedLink> {
  claim @current == old @current

  // Whatever time a link covers, it's still found on that time's side of the boundary.
  claim every link: SealedLink, time: Moment {
    if link.region.has_time(time) {
      (old @sealed).has(link) == if time <= boundary { result.has(link) } else { @sealed.has(link) }
    }
  }

  past = @sealed.filter(link => link.region.after < boundary)
  @sealed.retain(link => link.region.through > boundary)
  past
}

// The key that divides the current links in half, or none if there's only one.
pub fn Index.key_boundary(self) -> Text? {
  if @current.size < 2 { none } else { @current[@current.size / 2].region.low }
}

// Returns the links for the keys from `boundary` up, which has to be where a current link begins.
// A sealed link that spans the boundary ends up on both sides.
pub fn Index.split_off_keys(edit self, boundary: Str) -> Index {
  // Whatever key a sealed link covers, it's still found on that key's side of the boundary.
  claim every link: SealedLink, key: Text {
    if link.region.has_key(key) {
      (old @sealed).has(link)
        == if key < boundary { @sealed.has(link) } else { result.sealed.has(link) }
    }
  }

  claim @current + result.current == old @current

  upper = Index {
    current: @current.split_off(@current.partition_point(link => link.region.low < boundary)),
    sealed: @sealed.filter(link => is_below(boundary, link.region.high)),
  }

  @sealed.retain(link => link.region.low < boundary)
  upper
}
