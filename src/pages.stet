// The two kinds of page, and the choice of how to split one.
import bytes { Bytes }
import ./indexes { Index, SealedLink, tiles }
import ./leaves { Leaf }
import ./records { Record }
import ./regions { Region, is_below }

// A page that covers the present.
pub type Page = leaf(Leaf) | index(Index)

// A page of the past. It has no place for a draft, or for a link to a current page.
pub type SealedPage = leaf(List<Record>) | index(List<SealedLink>)

pub Page is Bytes { is_saved = true }
pub SealedPage is Bytes { is_saved = true }

pub type PageSize = Int where 128 <= it <= 1 << 20

// At 100, a record that's often changed and never deleted could never shed its past.
pub type Percent = Int where 1 <= it <= 99

pub const default_page_size = 4096

// A lower share keeps the current pages fuller, and puts more copies in the sealed ones.
pub const default_superseded = 33

// The choices that are made when a database is created. A full page is split by time if at least
// `superseded` percent of it is superseded.
pub data Policy {
  page_size: PageSize = default_page_size,
  superseded: Percent = default_superseded,
}

pub type Split =
  | not_split
  | by_time(boundary: Moment, past: SealedPage)
  | by_key(boundary: Text, upper: Page)

// What the file format adds to a page's contents, rounded up.
const page_overhead = 40

// An index with fewer links isn't full however long its keys are. Otherwise each new root could
// be as full as the last, and the tree would grow without end.
const min_links_to_split = 8

// Whether a link with this region may lead to the page.
pub spec fn Page.fits(self, region: Region) -> Bool {
  match self {
    :leaf(leaf) => leaf.records.all(record => region.has_key(record.key))
      and leaf.drafts.all(draft => region.has_key(draft.key))
    :index(index) =>
      index.spans(region.low, region.high) and tiles(index.current, index.sealed, region)
  }
}

pub spec fn SealedPage.fits(self, region: Region) -> Bool {
  match self {
    :leaf(records) => records.all(record => region.has_key(record.key))
    :index(links) => tiles([], links, region)
  }
}

pub spec fn Page.exact_weight(self) -> Int {
  match self {
    :leaf(leaf) => leaf.exact_weight()
    :index(index) => index.exact_weight()
  }
}

pub spec fn Page.exact_superseded_weight(self) -> Int {
  match self {
    :leaf(leaf) => leaf.exact_superseded_weight()
    :index(index) => index.exact_superseded_weight()
  }
}

pub fn Page.weight(self) -> Int {
  claim result == @exact_weight()

  match self {
    :leaf(leaf) => leaf.weight()
    :index(index) => index.weight()
  }
}

fn Page.superseded_weight(self) -> Int {
  claim result == @exact_superseded_weight()

  match self {
    :leaf(leaf) => leaf.superseded_weight
    :index(index) => index.superseded_weight()
  }
}

pub data Weights { total: Int, superseded: Int }

pub fn Page.weights(self) -> Weights {
  Weights { total: @weight(), superseded: @superseded_weight() }
}

fn Page.is_full(self, policy: Policy) -> Bool {
  claim result
    == (@exact_weight() + page_overhead > policy.page_size
      and if self is :index(index) { index.current.size + index.sealed.size >= min_links_to_split })

  if self is :index(index) and index.link_count() < min_links_to_split { return false }
  @weight() + page_overhead > policy.page_size
}

pub spec fn Page.has_room(self, policy: Policy) -> Bool {
  @exact_weight() + page_overhead <= policy.page_size
}

// A commit stamps a leaf's drafts one at a time, and a time split in between would seal a page that
// lacks the later ones. So a leaf with several drafts is never left full.
pub spec fn Page.is_settled(self, policy: Policy) -> Bool {
  if self is :leaf(leaf) and leaf.drafts.size > 1 { @has_room(policy) } else { true }
}

// Roughly how many bytes the page takes beyond its first block. Only a page with few items is left
// that large, so the others aren't weighed.
pub fn Page.overflow(self, policy: Policy) -> Int {
  has_few_items = match self {
    :leaf(leaf) => leaf.records.size <= 1 and leaf.drafts.size <= 1
    :index(index) => index.link_count() < min_links_to_split
  }

  if has_few_items { max(@weight() + page_overhead - policy.page_size, 0) } else { 0 }
}

pub fn Policy.is_enough(self, superseded_weight: Int, weight: Int) -> Bool {
  100 * superseded_weight >= @superseded * weight
}

// A merge is looked for when no more than this is left of a leaf without its past.
pub fn Policy.sparse_weight(self) -> Int { @page_size / 8 }

// The most that a merged leaf may weigh. The room that's left keeps it from being split again soon.
pub fn Policy.merged_weight(self) -> Int { @page_size / 2 }

// Splits the page once if it's full, and returns the part that leaves it. A page that's full of a
// single record stays as it is until enough of that is superseded, and takes more blocks meanwhile.
pub fn Page.split(edit self, policy: Policy) -> Split {
  // A full page is split by time exactly when enough of it is superseded.
  claim (result is :by_time(_, _))
    == ((old self).is_full(policy)
      and 100 * (old self).exact_superseded_weight()
        >= policy.superseded * (old self).exact_weight())

  // A page that has room is left alone.
  claim if (old self).has_room(policy) { result is :not_split }
  claim if result is :not_split { self == old self and @is_settled(policy) }

  // A sealed leaf has the committed versions and nothing else, and the drafts all stay.
  claim if old self is :leaf(was) and result is :by_time(boundary, past) {
    past is :leaf(sealed)
      and sealed == was.records
      and sealed.all(record => record.newest().stamp <= boundary)
      and self is :leaf(now)
      and now.drafts == was.drafts
  }

  // It ends at a commit that has happened, so no later commit falls in its time.
  claim if result is :by_time(boundary, :leaf(sealed)) {
    sealed.any(record => record.newest().stamp == boundary)
  }

  // Each part fits its side of the boundary, so an index's links still tile.
  claim every region: Region {
    if (old self).fits(region) { result.fits(self, region) }
  }

  if not @is_full(policy) { return :not_split }
  if policy.is_enough(@superseded_weight(), @weight()) { @split_by_time() } else { @split_by_key() }
}

// Whether the part that left a page, and the part that was kept, each fit their side of its region.
pub spec fn Split.fits(self, kept: Page, region: Region) -> Bool {
  match self {
    :not_split => kept.fits(region)
    :by_time(boundary, past) => {
      (earlier, later) = region.cut_at_time(boundary)
      past.fits(earlier) and kept.fits(later)
    }
    :by_key(boundary, upper) => {
      region.low < boundary
        and is_below(boundary, region.high)
        and kept.fits(Region { ..region, high: boundary })
        and upper.fits(Region { ..region, low: boundary })
    }
  }
}

fn Page.split_by_time(edit self) -> Split {
  claim every region: Region {
    if (old self).fits(region) { result.fits(self, region) }
  }

  match edit self {
    :leaf(leaf) => {
      boundary = leaf.time_boundary() else panic("what's superseded was once committed")
      :by_time(boundary, :leaf(leaf.split_off_past()))
    }
    :index(index) => {
      boundary = index.time_boundary()
      :by_time(boundary, :index(index.split_off_past(boundary)))
    }
  }
}

fn Page.split_by_key(edit self) -> Split {
  claim every region: Region {
    if (old self).fits(region) { result.fits(self, region) }
  }

  match edit self {
    :leaf(leaf) => {
      boundary = leaf.key_boundary() else return :not_split
      :by_key(boundary, :leaf(leaf.split_off_keys(boundary)))
    }
    :index(index) => {
      boundary = index.key_boundary() else return :not_split
      :by_key(boundary, :index(index.split_off_keys(boundary)))
    }
  }
}

// Whether all that's committed in the page belongs to the times through `boundary`.
fn Page.ends_by(self, boundary: Moment) -> Bool {
  match self {
    :leaf(leaf) => leaf.records.all(record => record.newest().stamp <= boundary)
    :index(index) =>
      index.current.is_empty() and index.sealed.all(link => link.region.through <= boundary)
  }
}

// Splits off the past of a page that's being merged, which needn't be full. Returns none if too
// little of it is superseded. An index has to have lost its current children to the merge first.
pub fn Page.split_early(edit self, policy: Policy, boundary: Moment) -> SealedPage? {
  // The share is the same as for a full page, and an empty page always meets it.
  claim (result is not none)
    == ((old self).ends_by(boundary)
      and 100 * (old self).exact_superseded_weight()
        >= policy.superseded * (old self).exact_weight())

  // A sealed leaf has the committed versions and nothing else, and the drafts all stay.
  claim if old self is :leaf(was) and result is some(past) {
    past is :leaf(sealed)
      and sealed == was.records
      and sealed.all(record => record.newest().stamp <= boundary)
      and self is :leaf(now)
      and now.drafts == was.drafts
  }

  if not @ends_by(boundary) { return none }
  match edit self {
    :leaf(leaf) => {
      if not policy.is_enough(leaf.superseded_weight, leaf.weight()) { return none }
      :leaf(leaf.split_off_past())
    }
    :index(index) => :index(index.split_off_past(boundary))
  }
}

// Whether a `seal` takes this page. The share is the same as for a full page, but of just what
// would be sealed, so that a draft can't hold the past back.
pub fn Page.is_ready_to_seal(self, policy: Policy) -> Bool {
  claim result
    == (self is :leaf(leaf)
      and leaf.exact_superseded_weight() > 0
      and 100 * leaf.exact_superseded_weight()
        >= policy.superseded * leaf.records.sum(record => record.exact_weight()))

  :leaf(leaf) = self else return false
  superseded = leaf.superseded_weight
  superseded > 0 and policy.is_enough(superseded, leaf.committed_weight)
}

// Splits a leaf by time if it's ready to be sealed, however much room it has.
pub fn Page.split_on_request(edit self, policy: Policy) -> Split {
  // It's split exactly when it's ready, and is otherwise left alone.
  claim (result is :by_time(_, _)) == (old self).is_ready_to_seal(policy)
  claim result is :by_time(_, _) or (result is :not_split and self == old self)

  // The sealed leaf has the committed versions and nothing else, and ends at the last of them. The
  // drafts all stay.
  claim if old self is :leaf(was) and result is :by_time(boundary, past) {
    past is :leaf(sealed)
      and sealed == was.records
      and sealed.all(record => record.newest().stamp <= boundary)
      and sealed.any(record => record.newest().stamp == boundary)
      and self is :leaf(now)
      and now.drafts == was.drafts
  }

  // No later read finds a record gone, changed or brought back.
  claim if old self is :leaf(was) and self is :leaf(now) and result is :by_time(boundary, _) {
    every time: Moment {
      if time > boundary {
        is_read_in(was.records, now.records, time) and is_read_in(now.records, was.records, time)
      }
    }
  }

  claim every region: Region {
    if (old self).fits(region) { result.fits(self, region) }
  }

  if @is_ready_to_seal(policy) { @split_by_time() } else { :not_split }
}

// Whether each of the records that exists at that time has the same value then among the others.
spec fn is_read_in(records: [Record], others: [Record], time: Moment) -> Bool {
  every record in records {
    record.value_at(time) is none or any other in others {
      other.key == record.key and other.value_at(time) == record.value_at(time)
    }
  }
}
