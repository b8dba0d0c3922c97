// Reads every page of a database, checks that they fit together, and counts what they hold.
import ./answers { counted }
import ./checksums { Damaged }
import ./indexes { Index, Place, SealedLink, Slot }
import ./leaves { Leaf }
import ./queries { Address, Walker }
import ./records { Record }
import ./regions { Region, end_of_time }
import ./store { Store }

pub data PageCount { leaves: Int = 0, indexes: Int = 0, bytes: Int = 0 }

// What a database holds.
pub data Inventory {
  height: Int = 0,
  records: Int = 0,   // These exist today.
  versions: Int = 0,  // Each is counted once.
  copies: Int = 0,    // These span a time split, and repeat one of the versions.
  current: PageCount = PageCount {},
  sealed: PageCount = PageCount {},
}

type Audit {
  inventory: Inventory = Inventory {},
  slots: List<Slot> = [],
  seen: Set<Address> = Set(),
  walker: Walker = Walker(),  // One walker makes all the scans, so they share its cache.
}

// Fails with Damaged at the first thing that's wrong.
pub fn check(store: Store) -> Inventory {
  var audit = Audit {}
  if store.head.root is some(root) { audit.current_page(store, root, regions.everything(), 1) }

  store.check_current_size()
  space = store.head.space
  slots = audit.slots + space.free + space.retired.flat_map(retired => retired.slots)
  if slots.sorted() != List.filled_by(space.block_count, at => Slot(at)) {
    fail Damaged { problem: "a block has been lost, or has two uses" }
  }

  if audit.inventory.sealed.bytes != store.head.history_size {
    fail Damaged { problem: "a sealed page has been lost" }
  }

  audit.inventory
}

fn damaged(address: Address, problem: Str) -> Damaged {
  Damaged { problem: "{address.name()} {problem}" }
}

fn Audit.current_page(edit self, store: Store, place: Place, region: Region, depth: Int) {
  address = Address.current(place)
  if not @seen.add(address) { fail damaged(address, "has two links") }
  if region.through != end_of_time { fail damaged(address, "doesn't reach the present") }

  saved = store.read_page(place)
  @slots.extend(saved.slots)
  @inventory.current.bytes += saved.slots.size * store.head.policy.page_size
  @inventory.height = max(@inventory.height, depth)
  match saved.page {
    :leaf(leaf) => {
      @inventory.current.leaves += 1
      @inventory.records += leaf.records.count(record => not record.is_deleted())
      @check_records(store, address, leaf.records, region)
    }
    :index(index) => {
      @inventory.current.indexes += 1
      check_links(address, index, region)
      for link in index.current { @current_page(store, link.place, link.region, depth + 1) }
      for link in index.sealed { @sealed_page(store, link) }
    }
  }
}

fn Audit.sealed_page(edit self, store: Store, link: SealedLink) {
  address = Address.sealed(link.extent)
  if not @seen.add(address) { return }
  if link.region.through > store.head.last_commit { fail damaged(address, "reaches the future") }

  @inventory.sealed.bytes += link.extent.size
  (superseded, weight) = match take store.sealed_page(link.extent) {
    :leaf(records) => {
      @inventory.sealed.leaves += 1
      @check_records(store, address, records, link.region)
      leaf = Leaf(records)
      (leaf.superseded_weight, leaf.weight())
    }
    :index(links) => {
      @inventory.sealed.indexes += 1
      check_links(address, Index.of_sealed(links), link.region)
      for child in links { @sealed_page(store, child) }
      ended = links.filter(child => child.region.through <= link.region.through)
      (Index.of_sealed(ended).weight(), Index.of_sealed(links).weight())
    }
  }

  if not store.head.policy.is_enough(superseded, weight) {
    fail damaged(address, "was sealed before enough of it was superseded")
  }
}

fn Audit.check_records(
  edit self,
  store: Store,
  address: Address,
  records: [Record],
  region: Region,
) {
  var copies = List<(Text, Text?)>()
  for record in records {
    if not region.has_key(record.key) { fail damaged(address, "has a key out of place") }

    if record.newest().stamp > min(region.through, store.head.last_commit) {
      fail damaged(address, "has a version that's too late")
    }

    for version in record.versions {
      if version.stamp <= region.after {
        copies.push((record.key, version.value))
      } else {
        @inventory.versions += 1
      }
    }
  }

  var in_force = List<(Text, Text?)>()
  queries.scan(
    store,
    region,
    region.after,
    edit @walker,
    (key, value) => in_force.push((key, value)),
  )
  if copies != in_force {
    fail damaged(address, "doesn't begin as the pages before it end")
  }

  @inventory.copies += copies.size
}

fn check_links(address: Address, index: Index, region: Region) {
  parts = index.current.map(link => link.region) + index.sealed.map(link => link.region)
  if not index.current.map(link => link.region.low).is_sorted() or not tiles(parts, region) {
    fail damaged(address, "has links that overlap or leave a gap")
  }
}

// Whether each key and time in `whole` is in exactly one of the parts.
fn tiles(parts: [Region], whole: Region) -> Bool {
  // Which parts have a key only changes at their edges, so those are the keys to try.
  var edges = Set.of([whole.low])
  for part in parts {
    _ = edges.add(part.low)
    if part.high is some(high) { _ = edges.add(high) }
  }

  edges.all(key => not whole.has_key(key) or fills_time(parts, key, whole))
}

fn fills_time(parts: [Region], key: Str, whole: Region) -> Bool {
  var spans = List<(Moment, Moment)>()
  for part in parts {
    if part.has_key(key) {
      spans.push((max(part.after, whole.after), min(part.through, whole.through)))
    }
  }

  var reached = whole.after
  for (after, through) in spans.sorted() {
    if after != reached or through <= after { return false }
    reached = through
  }

  reached == whole.through
}

pub fn Inventory.report(self) -> Text {
  """
    records: {@records}
    versions: {@versions}
    copies of versions: {@copies}
    levels: {@height}
    current pages: {@current.report()}
    sealed pages: {@sealed.report()}

    """
}

fn PageCount.report(self) -> Text {
  "{counted(@leaves, "leaf", "leaves")} and {counted(@indexes, "index", "indexes")}, in {@bytes} bytes"
}
