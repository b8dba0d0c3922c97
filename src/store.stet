// The pages of one database, in its folder and in memory.
//
// Changes wait in memory until `save`, which writes them where the saved tree has nothing, syncs
// them, and only then replaces the head. So the files always hold a whole tree, and there's no
// recovery to run. After any failure, a Store has to be dropped without saving.
import bytes
import io
import ./checksums { Damaged }
import ./current_file { CurrentFile }
import ./head_file { Head, sealed_pages_end_by }
import ./history_file { HistoryFile }
import ./indexes { Extent, Generation, Place, Slot }
import ./pages { Page, Policy, SealedPage, Weights }
import ./readers
import ./records { are_ordered, in_key_order }

pub type Store {
  path: Path,
  folder: io.Folder,        // Every file is reached through this, so they're all of one database.
  pub readonly head: Head,  // Its generation is the last one saved. The rest is up to date.
  pub readonly saved_head: Head,
  current: CurrentFile,
  history: HistoryFile,
  changed: Map<Slot, Page> = Map(),
  overflow: Int = 0,  // What the changed pages take beyond a block each.
  kept: Map<Slot, SavedPage> = Map(),
  weighed: Map<Place, Weights?> = Map(),  // These leaves aren't in memory.
  turn: io.Lock?,                         // This keeps other writers out.
}
  // The head says just where the sealed pages end.
  claim @head.history_size == @history.size()
  claim @saved_head.history_size <= @history.saved_size
  claim every _, page in @changed { page.is_settled(@head.policy) }
  claim every _, saved in @kept { saved.page.is_settled(@head.policy) }

pub data SavedPage { page: Page, slots: List<Slot> }

pub table FolderProblem | message: Str {
  no_database           | "there's no database in that folder"
  taken                 | "there's already a database in that folder"
}

pub fn create(path: Path, policy: Policy) {
  // A new head has no sealed pages, so it mustn't replace one that has.
  claim before head_file.save(_, _) { head_file.exists returned false }

  io.make_folders(path)
  folder = io.Folder.open_to_edit(path)
  _turn = folder.lock()
  if head_file.exists(folder) { fail FolderProblem.taken }

  // Pages that have lost their head are still someone's data.
  current = folder.open_to_write("current")
  history = folder.open_to_write("history")
  if current.size() > 0 or history.size() > 0 { fail FolderProblem.taken }
  head_file.save(folder, Head { policy })
}

// Waits for any other writer to finish.
pub fn open_to_write(path: Path) -> Store {
  claim if succeeds { sealed_pages_end_by(result.sealed_end()) }

  folder = database_folder(() => io.Folder.open_to_edit(path))
  turn = folder.lock()

  head = head_file.read(folder)
  current = folder.open_to_write("current", create: false)
  history = folder.open_to_write("history", create: false)
  var store = Store.of(path, folder, head, current, history, turn)
  store.current.check_size(head.space.block_count)

  // A head that has lost its root may be older than the pages, which a save would then write over.
  if head.root is some(root) { _ = store.read_page(root) }
  store.reclaim()
  store
}

// Opens the tree as it was last saved. A writer can carry on meanwhile.
pub fn open_to_read(path: Path) -> Store {
  folder = database_folder(() => io.Folder.open_to_read(path))
  current = folder.open("current")
  head = readers.join(folder, current)
  Store.of(path, folder, head, current, folder.open("history"), none)
}

fn database_folder(open: fn() -> io.Folder fails io.Error) -> io.Folder {
  folder = open() catch io.Error { reason: :missing | :not_folder, .. } {
    fail FolderProblem.no_database
  }

  if not head_file.exists(folder) { fail FolderProblem.no_database }
  folder
}

fn Store.of(
  path: Path,
  take folder: io.Folder,
  head: Head,
  take current: io.File,
  take history: io.File,
  take turn: io.Lock?,
) -> Store {
  Store {
    path,
    folder,
    head,
    saved_head: head,
    current: CurrentFile { file: current, block_size: head.policy.page_size },
    history: HistoryFile(history, head.history_size),
    turn,
  }
}

// A block that was first written before a failed sync can stay lost, even if it's written again.
// Cutting it off is the only cure. So a save begins and ends with just the saved head's blocks.
fn Store.trim(self) { @current.cut_to(@saved_head.space.block_count) }

// Call this only while the head is the one that's saved.
fn Store.reclaim(edit self) {
  @head.space.reclaim(generation => readers.any_through(@current.file, generation))
}

pub spec fn Store.sealed_end(self) -> Int { @history.saved_size }

fn Store.next_generation(self) -> Generation { @head.generation + 1 }

pub fn Store.set_root(edit self, root: Place) { @head.root = root }

pub fn Store.set_last_commit(edit self, stamp: Moment) { @head.last_commit = stamp }

// Lends a current page to `use`. Reading keeps nothing in memory, so that a long query can't crowd
// out the pages of today's work.
pub fn Store.with_page<E>(self, place: Place, use: fn(Page) fails E) {
  if @in_memory(place) is some(page) { return use(page) }
  use(@read_page(place).page)
}

// Brings a current page into memory, where it stays until it changes.
pub fn Store.load(edit self, place: Place) {
  if @in_memory(place) is none { @kept[place.slot] = @read_page(place) }
}

pub fn Store.in_memory(self, place: Place) -> read Page? {
  if @changed.get(place.slot) is some(page) { return page }
  (try @kept.get(place.slot)).page
}

// Reads a leaf at most once, however many commits beside it ask. Returns none in place of reading
// one that takes several blocks, since that could be any size.
pub fn Store.weigh_leaf(edit self, place: Place) -> Weights? {
  if @in_memory(place) is some(page) { return page.weights() }
  if not @weighed.has(place) {
    @weighed[place] = if @current.is_one_block(place) {
      @read_page(place).page.weights()
    } else {
      none
    }
  }

  @weighed[place]
}

// Reads a page from the file, so it has to have been saved.
pub fn Store.read_page(self, place: Place) -> SavedPage {
  (stored, slots) = @current.read(place)
  page = bytes.try_decode<Page>(stored) else fail current_file.damaged(place)

  // This can't happen, since a SavedLeaf has no place for a draft. But the prover doesn't see into
  // decoding, and needs the fact to show that each page in memory is settled.
  if page is :leaf(leaf) and not leaf.drafts.is_empty() { panic("drafts are never saved") }
  SavedPage { page, slots }
}

// Removes a current page, so that it can be changed and then added at another place.
pub fn Store.take_page(edit self, place: Place) -> Page {
  claim if succeeds { result.is_settled(@head.policy) }

  if @changed.swap_remove(place.slot) is some(page) {
    @overflow -= page.overflow(@head.policy)
    @head.space.release(place.slot)
    return page
  }

  _ = @weighed.swap_remove(place)
  saved = @kept.swap_remove(place.slot) else @read_page(place)
  @head.space.retire(saved.slots, @head.generation)
  saved.page
}

pub fn Store.add_page(edit self, take page: Page) -> Place {
  proved require page.is_settled(@head.policy)

  slot = @head.space.allocate()
  @overflow += page.overflow(@head.policy)
  @changed[slot] = page
  Place { slot, generation: @next_generation() }
}

// Puts a page at the end of the history, whichever kind of split made it.
pub fn Store.add_sealed_page(edit self, page: SealedPage) -> Extent {
  extent = @history.add(bytes.encode(page))
  @head.history_size = @history.size()
  extent
}

pub fn Store.sealed_page(self, extent: Extent) -> SealedPage {
  claim if succeeds and result is :leaf(records) { in_key_order(records) }

  page = bytes.try_decode<SealedPage>(@history.read(extent)) else fail history_file.damaged(extent)
  if page is :leaf(records) and not are_ordered(records) { fail history_file.damaged(extent) }
  page
}

// Roughly how many bytes the next save will write.
pub fn Store.unsaved_size(self) -> Int {
  @changed.size * @head.policy.page_size + @overflow + @history.unsaved.size
}

pub fn Store.save(edit self) {
  // The head is only replaced once the pages that it leads to are durable.
  claim before head_file.save(_, _) { CurrentFile.sync returned _ and HistoryFile.save returned _ }
  claim before head_file.save(_, _) {
    after io.File.write_at(file, _, _) returned _ {
      any io.File.sync(synced) returned _ { synced.name == file.name }
    }
  }

  // One head is saved, which covers every page that has been sealed.
  claim before head_file.save(_, head) {
    head.history_size == (old @history).size() and not head_file.save called
  }

  claim if succeeds { head_file.save returned _ }

  // The end of the sealed pages never moves back, in the file or in any head.
  claim @sealed_end() >= (old self).sealed_end()
  claim if succeeds { sealed_pages_end_by(@sealed_end()) }
  claim before HistoryFile.save(history) {
    history.saved_size >= (old self).sealed_end() and sealed_pages_end_by(history.saved_size)
  }

  claim before head_file.save(_, head) {
    head.history_size >= (old self).sealed_end() and sealed_pages_end_by(head.history_size)
  }

  @check_files()
  @trim()
  for slot in @changed.keys().sorted() { @write_page(slot) }
  @write_unused_blocks()
  @current.sync()
  @history.save()

  // Writing the pages may have taken a while.
  @check_files()
  @head.generation = @next_generation()
  head_file.save(@folder, @head)
  @saved_head = @head
  @trim()
  @reclaim()
}

// Fails unless the files are as this writer left them. Its turn doesn't keep out other programs,
// such as one that restores a backup.
fn Store.check_files(self) {
  is_unchanged = is_same_file(io.stat(@path), @folder.stat())
    and is_same_file(@folder.stat("current"), @current.file.stat())
    and is_same_file(@folder.stat("history"), @history.stat())
    and head_file.is_still(@folder, @saved_head)
  if not is_unchanged { fail io.error(@path, :changed) }
  @current.check_size(@saved_head.space.block_count)
  @history.check_size()
}

// Fails if the current file lacks a block, even a free one. A later save may cut off those that are
// free here, but only after it has replaced the head, and checked the file itself.
pub fn Store.check_current_size(self) {
  @current.check_size(@saved_head.space.block_count) catch Damaged(damage) {
    if head_file.is_still(@folder, @saved_head) { fail damage }
  }
}

fn is_same_file(named: io.Stat?, opened: io.Stat?) -> Bool {
  (named, opened) is (some(one), some(other)) and one.is_same_file(other)
}

// A page may take a new block and be gone again before the save. The head counts that block, so the
// file needs it too, and not as a hole, which `trim` couldn't cure after a failed sync.
fn Store.write_unused_blocks(self) {
  for slot in @head.space.free {
    if slot >= @saved_head.space.block_count { @current.write_blank(slot) }
  }
}

fn Store.write_page(edit self, slot: Slot) {
  page = @changed.swap_remove(slot) else panic("only a changed page is written")
  @overflow -= page.overflow(@head.policy)
  encoded = bytes.encode(page)
  var slots: List<Slot> = [slot]
  while slots.size < @current.blocks_needed(encoded) { slots.push(@head.space.allocate()) }
  @current.write(encoded, slots, @next_generation())

  // Drafts exist only in memory, and the index will soon be needed again.
  stays_in_memory = match page {
    :leaf(leaf) => not leaf.drafts.is_empty()
    :index(_) => true
  }

  if stays_in_memory { @kept[slot] = SavedPage { page, slots } }
}
