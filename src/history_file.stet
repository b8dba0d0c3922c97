// The file of sealed pages, which follow one another with no padding. A page that has been saved
// never changes, but a save first cuts off whatever an unfinished one left after the last page.
import io
import ./checksums { Damaged }
import ./indexes { Extent }

// `saved_size` is where the sealed pages end. Anything beyond it was left by a save that didn't
// finish, and nothing links to it.
pub type HistoryFile {
  file: io.File,
  pub readonly saved_size: Size,
  pub readonly unsaved: List<u8> = [],
}
  // No page is ever dropped, and what has been saved stays saved.
  claim every method {
    @size() >= (old self).size() and @saved_size >= old @saved_size
  }

pub fn HistoryFile.new(take file: io.File, saved_size: Size) -> HistoryFile {
  history = HistoryFile { file, saved_size }
  history.check_size()
  history
}

pub fn HistoryFile.check_size(self) {
  if @file.size() < @saved_size {
    fail Damaged { problem: "the history file has been cut short" }
  }
}

pub fn HistoryFile.stat(self) -> io.Stat { @file.stat() }

pub fn HistoryFile.size(self) -> Int { @saved_size + @unsaved.size }

pub fn HistoryFile.add(edit self, page: [u8]) -> Extent {
  claim result.offset == (old self).size() and @unsaved.starts_with(old @unsaved)

  offset = @size()
  @unsaved.append(checksums.wrap([offset], page))
  Extent { offset, size: @size() - offset }
}

pub fn HistoryFile.read(self, extent: Extent) -> List<u8> {
  stored = @stored_bytes(extent) else fail damaged(extent)
  checksums.unwrap([extent.offset], stored) else fail damaged(extent)
}

fn HistoryFile.stored_bytes(self, extent: Extent) -> List<u8>? {
  if extent.offset < @saved_size { return @file.read_exact(extent.offset, extent.size) }
  start = extent.offset - @saved_size
  @unsaved.slice(start, start + extent.size)
}

pub fn damaged(extent: Extent) -> Damaged {
  Damaged { problem: "sealed page {extent.offset} can't be read" }
}

pub fn HistoryFile.save(edit self) {
  // No byte of a page that has been saved is written again, or cut off.
  claim before io.File.write_at(_, at, _) { at >= old @saved_size }
  claim before io.File.resize(_, size) { size >= old @saved_size }
  claim never uses files except [io.File.write_at, io.File.resize, io.File.sync]
  claim if succeeds { @saved_size == (old self).size() }

  if @unsaved.is_empty() { return }
  @file.resize(@saved_size)
  @file.write_at(@saved_size, @unsaved)
  @file.sync()
  @saved_size = @size()
  @unsaved.clear()
}
