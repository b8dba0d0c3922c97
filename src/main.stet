// The command that drives the engine.
import cli
import io
import system
import ./answers
import ./audit
import ./changes { Request }
import ./checksums { Damaged }
import ./current_file { CurrentFile }
import ./head_file { sealed_pages_end_by }
import ./history_file { HistoryFile }
import ./mistakes { Mistake }
import ./pages { Policy }
import ./regions
import ./script
import ./session { BatchLimits, Session }
import ./stamps { DayOrInstant }
import ./store { FolderProblem, Store }
import ./transactions { Transaction }

// Keeps every version of some records, and reads them as they stood on any date.
data Decades {
  trace: Bool,  // name each page that a query visits
  command: Command,
}

type Command =
  | init(folder: cli.File, Init)              // make a database
  | run(folder: cli.File, script: cli.File?)  // run a script, or standard input
  | get(folder: cli.File, key: Text, When)    // print a record
  | scan(folder: cli.File, Range)             // print a range of records
  | history(folder: cli.File, key: Text)      // print every version of a record
  | changes(folder: cli.File, Listing)        // print all that changed in a period
  | export(folder: cli.File, Export)          // print a script that copies a period
  | check(folder: cli.File)                   // check every page, and count what they hold

data Init {
  page_size: pages.PageSize = pages.default_page_size,   // the size of a page
  superseded: pages.Percent = pages.default_superseded,  // the share needed for a time split
}

data When {
  at: DayOrInstant?,  // read as of this time, or the end of this date
}

data Range {
  from: Text?,        // the first key
  to: Text?,          // the last key
  at: DayOrInstant?,  // read as of this time, or the end of this date
}

data Listing {
  from: Text?,           // the first key
  to: Text?,             // the last key
  since: DayOrInstant?,  // begin at this time, or the start of this date
  until: DayOrInstant?,  // end at this time, or the end of this date
  opening: Bool,         // also print each record as it stood just before the period
  by_time: Bool,         // order the rows by stamp, and then by key
}

data Export {
  from: Text?,           // the first key
  to: Text?,             // the last key
  since: DayOrInstant?,  // begin at this time, or the start of this date
  until: DayOrInstant?,  // end at this time, or the end of this date
}

Decades is cli.Cli { command as "COMMAND" }

Init is cli.Cli {
  page_size as "--page-size BYTES", superseded as "--superseded PERCENT"
}

When is cli.Cli { at as "--at TIME" }
Range is cli.Cli { from as "--from KEY", to as "--to KEY", at as "--at TIME" }

Listing is cli.Cli {
  from as "--from KEY", to as "--to KEY", since as "--since TIME", until as "--until TIME"
}

Export is cli.Cli {
  from as "--from KEY", to as "--to KEY", since as "--since TIME", until as "--until TIME"
}

// A commit whose line didn't end is never carried out.
claim before Transaction.commit(_, _, _, _, _) {
  last script.read_line returned line and line?.has_newline == true
}

// The only pages that are ever sealed are those that one of these three chose to split off by time.
claim before store.Store.add_sealed_page(_, page) {
  any pages.Page.split(_, _) returned split { split is :by_time(_, past) and past == page }
    or any pages.Page.split_early(_, _, _) returned past { past == page }
    or any pages.Page.split_on_request(_, _) returned split {
      split is :by_time(_, past) and past == page
    }
}

// Sealed pages never change, from one run to the next. A run only writes beyond those that the head
// covers, and never saves a head that covers fewer.
claim before HistoryFile.save(history) { sealed_pages_end_by(history.saved_size) }
claim before head_file.save(_, head) { sealed_pages_end_by(head.history_size) }

// A command that saves nothing leaves both files of pages as it found them.
claim never uses io.File.write_at except [store.Store.save]
claim never uses io.File.resize except [store.Store.save]

// Only the first four of these can change what a file holds.
claim never uses files except [
  HistoryFile.save,
  head_file.save,
  CurrentFile.write,
  CurrentFile.cut_to,
  files.read,
  io.make_folders,
  io.Folder.open_to_edit,
  io.Folder.open_to_write,
  io.Folder.lock,
  io.Folder.sync,
  io.File.sync,
  Disk.lock,
]

const exit_lost_work: u8 = 1
const exit_mistake: u8 = 2
const exit_files: u8 = 3

fn main() -> u8 { main_with(BatchLimits {}) }

// Tests call this with batches that are quick to fill.
pub fn main_with(limits: BatchLimits) -> u8 {
  options = cli.read<Decades>("decades") catch e { return cli.report(e) }
  run(options.command, options.trace, limits) catch e {
    match e {
      Mistake(mistake) => report(exit_mistake, mistake.message)
      FolderProblem(problem) => report(exit_mistake, problem.message)
      Damaged(damage) => report(exit_files, "the database is damaged: {damage.problem}")
      io.Error(error) => io.report(exit_files, "decades: {error}")
    }
  }
}

fn report(exit_code: u8, message: Str) -> u8 {
  io.report(exit_code, "decades: {system.unquoted_line(message)}")
}

fn run(command: Command, traces: Bool, limits: BatchLimits) -> u8 {
  match command {
    :init(folder, init) => {
      store.create(folder.path(), Policy { page_size: init.page_size, superseded: init.superseded })
    }
    :run(folder, file) => return run_script(folder.path(), file?.path(), traces, limits)
    :get(folder, key, when) => print_records(folder.path(), regions.of_key(key), when.at, traces)
    :scan(folder, range) => {
      print_records(folder.path(), regions.of_keys(range.from, range.to), range.at, traces)
    }
    :history(folder, key) => {
      print_answer(folder.path(), (db, print) => answers.history(db, key, traces, print))
    }
    :changes(folder, Listing { from, to, since, until, opening, by_time }) => {
      request = Request(from, to, since, until, opening, by_time)
      print_answer(folder.path(), (db, print) => answers.listing(db, request, traces, print))
    }
    :export(folder, Export { from, to, since, until }) => {
      region = Request(from, to, since, until).region
      print_answer(folder.path(), (db, print) => answers.export(db, region, traces, print))
    }
    :check(folder) => io.write_stdout(audit.check(store.open_to_read(folder.path())).report())
  }

  0
}

fn print_records(folder: Path, keys: regions.Region, at: DayOrInstant?, traces: Bool) {
  print_answer(folder, (db, print) => answers.records(db, keys, :committed(at), traces, print))
}

// Opens the database beside any writer, and prints a query's answer as it goes.
fn print_answer<E>(folder: Path, answer: fn(Store, fn(Str) fails io.Error) fails E) {
  database = store.open_to_read(folder)
  io.with_stdout(add => answer(database, text => add(text)))
}

fn run_script(folder: Path, file: Path?, traces: Bool, limits: BatchLimits) -> u8 {
  claim before HistoryFile.save(history) { sealed_pages_end_by(history.saved_size) }
  claim before head_file.save(_, head) { sealed_pages_end_by(head.history_size) }

  var input = io.reader_or_stdin(file)
  var running = Session(store.open_to_write(folder), traces, limits), line_number = 0
  while script.read_line(edit input) is some(line) {
    invariant sealed_pages_end_by(running.sealed_end())

    line_number += 1
    running.run_line(line) catch Mistake(mistake) {
      fail Mistake { message: "line {line_number}: {mistake.message}" }
    }

    // Whoever feeds a pipe may be waiting for an answer before they send more.
    if may_wait(input) { running.end_batch() }
  }

  running.end()
  if running.has_lost_work { exit_lost_work } else { 0 }
}

// Whether the next line may have yet to be sent.
fn may_wait(input: io.Reader) -> Bool { input.size() is none and not input.buffered().has('\n') }
