// The text that a query prints: a line with a tab for each row, and then the pages that it visited.
import ./changes { Request, Totals }
import ./queries { Walker }
import ./regions { Region, end_of_time }
import ./stamps { DayOrInstant }
import ./store { Store }
import ./transactions { Transaction }

// The records as of a day's end or an instant, or as they stand now, or as a transaction sees them.
pub type Viewpoint = committed(DayOrInstant?) | inside(read Transaction)

pub fn records<E>(
  store: Store,
  keys: Region,
  viewpoint: Viewpoint,
  traces: Bool,
  print: fn(Str) fails E,
) {
  var walker = Walker(), count = 0
  viewpoint.scan(store, keys, edit walker, (key, value) => {
    count += 1
    print("{key}\t{value}\n")
  })

  print(report(counted(count, "record", "records"), walker, traces))
}

fn Viewpoint.scan<E>(
  self,
  store: Store,
  keys: Region,
  edit walker: Walker,
  found: fn(Str, Str) fails E,
) {
  match self {
    :committed(at) => queries.scan(store, keys, at?.last else end_of_time, edit walker, found)
    :inside(reader) => reader.scan(store, keys, edit walker, found)
  }
}

pub fn history<E>(store: Store, key: Str, traces: Bool, print: fn(Str) fails E) {
  var walker = Walker(), count = 0
  queries.history(store, key, edit walker, version => {
    count += 1
    print(match version.value {
      some(value) => "{version.stamp}\tput\t{value}\n"
      none => "{version.stamp}\tdelete\n"
    })
  })

  print(report(counted(count, "version", "versions"), walker, traces))
}

pub fn listing<E>(store: Store, request: Request, traces: Bool, print: fn(Str) fails E) {
  var walker = Walker(), count = 0
  var totals = Totals { at_start: queries.count_at_start(store, request, edit walker) }
  queries.list_changes(store, request, edit walker, row => {
    count += 1
    totals.add(row.kind)
    print("{row.stamp}\t{row.key}\t{row.kind.name}\t{row.value}\n")
  })

  print(totals_line(totals))
  print(report(counted(count, "version", "versions"), walker, traces))
}

fn totals_line(totals: Totals) -> Text {
  between = "{totals.added} added, {totals.changed} changed, {totals.deleted} deleted"
  "# {totals.at_start} at start; {between}; {totals.at_end()} at end\n"
}

// A script that makes the region's versions again, after those that were in force as it began.
pub fn export<E>(store: Store, region: Region, traces: Bool, print: fn(Str) fails E) {
  var walker = Walker(), count = 0, open: Moment? = none
  request = Request { region, has_opening: true, order: :by_time }
  queries.list_changes(store, request, edit walker, row => {
    // Only a later stamp, or the end, shows that damage has kept nothing out of a transaction.
    if open != row.stamp {
      if open is some(stamp) { print(commit_line(stamp)) }
      print("begin t\n")
      open = row.stamp
    }

    count += 1
    print(
      if row.kind is :deleted { "delete t {row.key}\n" } else { "put t {row.key} {row.value}\n" }
    )
  })

  if open is some(stamp) { print(commit_line(stamp)) }
  print(report(counted(count, "version", "versions"), walker, traces))
}

fn commit_line(stamp: Moment) -> Text { "commit t at {stamp}\n" }

// The number has no commas, so that programs can read it too.
pub fn counted(n: Int, one: Str, many: Str) -> Text { "{n} {if n == 1 { one } else { many }}" }

// With `traces`, each page gets a line too.
fn report(found: Str, walker: Walker, traces: Bool) -> Text {
  var text = ""
  if traces {
    for page in walker.visited { text.add("# visited {page.name()}\n") }
  }

  total = walker.visited.size
  sealed = walker.sealed_count()
  pages = counted(total, "page", "pages")
  text + "# {found}; {pages} visited: {total - sealed} current, {sealed} sealed\n"
}
