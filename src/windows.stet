// Sorting more rows than fit in memory, with no file to spill them to.
//
// A leaf has several keys and several times, so no order of leaves gives their rows in order. Rows
// are gathered a window at a time instead. When there are too many, the window shrinks to about the
// first half of them, and the part that's cut off is left for a later walk of the tree.
import ./changes { Order, Row }
import ./regions { Region }

pub type Window {
  order: Order,
  max_bytes: Size,
  bytes: Int = 0,
  pub readonly region: Region,  // The keys and stamps of the rows that it takes.
  pub readonly rows: List<Row> = [],
  pub readonly cut_off: List<Region> = [],  // The one that comes next in the order is last.
}
  claim every row in @rows { @region.has(row.key, row.stamp) }

pub spec fn rows_at(rows: [Row], key: Str, stamp: Moment) -> Int {
  rows.count(row => row.key == key and row.stamp == stamp)
}

pub spec fn regions_at(parts: [Region], key: Str, stamp: Moment) -> Int {
  parts.count(part => part.has(key, stamp))
}

// How often a key and stamp are in the window, or in what has been cut off it.
pub spec fn Window.share(self, key: Str, stamp: Moment) -> Int {
  @region.share(key, stamp) + regions_at(@cut_off, key, stamp)
}

pub fn Window.new(take region: Region, order: Order, max_bytes: Size) -> Window {
  Window { order, max_bytes, region }
}

// What a row takes in memory besides its texts, roughly.
const row_overhead = 96

fn row_bytes(row: Row) -> Int { row_overhead + row.key.size + row.value.size }

pub fn Window.add(edit self, take row: Row) {
  proved require @region.has(row.key, row.stamp)
  claim @is_cut_from(old self, old @rows + [old row])

  @bytes += row_bytes(row)
  @rows.push(row)
  while @bytes > @max_bytes and @rows.size > 1 { @shrink() }
}

// Whether the window has only shrunk, and has just those of the rows that are still in it.
pub spec fn Window.is_cut_from(self, earlier: Window, rows: [Row]) -> Bool {
  @rows.all(row => rows.has(row)) and every key: Text, stamp: Moment {
    @share(key, stamp) == earlier.share(key, stamp)
      and if @region.has(key, stamp) {
        earlier.region.has(key, stamp) and rows_at(@rows, key, stamp) == rows_at(rows, key, stamp)
      }
  }
}

pub fn Window.sort(edit self) {
  claim @is_cut_from(old self, old @rows)

  order = @order
  @rows.sort_with((row, other) => order.is_before(row, other))
}

fn Window.shrink(edit self) {
  claim @is_cut_from(old self, old @rows)

  @sort()
  (first, rest) = cut(@region, @rows[@rows.size / 2], @order)
  @rows.retain(row => first.has(row.key, row.stamp))
  @bytes = @rows.sum(row_bytes)
  @region = first
  @cut_off.push(rest)
}

// Cuts a region in two near one of its rows, so that all of the first part comes before the second.
// The parts are rectangles, so one key's rows, or by time one stamp's, can only be divided once
// they have the region to themselves.
fn cut(region: Region, near: Row, order: Order) -> (Region, Region) {
  proved require region.has(near.key, near.stamp)
  claim every key: Text, stamp: Moment {
    result.0.share(key, stamp) + result.1.share(key, stamp) == region.share(key, stamp)
  }

  claim every row: Row, other: Row {
    if result.0.has(row.key, row.stamp) and result.1.has(other.key, other.stamp) {
      order.is_before(row, other)
    }
  }

  just_before = near.stamp - 1us
  next_key = regions.next_key(near.key)
  match order {
    :by_key if region.low < near.key => region.cut_at_key(near.key)
    :by_key if region.high != next_key => region.cut_at_key(next_key)
    :by_key => region.cut_at_time(just_before)
    :by_time if region.after < just_before => region.cut_at_time(just_before)
    :by_time if region.through > near.stamp => region.cut_at_time(near.stamp)
    :by_time => region.cut_at_key(near.key)
  }
}
