# decades

A storage engine that keeps every version of its records, and reads them as they stood on any date.
It's a time-split B-tree. When a page fills and enough of it is superseded, its past moves to a
sealed page, and the versions that span the boundary are copied. Otherwise it's split by key. So
old versions don't pile up in the pages of today's records. Nor do people who have left: pages with
few records are merged in the course of ordinary writing.

## Try it

    stet build -o tmp/decades
    tmp/decades init tmp/office --page-size 512
    tmp/decades run tmp/office examples/careers.txt

Each query ends with the pages that it visited, and `--trace` names them.

    $ tmp/decades scan tmp/office --to emp/002 --at 1985-06-30
    emp/001	Ada Quill, clerk, grade 2
    emp/002	Bram Oake, driver, grade 3
    # 2 records; 2 pages visited: 1 current, 1 sealed
    $ tmp/decades get tmp/office emp/003
    emp/003	Cleo Marsh, head nurse, grade 7
    # 1 record; 2 pages visited: 2 current, 0 sealed
    $ tmp/decades history tmp/office emp/003
    1979-04-02T00:00:00.000Z	put	Cleo Marsh, nurse, grade 3
    2015-12-31T00:00:00.000Z	put	Cleo Marsh, head nurse, grade 7
    # 2 versions; 3 pages visited: 2 current, 1 sealed

## Commands

| Command | What it does |
|-|-|
| `init FOLDER [--page-size BYTES] [--superseded PERCENT]` | Makes a database. By default, pages have 4096 bytes, and 33% superseded is enough for a time split |
| `run FOLDER [SCRIPT]` | Runs a script, or standard input |
| `get FOLDER KEY [--at TIME]` | Prints a record |
| `scan FOLDER [--from KEY] [--to KEY] [--at TIME]` | Prints a range of records, including both ends |
| `history FOLDER KEY` | Prints every version of a record, oldest first |
| `changes FOLDER [--from KEY] [--to KEY] [--since TIME] [--until TIME] [--opening] [--by-time]` | Prints all that changed in a period |
| `export FOLDER [--from KEY] [--to KEY] [--since TIME] [--until TIME]` | Prints a script that copies a period to a new database |
| `check FOLDER` | Checks that the pages are intact and fit together, and counts what they hold |

A TIME is a date in UTC, such as `1994-03-01`, or an instant, such as `1994-03-01T09:30:00Z`. To read
at a date is to read at the end of that day.

The exit code is 1 if a transaction was rolled back by a conflict or left open, 2 for a mistake in
the command or the script, and 3 if a file is damaged or can't be read or written.

## Scripts

A script has one statement on each line, and a line that begins with `#` is a comment. A NAME or a
KEY is one word, and a VALUE is the rest of the line.

    begin NAME
    put NAME KEY VALUE
    delete NAME KEY
    commit NAME [at TIME]
    abort NAME
    get KEY [at TIME | in NAME]
    scan [from KEY] [to KEY] [at TIME | in NAME]
    history KEY
    changes [from KEY] [to KEY] [since TIME] [until TIME] [opening] [by-time]
    seal

A commit stamps all of its versions with the time now, or with the TIME given, which has to be after
the last commit and not in the future. Once `NAME committed at …` is printed, the commit is on disk.

An undated commit that adds no version takes no stamp, so it bars no date, and it prints
`NAME committed: nothing changed`. That's one that only read, or only deleted records that weren't
there before it. A dated commit always takes its stamp, and putting the same value adds a version.

A `commit` needs its newline, whether it's dated or not, and in a file as in a pipe. On a last line
that has none it may have been cut off, so it's a mistake: it isn't carried out, and the exit code
is 2. Earlier commits are kept and reported. Any other statement runs without a newline.

Several transactions can be open at once. A read `in` one sees the records as they stood when it
began, with its own writes on top. It's rolled back if it writes a record that another has written
since then, or has yet to commit. Until another commit takes a stamp, its reads visit no sealed page.

One script runs on a database at a time, and the next waits its turn. The other commands read beside
it, and neither waits for the other. So to feed a script from the same database, use those: one
`run` piped into another can wait forever.

## A period's changes

`changes` lists the committed versions that were stamped in a period. Both ends are included, from
the start of a `since` date to the end of an `until` date, and an end that's left out is unbounded.
A period that ends before it begins is a mistake.

    $ tmp/decades changes tmp/office --since 1989-04-06 --until 1990-04-05
    1989-09-30T00:00:00.000Z	emp/001	changed	Ada Quill, senior clerk, grade 4
    1989-09-30T00:00:00.000Z	emp/002	deleted	Bram Oake, driver, grade 3
    # 3 at start; 0 added, 1 changed, 1 deleted; 2 at end
    # 2 versions; 2 pages visited: 1 current, 1 sealed

| Kind | Meaning |
|-|-|
| `added` | A put where no record existed, also after a delete |
| `changed` | Any other put, even of the same value |
| `deleted` | A delete, with the record's last value |
| `held` | Only with `opening`: a record as it stood just before the period, with that version's own stamp |

Rows go by key and then stamp, or with `by-time`, by stamp and then key. The totals begin and end
with the number of records in the range, and are the same with or without `opening`.

`export` prints the versions of `changes --opening --by-time` as a script, with a transaction for
each stamp. Run it on a new database of any page size, and those keys read as they do in the
original, at every time in the period.

    $ tmp/decades export tmp/office --from emp/002 --to emp/002 --since 1989-04-06
    begin t
    put t emp/002 Bram Oake, driver, grade 3
    commit t at 1984-01-01T00:00:00.000Z
    begin t
    delete t emp/002
    commit t at 1989-09-30T00:00:00.000Z
    # 2 versions; 3 pages visited: 2 current, 1 sealed

**The copy is incomplete before the period.** It has only the versions that were still in force as
the period began, so a read of an earlier date can miss people who were there, and a `history` can
start late. In this copy, Bram seems to have been hired in 1984, and not in 1979. Nor does a copy
have anything from after the period.

An export that's cut off, or meets damage, loads only whole transactions. Loading it can still exit
with 0, so see that it ends with its `# … versions` line.

Both commands sort about 32 MiB of rows at a time, and read a page again if a later part needs it.
Forty years of monthly pay for 20,000 staff are 9.6 million versions, which take about 8 seconds
and 60 MB in either order, or 19 seconds and 185 MB with the smallest pages. It's slower where every
part needs every page: 5 million staff with one version each take 4 seconds by key, and 27 by time.

## Sealing the past

A quiet page can go for years without filling, so its old versions stay among today's records. The
statement `seal` moves them to sealed pages now, say before those are copied at the year's end.

    $ echo seal | tmp/decades run tmp/office
    1 leaf sealed
    $ tmp/decades get tmp/office emp/001 --at 2000-01-01
    emp/001	Ada Quill, manager, grade 6
    # 1 record; 2 pages visited: 1 current, 1 sealed

It splits by time each current leaf that has enough superseded, however much room is left. The
sealed page ends at the leaf's last commit, and the records that still exist stay in the current
leaf. The count leaves out indexes, and once it's printed, the work is on disk.

**A leaf with too little superseded is left alone,** so some old versions can still miss the copy.
It needs the same share as any time split, which is 33% unless `init` was given another, here of the
leaf's committed bytes. A database that's made with a lower `--superseded` leaves less behind.

`seal` takes no other words, and can come anywhere in a script. It adds no version and uses no
stamp, and open transactions stay open. Queries give the same rows afterward, from other pages. If
it's killed, nothing is lost, and the next `seal` does what's left.

It reads every current page, and saves about 64 MiB at a time. Sealing the 333,000 leaves of 3
million staff takes about 7 seconds and 155 MB.

## How it's stored

- `history` has the sealed pages, and new ones go at its end. A kill can leave unfinished bytes
  there, which a later save writes over. So to archive it, copy the whole file, not just its new end.
- `current` has the current pages. One that changes is written to a free block, never in place.
  Uncommitted versions sit in their current pages in memory, and are left out when those are saved.
- `head` says where the root is. Replacing it completes a save, so a kill needs no recovery.

A long record costs its neighbors little. A split by key gives the unused keys beside it to the other
page, so later arrivals don't keep filling its own. A long key is cut short to serve as a boundary.
A query that reads a sealed leaf in vain remembers its first and last keys, in up to 16 MiB, so a long
old value isn't read again for each page of staff who came later.

When a transaction ends and leaves a leaf no more than an eighth full of today's records, that leaf
is merged with its neighbors, for as long as the result fits in half a page. The indexes above them
go the same way. Pages that began at the same time are simply joined. Otherwise their past is sealed
first, though they aren't full, and that needs the same superseded share as a time split.

| From 100,000 staff, numbered in order | Records | Pages in today's `scan` |
|-|-|-|
| All but the last 100 are deleted | 100 | 11 |
| All but every thousandth are deleted at once | 100 | 9 |
| The same, in smaller transactions | 100 | up to about 240 |
| Their hiring is aborted, and one put follows | 1 | 4 |
| They're hired over forty years, and nine in ten leave after three | 16,750 | 769 |

To back up or restore a database, copy all three files while no script runs. Hard links aren't
copies, since two of the files change in place. A partial restore isn't always noticed: if you put
back an old `head` alone and its root page is still intact, the next commit writes over the newer
pages.

To read the code, begin with src/pages.stet, which chooses a split, and then src/tree.stet,
src/queries.stet and src/store.stet. src/surveys.stet chooses a merge, and src/merges.stet carries
it out, as src/seals.stet does a `seal`. src/changes.stet makes a listing's rows, src/listings.stet
finds them, and src/windows.stet puts them in order.

## What's proved, and what's tested

A page's *region* is the keys and times that its link gives it. An index *tiles* its region if each
key and time there has exactly one of its links.

The proofs about a page's versions cover one step at a time: a split, a merge or a search. What joins
those steps is only tested. So **it's tested, and not proved, that the database as a whole loses no
version** and reads the same after a split, a merge or a `seal`.

Proved about splits and commits, for each call that returns:
- A full page is split by time exactly when the chosen share of it is superseded. The only other
  ways to seal a page are a merge's early split and a `seal`, which refuse one that has less than
  that share. Shares are measured by an estimate of each item's size on disk, and a `seal` counts
  only what's committed.
- A sealed leaf gets the page's committed versions and nothing else. The uncommitted ones stay in
  the current page, along with just the latest version of each record that still exists.
  When a full leaf is split, the sealed leaf's time ends at the last of those commits.
- Writing, committing, aborting and `seal` never read a sealed page.
- Stamping an uncommitted version changes no other version in its leaf, and never makes the leaf
  heavier. While a commit is stamping, it splits no leaf by time that has a version awaiting its
  stamp, and it only merges pages once it has finished.
- No commit is made from a line that was read as having no newline. Reading the lines is only
  tested, with a script that's cut off at each of its bytes.
- The stamp that's chosen for a commit is later than the last commit's. A commit takes it just if
  it's dated or adds a version to a leaf, and otherwise leaves the last stamp as it was. Keeping
  that last stamp from one commit to the next is only tested.
- The weights that a leaf keeps, which decide its splits, are always the sums over what it holds.
- Splitting a leaf by key loses no version, and splitting an index either way loses no link.
- A current leaf has its keys in order, each once. An index's links to current pages are in order,
  with no gap or overlap.
- If the indexes that a write takes from the store tile their regions, and the leaf has no key
  outside its own, the same is true of every page that it puts back or seals.

Proved about each merge that finishes:
- Each leaf that it takes is either kept whole in the merged leaf, or has all its committed versions
  sealed. From one that's sealed, the merged leaf gets just the latest version of each record that
  still exists, and every uncommitted version. It has no other records.
- It keeps the indexes tiled and the keys in their regions, as a write does.

Proved about `seal`:
- It divides a leaf at that leaf's last commit. The part to be sealed has all the committed
  versions. The part to be kept has every uncommitted one, and reads as the leaf did at any later
  time.
- It keeps the indexes tiled and the keys in their regions, as a write does.
- It leaves the last commit's stamp and the list of open transactions as they were.

Proved about reads, provided that the indexes tile, and that each version is in the leaf that's
searched for its key and stamp:
- A history lists no version twice, and one that finishes lists every version of its record. It
  lists nothing else.
- `changes` and `export` list no version twice, and one that finishes lists every version of its
  keys and period. The only other rows are the opening ones, if asked for: one for each record that
  existed just before the period, going by the leaf where the period starts.
- Each of those rows has the kind and value that reads of its leaf give, at its stamp and just before.
- A search of a leaf finds just the records in the range asked for. Among a page's versions of a
  record, a read picks the one that held at the time asked for.

Proved about saves:
- A sealed page that has been saved is never written over or cut off. The head says where those
  pages end, and a run never changes `history` before that end, or moves the end back.
- A saved head covers all the pages sealed so far, and its bytes decode to the same head.
- Only a save writes or cuts the files of pages. Nothing else is written but the head, and `init`
  only saves one where it found none.
- Each page that a save writes is synced before the head is replaced.

Only tested:
- A split or a merge is given the database's own share, and the pages that it makes are stored
  unchanged, with links that meet at the boundary that it chose.
- A link leads back to the page that was stored for it, in memory or on disk, and the head leads to
  the root. A query's search is given all that the page holds, unless it has already learned that
  none of those keys is there, and what it finds is printed.
- Each version is in the leaf for its stamp, a history is oldest first, scans give the right
  records, transactions are isolated, conflicts are found, and reading today's records visits no
  sealed page, in a transaction or out. Generated scripts are compared with a plain list of commits,
  and test/decades.py takes the built program through forty years of careers.
- Reading a listing's options, its order and totals, that its books balance with `scan`, and which
  pages it visits. Generated listings are compared with the plain list too, also with room for just
  a few rows.
- A database loaded from an export reads like the original, and one that's cut off or meets damage
  loads whole transactions. test/payroll.py holds both commands to their time and memory for five
  years of pay, and slow/payroll.sh for all forty.
- Which pages are merged, and that the rows of every query are the same afterward. Generated staff
  come and go until one leaf is left, and test/leavers.py holds the loads above to their limits.
- That pages stay compact beside long values and keys. Generated loads in five orders are compared
  with the same staff alone, and test/long_records.py tries 200,000.
- That a long old record is read only a few times by one query or `check`. test/long_records.py holds
  them to their times beside a million staff.
- That writing is about as quick with the largest pages as with the default. test/large_pages.py
  times eight loads. A new key still moves those above it in its leaf, so hiring a million staff in
  descending order takes about 10 seconds with the largest pages, against 2.
- That `seal` finds every leaf with enough superseded and counts them, that the rows of every query
  are the same afterward, and that its work is on disk when it's reported. The generated scripts
  have seals among their statements. Simulated faults are tried on a seal of one batch and of
  several, and test/year_end.py tries a real kill and holds it to its memory.
- A query's last line is right. For generated queries, its pages are compared with the reads that
  reached the disk.
- Reported commits and sealed pages survive, and no transaction is half saved. That's tried with
  simulated kills, power cuts and disk failures, and with real kills. It includes saves that a full
  batch forces in an open transaction, which test/batches.py tries at the real size. The simulated
  faults are tried on a commit that merges pages too.
- Readers and writers can work at the same time, and writers take turns. The proofs about saves rely
  on those turns, and on each of the three files being opened by its own name.
- If the folder is swapped for another while a script runs, both databases stay whole.

Checked as it runs:
- Whenever a page is read from disk: its checksum, and the order of its keys, versions and current
  links. A page that fails is reported as damaged.
- At each `deleted` row: that its leaf has the value that was deleted.
- At each split by key: that the boundary is inside the page's region.
- At each merge: that the pages chosen may be sealed, hold nothing later than the boundary and have
  regions that join, and that the boundary is no later than the last commit.
- At each save: that the folder and its files are those that the run opened, with the head that it
  left, and that none has been cut short.
- By `check`: that no file is cut short, every index tiles, and every leaf begins as the pages
  before it end.
