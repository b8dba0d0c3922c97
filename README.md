# decades

`decades` keeps every version of some records, so that you can read them as they stood on any past
date. It was made for a pension office, which has to know what someone's job was thirty years ago.
Old versions move into sealed pages that never change, so the past doesn't slow today's work.

## Try it

Build the program with `stet build -o tmp/decades`. You load records with a script of transactions.
This one hires two people, promotes them, and later records that one has left.

    $ cat examples/first.txt
    begin t
    put t emp/1 Ada Quill, clerk
    put t emp/2 Bram Oake, driver
    commit t at 1979-04-02

    begin t
    put t emp/1 Ada Quill, manager
    put t emp/2 Bram Oake, foreman
    commit t at 1984-01-01

    begin t
    delete t emp/2
    commit t at 1989-09-30

Make a database in a new folder, and run the script on it.

    $ tmp/decades init tmp/office
    $ tmp/decades run tmp/office examples/first.txt
    t committed at 1979-04-02T00:00:00.000Z
    t committed at 1984-01-01T00:00:00.000Z
    t committed at 1989-09-30T00:00:00.000Z

Now you can read the records as they stood in 1980, as they stand today, or through all their
versions. Each answer ends by counting the pages that it visited, and `--trace` names them.

    $ tmp/decades scan tmp/office --at 1980-06-30
    emp/1	Ada Quill, clerk
    emp/2	Bram Oake, driver
    # 2 records; 1 page visited: 1 current, 0 sealed
    $ tmp/decades scan tmp/office
    emp/1	Ada Quill, manager
    # 1 record; 1 page visited: 1 current, 0 sealed
    $ tmp/decades history tmp/office emp/2
    1979-04-02T00:00:00.000Z	put	Bram Oake, driver
    1984-01-01T00:00:00.000Z	put	Bram Oake, foreman
    1989-09-30T00:00:00.000Z	delete
    # 3 versions; 1 page visited: 1 current, 0 sealed

There's a longer script in examples/careers.txt.

## Commands

| Command | What it does |
|-|-|
| `init FOLDER [--page-size BYTES] [--superseded PERCENT]` | Makes a database. By default, a page has 4096 bytes, and its past can be sealed once 33% of what it holds is superseded |
| `run FOLDER [SCRIPT]` | Runs a script, or standard input |
| `get FOLDER KEY [--at TIME]` | Prints a record |
| `scan FOLDER [--from KEY] [--to KEY] [--at TIME]` | Prints a range of records, including both ends |
| `history FOLDER KEY` | Prints every version of a record, oldest first |
| `changes FOLDER [--from KEY] [--to KEY] [--since TIME] [--until TIME] [--opening] [--by-time]` | Prints all that changed in a period |
| `export FOLDER [--from KEY] [--to KEY] [--since TIME] [--until TIME]` | Prints a script that copies a period to a new database |
| `check FOLDER` | Checks that the pages are intact and fit together, and counts what they hold |

A TIME is a date in UTC, such as `1994-03-01`, or an instant, such as `1994-03-01T09:30:00Z`. To read
at a date is to read at the end of that day.

One script runs on a database at a time, and the next waits its turn. The other commands read beside
it without waiting.

The exit code is 1 if a transaction was rolled back by a conflict or left open, 2 for a mistake in
the command or the script, and 3 if a file is damaged or can't be read or written.

## Scripts

A script has one statement on each line, and a line that begins with `#` is a comment. A NAME or a
KEY is one word, and a VALUE is the rest of the line.

    begin NAME
    put NAME KEY VALUE
    delete NAME KEY
    commit NAME [at TIME]
    abort NAME
    get KEY [at TIME | in NAME]
    scan [from KEY] [to KEY] [at TIME | in NAME]
    history KEY
    changes [from KEY] [to KEY] [since TIME] [until TIME] [opening] [by-time]
    seal

A commit stamps its versions with the time now, or with the TIME given, which has to be after the
last commit and not in the future. Once `NAME committed at …` is printed, the commit is on disk. A
`commit` with no newline after it may have been cut off, so it's a mistake and isn't carried out.

A put adds a version even if the value is the same, but deleting a record that doesn't exist adds
none. An undated commit that adds no version takes no stamp, and prints
`NAME committed: nothing changed`. A dated commit always takes its stamp.

Several transactions can be open at once. A read `in` one sees the records as they stood when it
began, with its own writes on top. It's rolled back if it writes a record that another has written
since then, or has yet to commit.

## Listing and copying a period

`changes` lists the versions that were committed from the start of `since` through the end of
`until`. Either can be left out, and a period that ends before it begins is a mistake.

    $ tmp/decades changes tmp/office --since 1984-01-01 --until 1989-12-31
    1984-01-01T00:00:00.000Z	emp/1	changed	Ada Quill, manager
    1984-01-01T00:00:00.000Z	emp/2	changed	Bram Oake, foreman
    1989-09-30T00:00:00.000Z	emp/2	deleted	Bram Oake, foreman
    # 2 at start; 0 added, 2 changed, 1 deleted; 1 at end
    # 3 versions; 1 page visited: 1 current, 0 sealed

A put is `added` if the record didn't exist just before, and otherwise `changed`. A `deleted` row has
the record's last value. With `opening`, each record that existed just before the period also gets a
`held` row, which has that version's own stamp and doesn't affect the totals. Rows go by key and
then stamp, or with `by-time`, by stamp and then key.

`export` prints the versions of `changes --opening --by-time` as a script, with a transaction for
each stamp. Run it on a new database of any page size, and those keys read as they do in the
original at every time in the period.

    $ tmp/decades export tmp/office --from emp/2 --since 1989-01-01
    begin t
    put t emp/2 Bram Oake, foreman
    commit t at 1984-01-01T00:00:00.000Z
    begin t
    delete t emp/2
    commit t at 1989-09-30T00:00:00.000Z
    # 2 versions; 1 page visited: 1 current, 0 sealed

## Sealing the past

A version is *superseded* once a later one is committed. Such versions are sealed when their page
fills, which can take years. The statement `seal` does it now, for each *leaf* (a page of records)
where they make up enough of what's committed.

    $ echo seal | tmp/decades run tmp/office
    1 leaf sealed
    $ tmp/decades get tmp/office emp/1 --at 1980-06-30
    emp/1	Ada Quill, clerk
    # 1 record; 2 pages visited: 1 current, 1 sealed

A `seal` can come anywhere in a script. It adds no version, takes no stamp and ends no transaction,
and queries give the same rows afterward. Its work is on disk once the count is printed. If it's
killed, nothing is lost, and the next `seal` does what's left.

## Limits and warnings

### Copies and backups
- To back up or restore a database, copy its files `head`, `current` and `history` while no script
  runs. Hard links aren't copies, since two of the files change in place.
- A partial restore isn't always noticed. If you put back an old `head` alone and its root page is
  still intact, the next commit writes over the newer pages.
- To archive the sealed pages, copy the whole file `history` and not just its new end. A kill can
  leave unfinished bytes there, which a later save writes over.
- `seal` leaves a leaf alone if too little of it is superseded, so some old versions can miss such an
  archive. A database that's made with a lower `--superseded` leaves less behind.
- An export is incomplete before its period, and has nothing from after it. In the one above, Bram
  seems to have been hired in 1984, and anyone who left before 1989 would be missing.
- An export that's cut off, or meets damage, loads only whole transactions, but can still load with
  exit code 0. So see that it ends with its `# … versions` line.

### Time and memory
- One `run` that's piped into another on the same database can wait forever. Feed a script from the
  other commands instead.
- A script's `scan` holds its output in memory. That takes 774 MB for 100,000 records of 8 KB,
  against 13 MB for the command.
- `changes` and `export` sort about 32 MiB of rows at a time, and may read a page again for each
  part. Forty years of monthly pay for 20,000 staff take about 8 seconds and 60 MB, or 19 seconds and
  185 MB with the smallest pages. Five million staff with one version each take 4 seconds by key,
  and 27 by time.
- `export` of 20,000 records of 100 KB, committed in random order of key, takes about a minute,
  against 4 seconds for `changes`.
- `seal` reads every current page. For 3 million staff it takes about 7 seconds and 155 MB.
- With 128-byte pages, `check` of a million staff after 30 editions of a 5 MB value takes about half
  a minute.
- With the largest pages, hiring a million staff in descending order takes about 10 seconds, against
  2 with the default.

### Pages that stay unmerged
- If all but every thousandth of 100,000 staff are deleted at once, today's `scan` visits 9 pages. If
  they're deleted in smaller transactions, it can visit up to about 240.
- A `seal` after every commit can keep pages from merging. That can leave 512 pages for 100 remaining
  staff, against 9.
- A `seal` inside an open load of 100,000 keys, followed by a mistake, can leave today's `scan` at
  1,990 pages for one record, until those pages are written to.

## How it works

The database is a time-split B-tree, with *indexes* above its leaves. When a page fills and enough of
it is superseded, its past moves to a sealed page, and the versions that span the boundary are
copied. Otherwise it's split by key. A leaf that's left no more than an eighth full of today's
records is merged with its neighbors, for as long as the result fits in half a page.

The file `history` has the sealed pages, and `current` has the others, which are written to a free
block whenever they change. The file `head` says where the root is. Replacing it completes a save, so
a kill needs no recovery.

To read the code, begin with src/pages.stet, which chooses a split, and then src/tree.stet,
src/queries.stet and src/store.stet. A script is run by src/session.stet, and src/batches.stet says
when it saves. NOTES.md has the finer rules.

## What's proved, and what's only tested

The proofs cover one step at a time, such as a split, a search or a save, for the calls that return.
**It's tested, and not proved, that the database as a whole loses no version,** and reads the same
after a split, a merge or a `seal`.

These things are proved:
- A full page is split by time exactly when the given share of its estimated size is superseded. The
  only other ways to seal a page, a merge and a `seal`, refuse one that has less. A `seal` counts
  only what's committed.
- Splitting a leaf by time seals its committed versions and nothing else, and keeps the uncommitted
  ones and the latest version of each record that exists. Splitting by key loses no version, and a
  merge keeps or seals every version that it takes.
- If the pages that a write, a merge or a `seal` takes fit their links, so do those that it puts
  back. A leaf fits if it has no key out of place, and an index if it has just one link for each of
  its keys and times.
- Writing, committing, aborting and `seal` never read a sealed page.
- The stamp that's chosen for a commit is later than the last one, and is taken just if the commit is
  dated or adds a version. No commit is made from a line that was read as having no newline.
- `history`, `changes` and `export` find each version that's asked for exactly once, and no others,
  provided that the indexes fit and each version is in the leaf that's searched for it. Within a
  leaf, a read picks the version that held at its time.
- A sealed page that has been saved is never written over or cut off, and each page that a save
  writes is synced before the head is replaced. This relies on writers taking turns, and on each file
  being opened by its own name.

These things are only tested:
- The proved steps are joined correctly: each is given the database's own share and last stamp, pages
  are stored as they were made, links lead back to them, and what a query finds is printed.
- Scans, histories, listings, exports, isolation and conflicts give the right answers. Generated
  scripts are compared with a plain list of commits.
- Reading today's records visits no sealed page, and a query reports the pages that it read.
- `seal` finds every leaf that's ready, and today's pages stay few as staff leave, and beside long
  records.
- Reported commits and seals survive, and no transaction is half saved. That's tried with real kills,
  and with simulated kills, power cuts and disk failures.
- Readers work beside a writer, writers take turns, and swapping the folder harms neither database.
- Large loads keep to their time and memory, which the scripts in test/ and slow/ measure.

As it runs, the program also checks the checksum and the order of each page that it reads, the
boundary of each key split and merge, and that its files haven't been replaced before each save.
