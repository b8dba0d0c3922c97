# Reviews

## 2027-01-08, at 16ae0a1

I found one bug, of speed, and no wrong row, lost commit or panic.

### What I tried
- About 2,500 generated databases, each taken through several scripts and compared with a model
  written for this review. They mixed seals, open transactions, conflicts, mass deletes and mistakes,
  with pages of 128 to 4096 bytes and shares of 1% to 99%. Each passed `check` after every script,
  and was exported and loaded again.
- Odd spaces and control characters, keys that look like keywords or options, and edge dates.
- Forty years of daily work with yearly and monthly seals, 300,000 seals of one record, 200,000 open
  transactions, a million shuffled keys, values of 40 MB, and the largest pages.
- Twenty kills spread over a `seal` of two batches, and two seals at once beside a stalled reader.
- Each file cut short or replaced while in use, links, one database inside another, a full disk for
  the output, and the program piped into itself.

### Bug: with the largest pages, writing takes minutes where seconds would do
Load five years of monthly pay for 20,000 staff, with a page size that `init` accepts:

    awk 'BEGIN { for (m = 1; m <= 60; m++) { print "begin t"
      for (k = 0; k < 20000; k++) printf "put t emp/%06d pay %d\n", k, m
      print "commit t" } }' > tmp/pay.txt
    tmp/decades init tmp/large --page-size 1048576
    tmp/decades run tmp/large tmp/pay.txt

It should take seconds. The same versions load in 4 seconds with the default pages, and README.md
offers "any page size" for loading an export, with no warning. It took **2 minutes 44 seconds**,
nearly all of it processor time, and 13 seconds with pages of 65536 bytes. The result passes `check`.

### For the owner to decide
I saw each of these happen. They look deliberate, but could hurt a user. The worst come first.

1. **Should `seal` take every leaf with an old version?** It leaves a leaf with under 33% superseded,
   and those are the quiet pages that the ticket is about. Hire 20,000 staff as `clerk`, make them
   all `manager`, and `seal`: it prints `0 leaves sealed`. Or change one of them at random each day
   for forty years, with a `seal` each year: none of the 14,600 old versions is ever sealed, so the
   archive stays empty. The ticket and SPEC.md disagree here, as NOTES.md says.
2. **Does the archive copy only the new end of `history`?** After a kill, that's unsafe. I killed a
   `seal` as the file grew, copied the file, committed one put and sealed again. The unfinished bytes
   were written over, so the copy with the new end appended had a sealed page that couldn't be read.
   The database itself was whole. README.md said that this file "is only added to".
3. **Should a mistake clear up after an open transaction?** In a database of one record with three
   versions, run `begin t`, 100,000 puts of new keys, `seal`, and the typo `comit t`. Today's `scan`
   then visits 1,990 pages for that one record, and still does after another commit and `seal`.
   Without the first `seal` it visits 1. NOTES.md leaves such pages until they're written to.
4. **May sealing keep today's pages from merging?** Hire 100,000, and delete all but every thousandth
   in random order, 50 to a transaction. Today's `scan` of the 100 visits 11 pages, or 521 if each
   commit is followed by `seal`. Without seals, README.md gives about 240 at most, and the earlier
   ticket allowed 300. Deleting them one at a time in order gives 14, or 118 with about 40 seals.
5. **Should a new transaction need sealed pages?** After a `seal` that takes the last commit's leaf,
   `begin r` and `get KEY in r` visit a sealed page for today's value. If that page is damaged the
   script ends with exit code 3. A plain `get KEY` doesn't visit it. This is NOTES.md's second
   question.
6. **Are README.md's and NOTES.md's warnings enough for these?**
   - An export that's cut off between two transactions loads with exit code 0.
   - With an old `head` put back alone, a reported commit is gone, and `check` passes.
   - A backup made of hard links is damaged by later commits to the original.
   - One `run` piped into another on the same database can wait forever.
   - One stalled `scan` let `current` grow from 3 MB to 340 MB in 100 pay runs. It shrank afterward.

### What's called proved
In a scratch copy I made these five slips together, and `stet prove` still proved all 247 claims:
- `seal` stores an empty current leaf in place of the one that its split kept.
- `seal` links the sealed leaf as ending a microsecond before its last commit.
- `seal` splits with a share of 1%, and not the database's.
- Every query is handed no records for a sealed leaf.
- A commit is remembered as a microsecond earlier than its stamp.

The committed code has none of them. README.md is corrected to say that these steps are only tested.

## 2027-01-08, at 2ac5cd9

A second review, of what the first left alone. I found two bugs, one of space and one of speed, both
with the default pages and one long record. I found no wrong row, lost commit or panic.

### What I tried
- About 1,500 generated databases, fed through a pipe and compared with a new model. They had keys
  and values of several blocks, odd page sizes, commits a microsecond apart, stalled readers, and
  kills between saves. About 600 were begun by one of three earlier builds of the program.
- Sixteen large loads, with each kind of query timed: descending keys, a queue, staff who all come
  and go a hundred times, repeated aborts, a few busy records among quiet ones, and long records.
- A bit flipped in each byte of a small database's three files. Every one gave exit code 3.
- Writes refused at six file sizes, SIGINT, SIGTERM and SIGHUP, closed standard streams, file
  permissions, another time zone, and twenty ways to write a time.
- 30,000 reads and checks beside two writers that kept filling and emptying the database.

### Bug 1: after one long record, a load in descending order takes 100 times the disk
Store a note of 5,000 bytes, and then load 200,000 staff, highest number first:

    { printf 'begin t\nput t about '; head -c 5000 /dev/zero | tr '\0' x
      printf '\ncommit t\nbegin t\n'; seq -f 'put t emp/%06.0f clerk' 200000 -1 1
      echo 'commit t'; } > tmp/newest_first.txt
    tmp/decades init tmp/newest_first
    tmp/decades run tmp/newest_first tmp/newest_first.txt
    ls -l tmp/newest_first/current

SPEC.md says that current records stay compact. `current` should have about 16 MB, and today's
`scan` should visit about 3,980 pages, as they do with the same lines in ascending order, or with a
note of 5 bytes. The file has **1.65 GB**, and `scan` visits 13,563 pages, over half of them indexes.

A note of 4,000 bytes does the same, and 20,000 staff take 152 MB. The file was still 1.65 GB after
1,000 more commits and a `seal`, and 847 MB after every record was then rewritten twice. The load
passes `check`.

### Bug 2: one large old value makes `check` take minutes
Store a handbook of 5 MB, replace it once, and then hire a million staff:

    { for year in 1980 1981; do
        printf 'begin t\nput t handbook '; head -c 5000000 /dev/zero | tr '\0' x
        printf '\ncommit t at %s-01-01\n' $year
      done
      echo 'begin t'; seq -f 'put t emp/%07.0f clerk' 1000000
      echo 'commit t at 1990-01-01'; } > tmp/handbook.txt
    tmp/decades init tmp/handbook
    tmp/decades run tmp/handbook tmp/handbook.txt
    time tmp/decades check tmp/handbook

It should take about a second. NOTES.md puts no limit on a value, and if the handbook's two versions
come after the hiring, a database with the same counts of pages is checked in 0.3 seconds. It took
**3 minutes 22 seconds**, and passed. With 100,000 staff it took 22 seconds.

Queries of the past are slowed too. `changes` took 22 seconds against 1, and `scan --at 1980-06-01`
took 7 seconds to print one record, while reporting that it visited one sealed page.

### For the owner to decide
I saw each of these happen. They look deliberate, but could hurt a user. The worst come first.

1. **Should a transaction that wrote nothing use up a stamp?** Load records through 1990, and then
   only read: `begin r`, `get KEY in r`, `commit r`. That commit is stamped today, so 1991 is refused
   for good, though `history` and `changes` show nothing after 1990. It's the harm that an earlier
   ticket closed for a commit that was cut off. README.md doesn't warn of it. Ending with `abort r`
   is safe, and the way back is to load an export into a new database.
2. **Is `export` fast enough where records are long?** Give each of 20,000 staff a contract of
   100 KB, one to a commit, in random order of key. `changes` lists them in 6 seconds, and `export`
   takes 93. README.md names this gap, but its example has 5 million staff and takes 27 seconds.
3. **Should a script's `scan` be printed as it goes, as its `changes` is?** For 100,000 records of
   8 KB, the command `scan` takes 13 MB of memory, and the statement takes 771 MB.
