# Reviews

## 2027-01-08, at 16ae0a1

I found one bug, of speed, and no wrong row, lost commit or panic.

### What I tried
- About 2,500 generated databases, each taken through several scripts and compared with a model
  written for this review. They mixed seals, open transactions, conflicts, mass deletes and mistakes,
  with pages of 128 to 4096 bytes and shares of 1% to 99%. Each passed `check` after every script,
  and was exported and loaded again.
- Odd spaces and control characters, keys that look like keywords or options, and edge dates.
- Forty years of daily work with yearly and monthly seals, 300,000 seals of one record, 200,000 open
  transactions, a million shuffled keys, values of 40 MB, and the largest pages.
- Twenty kills spread over a `seal` of two batches, and two seals at once beside a stalled reader.
- Each file cut short or replaced while in use, links, one database inside another, a full disk for
  the output, and the program piped into itself.

### Bug: with the largest pages, writing takes minutes where seconds would do
Load five years of monthly pay for 20,000 staff, with a page size that `init` accepts:

    awk 'BEGIN { for (m = 1; m <= 60; m++) { print "begin t"
      for (k = 0; k < 20000; k++) printf "put t emp/%06d pay %d\n", k, m
      print "commit t" } }' > tmp/pay.txt
    tmp/decades init tmp/large --page-size 1048576
    tmp/decades run tmp/large tmp/pay.txt

It should take seconds. The same versions load in 4 seconds with the default pages, and README.md
offers "any page size" for loading an export, with no warning. It took **2 minutes 44 seconds**,
nearly all of it processor time, and 13 seconds with pages of 65536 bytes. The result passes `check`.

### For the owner to decide
I saw each of these happen. They look deliberate, but could hurt a user. The worst come first.

1. **Should `seal` take every leaf with an old version?** It leaves a leaf with under 33% superseded,
   and those are the quiet pages that the ticket is about. Hire 20,000 staff as `clerk`, make them
   all `manager`, and `seal`: it prints `0 leaves sealed`. Or change one of them at random each day
   for forty years, with a `seal` each year: none of the 14,600 old versions is ever sealed, so the
   archive stays empty. The ticket and SPEC.md disagree here, as NOTES.md says.
2. **Does the archive copy only the new end of `history`?** After a kill, that's unsafe. I killed a
   `seal` as the file grew, copied the file, committed one put and sealed again. The unfinished bytes
   were written over, so the copy with the new end appended had a sealed page that couldn't be read.
   The database itself was whole. README.md said that this file "is only added to".
3. **Should a mistake clear up after an open transaction?** In a database of one record with three
   versions, run `begin t`, 100,000 puts of new keys, `seal`, and the typo `comit t`. Today's `scan`
   then visits 1,990 pages for that one record, and still does after another commit and `seal`.
   Without the first `seal` it visits 1. NOTES.md leaves such pages until they're written to.
4. **May sealing keep today's pages from merging?** Hire 100,000, and delete all but every thousandth
   in random order, 50 to a transaction. Today's `scan` of the 100 visits 11 pages, or 521 if each
   commit is followed by `seal`. Without seals, README.md gives about 240 at most, and the earlier
   ticket allowed 300. Deleting them one at a time in order gives 14, or 118 with about 40 seals.
5. **Should a new transaction need sealed pages?** After a `seal` that takes the last commit's leaf,
   `begin r` and `get KEY in r` visit a sealed page for today's value. If that page is damaged the
   script ends with exit code 3. A plain `get KEY` doesn't visit it. This is NOTES.md's second
   question.
6. **Are README.md's and NOTES.md's warnings enough for these?**
   - An export that's cut off between two transactions loads with exit code 0.
   - With an old `head` put back alone, a reported commit is gone, and `check` passes.
   - A backup made of hard links is damaged by later commits to the original.
   - One `run` piped into another on the same database can wait forever.
   - One stalled `scan` let `current` grow from 3 MB to 340 MB in 100 pay runs. It shrank afterward.

### What's called proved
In a scratch copy I made these five slips together, and `stet prove` still proved all 247 claims:
- `seal` stores an empty current leaf in place of the one that its split kept.
- `seal` links the sealed leaf as ending a microsecond before its last commit.
- `seal` splits with a share of 1%, and not the database's.
- Every query is handed no records for a sealed leaf.
- A commit is remembered as a microsecond earlier than its stamp.

The committed code has none of them. README.md is corrected to say that these steps are only tested.
