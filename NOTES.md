# Notes

## Rules that must always hold
1. A commit or a `seal` that was reported is never lost. A kill at any moment leaves a database that
   passes `check`, and never half of a transaction.
2. A read of a past date shows the records exactly as they stood then. Splitting, merging or sealing
   pages changes no row of any query, only the pages that it visits, even if a kill interrupts it.
3. A record's history lists each of its committed versions exactly once, however many pages hold
   copies. So does `changes` for its keys and period, and apart from `held` rows it lists nothing
   else.
4. An uncommitted version never enters a sealed page, and nobody else sees it.
5. A sealed page never changes.
6. No page is sealed unless enough of it is superseded, whether it's full, being merged or met by a
   `seal`, and even if it's nearly empty.
7. The past doesn't slow today's work: writing, and reading today's records, visit no sealed page,
   and a writer never waits for a reader. A read `in` a transaction is of today's records until
   another commit takes a stamp.
8. `changes` and `export` visit only pages whose keys and times meet those asked for. So a period
   that begins after the last commit visits no sealed page.
9. The books balance: the `held` records, with the changes applied in order, are exactly what `scan`
   shows at the period's end.
10. A database loaded from an export reads like the original, for those keys, at every time in the
    period. An export that's cut off, or meets damage, loads only whole transactions.
11. A `commit` whose line didn't end is never carried out.
12. An undated commit that adds no version never changes which dates can be committed afterward.
13. Today's pages stay compact beside a long record, in whatever order the keys arrive.

## Other rules

### Records and stamps
- Keys are ordered by their UTF-8 bytes. A value can't be empty, and loses the spaces around it.
- Keys and values have no size limit. A page that one large record fills takes several blocks.
- A transaction adds one version for each record that it wrote, with the last value.
- A commit at a date gets that day's first free microsecond. If the clock is behind the last commit,
  an undated one gets the microsecond after that.
- What a read shows is final for any time up to the last commit, but a dated commit can still fill
  in the time since.

### Scripts
- After a conflict the script goes on, and skips that transaction's writes until its `commit` or
  `abort`.
- Every statement but `commit` is carried out even if the script ends before its newline.
- A mistake ends a script. The commits before it are kept, and open transactions are dropped.
- The pages that an open transaction has written stay in memory until it ends, and so do the keys
  that others commit meanwhile.

### Queries
- Reading something that doesn't exist prints no rows, and isn't an error. Nor is a range of keys
  that ends before it begins, which is empty.
- A period whose ends are the same instant has that microsecond.
- A query counts each page once, whether it came from memory or from disk, and however often it was
  read.
- A query remembers the first and last keys of each sealed leaf that it read in vain, in up to 16 MiB.
  So a long old value isn't read again for each page of staff who came later.
- An export has no transaction for a commit that added no version to its keys. Its commits are dated,
  so a machine whose clock is behind one of its stamps stops loading there.

### Saving
- Commits are saved in batches, and a script's output waits for its batch. A script in a pipe is
  saved and answered whenever no further line has been read yet.
- A batch is full at about 64 MiB of changed pages, or 1 MiB of output. That can save pages in the
  middle of a `seal`, or of an open transaction, but never that transaction's versions.
- A script's `changes` that has over 1 MiB of output ends the batch first, and is printed as it goes.
- Even `0 leaves sealed` waits for any page that the script's uncommitted writes have already sealed
  by filling it.
- A script that has saved anything also saves the merges of its rollbacks, at the latest as it ends.
  A commit that takes no stamp is like a rollback in this, and needs no save of its own.
- A script that saves nothing changes no file. None starts unless the root page can be read.
- After a kill or exit code 3, commits that weren't reported may have been saved too, but always
  whole and in order.

### Splitting, merging and sealing
- All of a deleted record is superseded, and so is an empty page. In an index, a link is superseded
  if its page ended before any of the index's current children began.
- When a leaf fills or a `seal` takes it, its sealed part ends at that leaf's last commit. The count
  that `seal` prints leaves out indexes.
- Pages that began at the same time are merged just by joining them. Otherwise their past is sealed
  first, though they aren't full.
- A page that has just been merged, or split by a `seal`, has nothing superseded. So it can't join
  one that began at another time until more of its own records change.
- Only pages under the same index are merged, and two indexes only when all that's below them makes
  one leaf. Such an index has then lost its current children, so it's wholly superseded.
- The tree never loses a level, and only gains its second when its one page fills or a `seal` splits
  it.
- Merging spreads from the leaf that was written, but not into an index with more than 24 leaves
  below it. So sparse pages elsewhere, such as those of a load that a kill or a mistake cut short,
  wait until they're written to. A `seal` merges nothing.
- Each merge that seals a key's page adds a sealed page to those that its history visits.
- A merge reads the leaf's neighbors, and a `seal` every current page, so damage there ends the
  script with exit code 3.
- An uncommitted key may be kept as a boundary between pages, and be sealed in an index, even if its
  transaction aborts. Its value never is, and no query shows the key.
- Two keys that share a long beginning can need a boundary of that length between their pages. A load
  beside them can then take up to a third more pages, all of them indexes.

### Files
- If the folder or its files are moved, replaced or cut short while a script runs, its next save
  writes nothing and ends it with exit code 3.
- The folder may be reached through a symbolic link, but its three files can't be such links.
- The file `current` also has the blocks that pages have moved out of or that merges have freed,
  which later saves use again. It only shrinks when those at its end are free, and it grows for as
  long as a stalled reader needs an old tree.
