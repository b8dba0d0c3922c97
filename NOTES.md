# Notes

## Open questions about the spec
None.

## Rules that must always hold
1. A commit that was reported is never lost, and a kill never leaves half of a transaction.
2. A read of a past date shows the records exactly as they stood then.
3. An uncommitted version never enters a sealed page, and nobody else sees it.
4. A sealed page never changes.
5. No page is sealed unless enough of it is superseded, whether it's full, being merged or met by a
   `seal`, and even if it's nearly empty.
6. A record's history lists each version exactly once, however many pages hold copies.
7. The past doesn't slow today's work: writing, and reading today's records, visit no sealed page,
   and a writer never waits for a reader. A read `in` a transaction is of today's records until
   another commit takes a stamp.
8. Merging loses, repeats and changes no version, so rules 2 and 6 hold across it, also after a kill.
9. A `commit` whose line didn't end is never carried out.
10. `changes` lists every committed version in its keys and period exactly once, however pages were
    split or merged. Apart from `held` rows it lists nothing else.
11. The books balance: the `held` records, with the changes applied in order, are exactly what `scan`
    shows at the period's end.
12. A database loaded from an export reads like the original, for those keys, at every time in the
    period. An export that's cut off, or meets damage, loads only whole transactions.
13. `changes` and `export` visit only pages whose keys and times meet those asked for. So a period
    that begins after the last commit visits no sealed page.
14. Sealing changes no row of any query, only the pages that it visits.
15. A kill during a `seal` loses nothing, and leaves a database that passes `check`. Once its line is
    printed, its work is on disk.
16. An undated commit that adds no version never changes which dates can be committed afterward.
17. Today's pages stay compact beside a long record, in whatever order the keys arrive.

## Other rules
- "Enough" is 33% of a page's bytes, unless `init` was given another share. An empty page counts as
  wholly superseded.
- A `seal` weighs only a leaf's committed versions, so an open transaction's writes don't hold it
  back. It merges nothing, and reads every current page, so damage in any ends the script with exit
  code 3.
- A page that has just been merged, or split by a `seal`, has nothing superseded. So it can't join
  one that began at another time until more of its own records change.
- A database that has never outgrown one page stays one page, until a `seal` splits it.
- Only pages under the same index are merged, and two indexes only when all that's below them makes
  one leaf. Such an index has then lost its current children, so it's wholly superseded. The tree
  never loses a level.
- Merging spreads from the leaf that was written, but not into an index with more than 24 leaves
  below it. So pages left by an earlier program are merged where they're written to. The same goes
  for the empty pages of a load that a kill or a mistake cut short.
- A script that has saved anything also saves the merges of its rollbacks, at the latest as it ends.
  A commit that takes no stamp is like a rollback in this, and needs no save of its own.
- A merge reads the leaf's neighbors, so damage there ends the script with exit code 3.
- Each merge that seals a key's page adds a sealed page to those that its history visits.
- Stamps come from the clock, unless a script dates its commit. Dated commits only move forward, and
  are never in the future. So what a read shows is final for any time up to the last commit, but a
  dated commit can still fill in the time since.
- An uncommitted key may be kept as a boundary between pages, and be sealed in an index, even if its
  transaction aborts. Its value never is, and no query shows the key.
- A partial restore gets no more protection than this list gives. An old `head` whose root is intact
  looks just like what a kill leaves, so a commit on it writes over the newer pages.
- A version is superseded once a later one is committed, and so is all of a deleted record. In an
  index, a link is superseded if its page ended before any of the index's current children began.
- Keys are ordered by their UTF-8 bytes. A value can't be empty, and loses the spaces around it.
- Keys and values have no size limit. A page that one large record fills takes several blocks.
- Two keys that share a long beginning can need a boundary of that length between their pages. A load
  beside them can then take up to a third more pages, all of them indexes.
- A file that an earlier program swelled beside a long record needn't shrink. Later saves use its
  free blocks.
- A transaction adds one version for each record that it wrote, with the last value. A put adds one
  even if the value is the same, and deleting a record that doesn't exist adds none.
- A commit at a date gets that day's first free microsecond. If the clock is behind the last commit,
  an undated one gets the microsecond after that.
- After a conflict the script goes on, and skips that transaction's writes until its `commit` or
  `abort`.
- A mistake ends a script. The commits before it are kept, and open transactions are dropped.
- Commits are saved in batches, and a script's output waits for its batch. A script in a pipe is
  saved and answered whenever no further line has been read yet.
- A batch is full at about 64 MiB of changed pages, or 1 MiB of output. That can save pages in the
  middle of an open transaction, but never its versions.
- A `seal` saves whenever it has filled a batch, so a kill can leave some leaves sealed, and the next
  `seal` does the rest. Even `0 leaves sealed` waits for any page that the script's uncommitted
  writes have already sealed by filling it.
- A script's `changes` that has over 1 MiB of output ends the batch first, and is printed as it goes.
- After a kill or exit code 3, commits that weren't reported may have been saved too, but always
  whole and in order.
- If the folder or its files are moved, replaced or cut short while a script runs, its next save
  writes nothing and ends it with exit code 3.
- A script that saves nothing changes no file. None starts unless the root page can be read.
- The folder may be reached through a symbolic link, but its three files can't be such links.
- The pages that an open transaction has written stay in memory until it ends, and so do the keys
  that others commit meanwhile.
- The file `current` also has the blocks that pages have moved out of, which later saves use again.
  Merging frees blocks too, but the file only shrinks when those at its end are free.
  It grows for as long as a stalled reader needs an old tree.
- A query counts each page once, whether it came from memory or from disk, and however often it was
  read.
- Reading something that doesn't exist prints no rows, and isn't an error.
- A period whose ends are the same instant has that microsecond. A range of keys that ends before it
  begins is empty, as in `scan`, and isn't a mistake.
- An export has no transaction for a commit that added no version to its keys. Its commits are dated,
  so a machine whose clock is behind one of its stamps stops loading there.
