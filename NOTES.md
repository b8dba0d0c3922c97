# Notes

## Open questions about the spec
- **How much is "enough of it is superseded"?** The spec gives no figure. It's 33% of the page's
  bytes, unless another share was chosen when the database was made.
- **Where do time stamps come from?** From the clock. But decades of made-up records can't wait for
  it, so a script may date a commit itself, as long as time only moves forward. So what a read shows
  is final for any time up to the last commit, but a dated commit can still fill in the time since.
- **Should pages be merged?** The spec only splits full ones, so they aren't. A page whose records
  have all been deleted stays current until new writes fill it, and a scan of today still visits it.
  This matters if keys aren't used again. With staff numbered in order, 100,000 hired and all but
  100 deleted, a scan of today visits 2,294 pages. An aborted load leaves its empty pages too: 3,753
  for 200,000 records. Merging would mean sealing pages that aren't full.
- **May an uncommitted key be kept as a boundary?** A page that uncommitted writes fill can be split
  at one of their keys. That key, but never its value, is then saved in an index and may be sealed,
  even if the transaction aborts. No query shows it. The alternative is to split only at commit.
- **Should a last line with no newline be run?** It is. So a script that's cut off in the middle of
  `commit t at 1994-03-01` can commit at today's time, and then no earlier date can be loaded.
  Refusing such a line would also refuse some scripts that were written by hand.
- **Should the files have more protection from a partial restore?** An old `head` whose root is
  still intact looks just like what a kill leaves, so a commit on it writes over the newer pages.
  That can also happen by committing to a backup made of hard links, which could be refused.

## Rules that must always hold
1. A commit that was reported is never lost, and a kill never leaves half of a transaction.
2. A read of a past date shows the records exactly as they stood then.
3. An uncommitted version never enters a sealed page, and nobody else sees it.
4. A sealed page never changes.
5. A page is split by time only when enough of it is superseded.
6. A record's history lists each version exactly once, however many pages hold copies.
7. The past doesn't slow today's work: writing, and reading today's records, visit no sealed page,
   and a writer never waits for a reader.

## Other rules
- A version is superseded once a later one is committed, and so is all of a deleted record. In an
  index, a link is superseded if its page ended before any of the index's current children began.
- Keys are ordered by their UTF-8 bytes. A value can't be empty, and loses the spaces around it.
- Keys and values have no size limit. A page that one large record fills takes several blocks.
- A transaction adds one version for each record that it wrote, with the last value. A put adds one
  even if the value is the same, and deleting a record that doesn't exist adds none.
- A commit at a date gets that day's first free microsecond. If the clock is behind the last commit,
  an undated one gets the microsecond after that.
- After a conflict the script goes on, and skips that transaction's writes until its `commit` or
  `abort`.
- A mistake ends a script. The commits before it are kept, and open transactions are dropped.
- Commits are saved in batches, and a script's output waits for its batch. A script in a pipe is
  saved and answered whenever no further line has been read yet.
- A batch is full at about 64 MiB of changed pages, or 1 MiB of output. That can save pages in the
  middle of an open transaction, but never its versions.
- After a kill or exit code 3, commits that weren't reported may have been saved too, but always
  whole and in order.
- If the folder or its files are moved, replaced or cut short while a script runs, its next save
  writes nothing and ends it with exit code 3.
- A script that saves nothing changes no file. None starts unless the root page can be read.
- The folder may be reached through a symbolic link, but its three files can't be such links.
- The pages that an open transaction has written stay in memory until it ends, and so do the keys
  that others commit meanwhile.
- The file `current` also has the blocks that pages have moved out of, which later saves use again.
  It grows for as long as a stalled reader needs an old tree.
- A query counts each page once, whether it came from memory or from disk.
- Reading something that doesn't exist prints no rows, and isn't an error.
