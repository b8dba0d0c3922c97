# Notes

## Open questions about the spec
- **How much is "enough of it is superseded"?** The spec gives no figure. It's 33% of the page's
  bytes, unless another share was chosen when the database was made.
- **Where do time stamps come from?** From the clock. But decades of made-up records can't wait for
  it, so a script may date a commit itself, as long as time only moves forward.

## Rules that must always hold
1. A commit that was reported is never lost, and a kill never leaves half of a transaction.
2. A read of a past date shows the records exactly as they stood then.
3. Uncommitted work never enters a sealed page, and nobody else sees it.
4. A sealed page never changes.
5. A page is split by time only when enough of it is superseded.
6. A record's history lists each version exactly once, however many pages hold copies.
7. The past doesn't slow today's work: that reads no sealed page, and waits for no reader.
