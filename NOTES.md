# Notes

## Open questions
- **Do arguments and results alone decide a conflict?** The spec says so, but it also says that an
  operation waits only for one that it doesn't commute with. The two differ when a bag or a queue
  has several copies of an item: `remove x` commutes with an unfinished `add x` exactly when there
  is another x to remove. Here the second sentence wins, so those pairs also look at the copies.
- **What ends a deadlock?** The spec is silent. The transaction whose wait closes a cycle is aborted.
- **May a waiting operation be overtaken?** Yes, since making a newcomer queue behind it would be a
  wait for something that hasn't run. So a steady stream of readers can starve a writer.
- **Should a commit pay for a second sync?** Without one, some damage after a crash looks just like
  an unfinished write (see the last rule below), and reported commits are dropped with it. Syncing
  the log's length elsewhere before each report would show that. Here there's one sync.
- **Must `show` work on a full disk?** After a crash or a failed run it has to rewrite the log first,
  so that what it prints will last, and it fails if it can't. It could print without that promise.
- **How many transactions may wait at once?** The spec gives no size. Hundreds that wait for hundreds
  of others are slow (README.md has figures). Judging a waiter only against the transaction that
  moved would mend that, but needs more state in the engine, and new proofs.

## Rules that must always hold
1. Undoing my transaction takes back all of its changes, and never disturbs anyone else's.
2. My operation waits only for an unfinished one that it doesn't commute with, and I'm told which
   one, and why.
3. If my transaction commits, every answer that I got is the one I'd get by running the committed
   transactions alone, in commit order.
4. Once I'm told that my transaction committed, no crash loses it. A crash leaves nothing of a
   transaction that didn't commit.
5. Transactions never wait for each other forever.
6. A damaged store is reported, and never read as if it held something else.

## Other rules
- Names and items are UTF-8 with no NUL, as a shell's words are, and are compared byte for byte.
- A script's lines may end in CR LF, but a byte-order mark isn't skipped.
- `run` takes a folder with no log for a new store, even if it once had one.
- A queue has no `remove`, and a set or a bag has no `first` or `take-first`. A collection can't be
  dropped, and creating it again as another kind is a mistake.
- Of the waiters on a collection, the one that has waited longest is tried first. A wait is explained
  again whenever it gets a new holder or a new reason.
- A cycle of waits counts as a deadlock even if some other transaction's commit might yet break it.
- If one line makes several of a cycle's waits begin, the one that's printed last closes it.
- A commit that wasn't reported before a crash or a disk failure may or may not have happened, but
  never in part.
- A command doesn't wait for a store that a run is using. It's refused at once.
- In a log that a crash or a failed run left, damage to the last write can't be told from an
  unfinished one, and is reported and dropped as one. So is damage that reaches the end and leaves
  none of its writes' headers. Such a log that's cut short is read as far as it goes. Any other damage
  makes every command refuse the store.
