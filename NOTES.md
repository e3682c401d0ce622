# Notes

## Open questions
None.

## Rules that must always hold
1. Undoing my transaction takes back all of its changes, and never disturbs anyone else's.
2. My operation waits only for an unfinished one that it doesn't commute with, and I'm told which
   one, and why.
3. If my transaction commits, every answer that I got is the one I'd get by running the committed
   transactions alone, in commit order.
4. Once I'm told that my transaction committed, no crash loses it. A crash leaves nothing of a
   transaction that didn't commit.
5. Transactions never wait for each other forever.
6. A damaged store is reported, and never read as if it held something else.
7. My transaction acts only on answers that its present try was given: never on a "would answer", an
   earlier try's, or another transaction's.
8. The store ends as if each committed transaction's lines, conditions included, had run once, alone,
   in commit order, however many tries it took.
9. A script that had no mistake before there were names, conditions and retries prints the same, as
   fast.
10. Once I'm told that a collection was dropped, no crash brings it back.
11. A collection that's created under a dropped one's name acts just as one with a fresh name would.
12. A command never changes a store other than the one that it opened.
13. Recovery never destroys bytes that it couldn't read, even if it's itself cut off by a crash.
14. A change for speed or memory leaves each script printing the same lines, in the same order.

## Other rules
- Whether two operations conflict can depend on a bag's or a queue's copies, as well as on arguments
  and results: `remove x` doesn't wait for an unfinished `add x` if there's another x to remove.
- A waiting operation may be overtaken, so a steady stream of readers can starve a writer.
- A drop of an empty collection that's in use is refused at once, or it would break rules 1, 3, 4 or 8.
  That's so even if the user's answers changed nothing, and whatever the condition of a line that's
  held back or could be retried.
- Unfinished changes count toward a collection's items when it's dropped, and `it isn't empty` comes
  before the other reasons.
- An answer's name is any word, even `as` or `the`. Quoting a keyword doesn't stop it being one.
- The sorts of answer are `ok`; `yes` or `no`; a number; and an item or `empty`. So testing a set's
  `count` for 2 is no mistake, though it never passes.
- A number in a script is any run of digits, however long, with no sign. Leading zeros don't count.
- Every skipped line prints all its words, whatever the reason for skipping it.
- A freed victim starts over once everyone else has gone as far as they can, OTHER's next transaction
  included. Victims that different endings freed start over in the order of those endings.
- A later try that's waiting when the script ends, or that deadlocks with no retries left, skips all
  the lines after its wait, even those that an earlier try reached.
- Names and items are UTF-8 with no NUL, as a shell's words are, and are compared byte for byte.
- A script's lines may end in CR LF, but a byte-order mark isn't skipped.
- `run` takes a folder with no log for a new store, even if it once had one.
- Two folders whose logs are hard links to one file aren't separate stores: a run adds to both.
- A store's `log` may be a link, if that never leaves the store's folder on the way to its file,
  and doesn't lead to a `log.kept-N`.
- A run whose store is removed goes on reporting commits until its next checkpoint. They're lost with
  the store.
- A queue has no `remove`, and a set or a bag has no `first` or `take-first`. Creating a collection
  that exists as another kind is a mistake.
- A checkpoint lists the collections in the order that they were created, whatever has been dropped.
- Of the waiters on a collection, the one that has waited longest is tried first. A wait is explained
  again whenever it gets a new holder or a new reason.
- A cycle of waits counts as a deadlock even if some other transaction's commit might yet break it.
- If one line makes several of a cycle's waits begin, the one that's printed last closes it.
- A commit that wasn't reported before a crash or a disk failure may or may not have happened, but
  never in part.
- A command doesn't wait for a store that a run is using. It's refused at once.
- After a crash or a failed run, `show` rewrites the log first, so that what it prints will last. It
  fails if it can't, as on a full disk.
- A commit or a drop pays for one sync, so the damage that the next rule lets pass can lose reported
  ones.
- In a log that a crash or a failed run left, damage to the last write can't be told from an
  unfinished one, and is reported and dropped as one. So is damage that reaches the end and leaves
  none of its writes' headers. Such a log that's cut short is read as far as it goes. Any other damage
  makes every command refuse the store.
- A kept copy has the log's mode, less the umask. If recovery fails or is cut off after keeping one, the
  next recovery keeps another.
