# Notes

## Open questions
None.

## Rules that must always hold
**Transactions**
1. Undoing my transaction takes back all of its changes, and never disturbs anyone else's.
2. My operation waits only for an unfinished one that it doesn't commute with, and I'm told which
   one, and why.
3. Committed transactions get the answers, and leave the store, that they would if each one's lines,
   conditions included, had run once, alone, in commit order, however many tries it took.
4. My transaction acts only on answers that its present try was given: never on a "would answer", an
   earlier try's, or another transaction's.
5. Transactions never wait for each other forever.

**The store**

6. Once I'm told of a commit or a drop, no crash undoes it. A crash leaves nothing of a transaction
   that didn't commit.
7. A damaged store is reported, and never read as if it held something else.
8. Recovery never destroys bytes that it couldn't read, even if it's itself cut off by a crash.
9. A command never changes a store other than the one that it opened.
10. A collection that's created under a dropped one's name acts just as one with a fresh name would.

## Other rules
**Reading a script**
- Names and items are UTF-8 with no NUL, as a shell's words are, and are compared byte for byte.
- A script's lines may end in CR LF, but a byte-order mark isn't skipped.
- A number is any run of digits, however long, with no sign. Leading zeros don't count.
- An answer's name is any word, even `as` or `the`. Quoting a keyword doesn't stop it being one.
- The sorts of answer are `ok`; `yes` or `no`; a number; and an item or `empty`. So testing a set's
  `count` for 2 is no mistake, though it never passes.
- It's a mistake to use `remove` on a queue, or `first` or `take-first` on a set or a bag, or to
  create a collection that exists as another kind.

**Waits and deadlocks**
- Of the waiters on a collection, the one that has waited longest is judged first. But a waiter may be
  overtaken, so a steady stream of readers can starve a writer.
- A wait is explained again whenever it gets a new holder or a new reason.
- A cycle of waits counts as a deadlock even if some other transaction's commit might yet break it.
- If one line makes several of a cycle's waits begin, the one that's printed last closes it.

**Retries and skipped lines**
- A freed victim lets even the next transaction of the client that it lost to go first. Victims that
  different endings freed start over in the order of those endings.
- A later try that's waiting when the script ends, or that deadlocks with no retries left, skips all
  the lines after its wait, even those that an earlier try reached.
- Every skipped line prints all its words, whatever the reason for skipping it.

**Drops**
- A collection is kept for a transaction even if its answers changed nothing, and for a line that's
  held back or could be retried whatever its condition. Dropping it could break rules 1, 3 or 6.
- A checkpoint lists the collections in the order that they were created, whatever has been dropped.

**The store's folder**
- `run` takes a folder with no log for a new store, even if it once had one.
- A command doesn't wait for a store that's in use. It's refused at once.
- A store's `log` may be a link, if that never leaves the store's folder on the way to its file,
  and doesn't lead to a `log.kept-N`.
- Two folders whose logs are hard links to one file aren't separate stores: a run adds to both. If its
  own folder is removed, it goes on adding to the other, and reporting commits, until its next
  checkpoint.

**Crashes and damage**
- A commit that wasn't reported before a crash or a disk failure may or may not have happened, but
  never in part.
- After a crash or a failed run, `show` rewrites the log first, so that what it prints will last. It
  fails if it can't, as on a full disk.
- In a log that a crash or a failed run left, damage that reaches the end, and leaves none of its
  writes' headers, is taken for an unfinished write, just as damage to the last write is. A commit or
  a drop pays for only one sync, so either can lose reported ones. Apart from a cut in such a log, any
  other damage makes every command refuse the store.
- A kept copy has the log's permissions to read and write, plus its owner's to read, less the umask.
- If recovery fails or is cut off after keeping a copy, the next recovery keeps another.
