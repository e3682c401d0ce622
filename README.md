# commute

`commute` is a store of sets, bags and queues that keeps its data in a folder, and changes it in
transactions. A set holds each item once, a bag can hold many copies, and a queue keeps them in order.

A database that keeps a whole collection in one record locks all of it for any change. So two people
who add different tags to one set have to take turns, though neither could harm the other. `commute`
lets two operations overlap if they *commute*, which means that either order gives the same answers
and leaves the same items. When one does have to wait, it says for whom and why. It undoes a
transaction by applying the opposite of each change, its *inverse*, so other people's changes stay.

## Running a script
You drive the store with a script, in which named transactions take turns. From the top of this
project, these commands build the program, run Ann's and Bob's transactions in a new store called
`data`, and show what's left.

```sh
stet build -o tmp/commute
tmp/commute run data <<'END'
create set tags
ann: begin
bob: begin
ann: add tags red
bob: add tags blue      # another item, so this doesn't wait
bob: contains tags red  # this does
bob: commit
ann: abort
END
tmp/commute show data
```
After the build's own messages, they print this:
```text
created set tags
ann: add tags red -> yes
bob: add tags blue -> yes
bob: contains tags red waits (it would answer yes)
  for ann: add tags red -> yes (line 4), as the order decides whether the item is found
ann: aborted
  undo: remove tags red
bob: contains tags red -> no
bob: committed
set tags: blue
```
Bob adds blue while Ann's transaction is still open. Whether the set contains red depends on how hers
ends, so that question waits. Her abort removes red, and leaves his blue alone.

## Commands
| Command | What it does |
|-|-|
| `commute run STORE [SCRIPT]` | Runs a script, or standard input as it arrives. STORE is a folder, which is created if it's missing. |
| `commute show STORE` | Prints what has been committed. |
| `commute log STORE` | Prints the store's [log](#the-log-and-recovery), with the inverse of each change. It changes nothing. |

| Exit code | What it means |
|-|-|
| 0 | All went as asked. |
| 1 | A transaction was aborted without asking to be, and wasn't retried. |
| 2 | There's a mistake in the command line or the script. |
| 3 | The store is damaged or in use, or a read or a write failed. |
| 4 | The script said `crash`. |

## Scripts
Words are quoted as in a shell, and `#` begins a comment.

| Line | What it does |
|-|-|
| `create set C`, `create bag C`, `create queue C` | Creates the collection C, outside any transaction, unless it exists. |
| `drop C` | Removes the empty collection C, outside any transaction. It can then be created again, as any kind. |
| `T: begin`, `T: commit`, `T: abort` | Begins or ends a transaction named T. The name can then be used again. |
| `T: begin retries N` | Begins one that starts over if it's a deadlock's victim, N times at most. |
| `T: add C ITEM` | A set answers `yes` if the item is new, or else `no`. A bag or a queue answers `ok`. |
| `T: remove C ITEM` | Removes one copy from a set or a bag: `yes`, or `no` if there's none. |
| `T: contains C ITEM` | Answers `yes` or `no`. |
| `T: count C ITEM`, `T: size C` | Answers the number of copies of one item, or of all. |
| `T: first C`, `T: take-first C` | Looks at, or takes, the front of a queue: `item ITEM` or `empty`. |
| `T: if NAME TEST then COMMAND` | Runs an operation or `abort`, only if a named answer passes the test. |
| `checkpoint` | Replaces the log by the present state. That also happens as it grows, and when a run ends. |
| `crash` | Stops without aborting anything, so that you can watch `log` and recovery. |

While a transaction waits, its later lines are held back and the others' go ahead. If transactions wait
for each other in a cycle, that's a deadlock. The one whose wait closed the cycle is the *victim*, and
is aborted. Unless it retries, its lines are skipped up to its next `begin`.

A mistake ends the script as soon as its line is read, even if that would be held back or skipped. The
end of a script aborts whatever is unfinished.

### Dropping a collection
`drop C` never waits. It prints the first of these that applies, and none of them is a mistake or
affects the exit code.

| It prints | When |
|-|-|
| `no collection C to drop` | C doesn't exist. |
| `kept KIND C, as it isn't empty` | C has items, counting unfinished changes. |
| `kept KIND C, as T is using it` | T has had an answer from C, and hasn't ended. It may have to undo a change there, or commit on what it saw. |
| `kept KIND C, as T may still use it` | C is named in a line of T's that's held back, or that a retry could run again. |
| `dropped KIND C` | C is gone, and no crash brings it back. |

If several transactions are in the way, one of them is named.

### Names and conditions
```text
ann: begin retries 3
ann: take-first jobs as job
ann: if job is empty then abort
ann: add done the job as new
ann: if new is no then add repeats the job
ann: commit
```
Any operation may end in `as NAME`, which names its answer for the later lines of that transaction.
A name can be given once. `the NAME` may replace an ITEM, and means the item that a named `first` or
`take-first` answered. `the` or `as` alone is still an item.

TEST is `is ANSWER`, `is-not ANSWER`, `at-least N` or `below N`. ANSWER is written as it's printed
(`no`, `3`, `empty`, `item 'a job'`), and N is a whole number from 0. It's a mistake to test for a sort
of answer that the named operation never gives on its collection.

A line is judged when its turn comes, after any wait. It's skipped, and locks nothing, if its test
fails, if `the NAME` was `empty`, or if it uses a name whose own line was skipped. Otherwise it appears
as the plain command, with the real item. A conditional abort counts as asked for, and the lines after
it are skipped, including the plain `commit` or `abort` that has to come before the next `begin`.

### Retries
A victim with retries left prints `will retry (1 of N) after OTHER`, where OTHER is the one that it
waited for in the cycle. It holds no locks, and its lines are held back, until OTHER's present try
commits or is aborted. Once everyone else has gone as far as they can, it prints `retrying`, forgets
its answers, and runs its lines again. Victims that are freed together go in the order of their aborts.
The end of the script aborts a victim that's still held, and skips the lines that no try has reached.

## What waits
An operation only waits for another transaction's unfinished operation on the same collection.

| These wait for each other | These don't |
|-|-|
| `size`, and any change | `size`, and an add or a remove that answered `no` |
| A change to a set, and anything else on that item | Operations on different items of a set or a bag |
| A change, and a `count` of that item or an answer that it's absent | Adds to a bag, even of one item, and likewise removes that found a copy |
| Adds of different items to a queue, and likewise takes | Adds of equal items to a queue, and likewise takes |
| Finding a queue empty, and a later add or an earlier take | An add to a queue, and a take of what was there already |
| Adding or seeing a copy, and then needing or removing what may be the only one | The same, when there's a copy to spare whoever aborts |
| `first`, and a take that changes which item is first | Any two operations that change nothing |

## The log and recovery
A store keeps its data in the file `log`. That begins with a *checkpoint*, which is the whole state at
one moment, and goes on with each creation, change, commit, abort and drop since then. A commit or a
drop is only reported once it's safely on disk.

After a crash, `run` and `show` first undo what was unfinished, and say so on standard error. If
they can't read the log's last write, they take it for an unfinished one and leave it out, though it
may be a damaged one with reported commits. So they first keep the whole old log in the store's folder,
as `log.kept-N` with the lowest unused N, and say that too. If they can't, they leave the log as it was,
and exit with 3. No command changes or removes a copy, or reads it as the store.

If STORE is moved while a command runs, or comes to name another store, the command carries on in the
one that it opened. If that one is removed, a run stops at its next write, with exit code 3, and
doesn't report the commit that it couldn't write. It says `no such file or folder`, or if that write
is a checkpoint, `the store was removed during the run`.

## Limits
- A crashed log that's cut between two writes loses commits with no warning, as it's read as far as it
  goes.
- A run keeps all other commands out of its store, and a running `show` can make a `run` be refused.
- A script that's cut in mid-line runs what's left of the line, so `drop batch12` could drop `batch1`.
  A CR alone doesn't end a line.
- All collections are held in memory, and a run that changes anything rewrites the log when it ends. A
  million operations take about 2 s, and an unfinished change holds about 700 bytes. Lines that arrive
  together share one sync for each mebibyte that they print.
- 100,000 waiters behind one transaction take about a second, and so does one waiter behind 100,000.
  But a waiter is judged again for each operation that's on its item or may clash with it, and when
  that one's transaction ends. So with 200 `size` waiting, 10,000 more adds take 1 s.
- In a bag or a queue, an operation that has to wait, or finds copies scarce, may look at every open
  transaction on its item.
- A chain of 20,000 waits, in which each transaction waits for the next, takes about 10 s if the waits
  begin out of order.
- 3,000 workers that all take from one queue before any commits print 9 million lines.
- Victims can collide again. If twenty bookings each check a set's size and then add to it, and their
  commits all come last, each round of tries seats one more. Every wait is explained again in each
  round, so 1,000 such bookings for 500 seats print 75 million lines, in about 20 s and 7 MiB of memory.

## What's proved, and what's tested
The program makes four main promises. None of them is proved from end to end. The parts below are each
proved for every input, unless they panic or never end. That the parts fit together is only tested.

### 1. Undoing a transaction never disturbs another's changes
It's proved that an abort takes back all of its transaction's changes, and nobody else's. What it took
from a queue returns to the front in order, and what it added leaves the back. An inverse puts a
collection back as it was, and if one commuting operation came in between, it leaves what that
operation would have done alone.

An abort only fails if an inverse has nothing to work on. That's checked on every call, and it's only
tested that the locks prevent it. It's also only tested that each aborted transaction is undone and
logged.

### 2. An operation waits only for an unfinished one that it doesn't commute with
It's proved that two operations in a row are judged to commute exactly when the other order gives the
same answers and items. For some pairs, that depends on whether the item has a spare copy. It's proved
that a wait is for just the transactions whose locks are in its way, and that the reason found for each
is a real clash. If some took another item from the front of a queue, it may be for only those.

It's only tested that a wait for a spare copy is really needed, that each waiter is judged again when
it should be and in the right order, and that the printed explanation is the reason that was found.

### 3. Committed answers match running the transactions alone, in commit order
It's proved that an operation which clashes with another transaction's lock is judged to have to wait,
unless a spare copy helps. It's also proved that the locks never let a transaction rely on a copy that
others' aborts could take away.

The promise itself is only tested, against a simple model that runs one transaction at a time. It's
also only tested that each operation does what the table of script lines says, that it takes its lock
and keeps it until its transaction ends, and that a take may release the lock of its own earlier `first`.

### 4. No crash loses a reported commit or drop
It's proved that each change, and each commit of changes, gets a record, and that replaying the records
rebuilds what's in memory. A run prints nothing on standard output until all the records so far are
written and synced, and it adds none after a write or a checkpoint has failed. One undamaged write reads
back as it was written. A checkpoint's records rebuild the same store, and a checkpoint only succeeds
once a file is safely on disk. If recovery goes through, it leaves nothing unfinished, and just the
committed number of copies of each item.

The promise itself is only tested, under simulated kills, power cuts and disk failures, and one real
kill. It's also only tested that a checkpoint saves those records, that a whole log reads back, that
damage is noticed, that recovery does go through, and that a recovered queue is in commit order.

### Other rules
| Subject | Proved | Only tested |
|-|-|-|
| Sets | A set never holds an item twice. | |
| Deadlocks | The search finds one exactly when its transaction is on a cycle of recorded waits. | Those waits are up to date, the search runs when it should, and the right victim is aborted. |
| Conditions | Given the named answers, a test passes just when it should. An operation is skipped just when its test fails or `the NAME` has no item, and is otherwise on the right item. | The named answers are the present try's own. |
| Retries | A victim is held for a retry just when it has one left, and that uses one up. | It starts over at the right time, with the right lines, and N times at most. |
| Drops | Only an empty collection is dropped, and the others keep their items. A `drop` line is logged, or else changes no collection. The check for who is using a collection, which is made on every drop, overlooks no lock. | The right drops go through, the printed reason is true, and a dropped name acts as a fresh one. |
| Unreadable logs | A log whose end can't be read is only replaced once all its bytes are safely in a new file. Zeros after the last whole write are never reported as damage, even if they replaced commits. | The copy has the right name, and is left alone. |
| Folders | A command opens at most one folder to change, and changes files only through it. | Other commands are kept out, and a run stops if its store is removed. |
| Scripts | | Lines are read as described, mistakes are refused, and the right words are printed. |

## Working on it
`stet prove --thorough` checks the proofs, and `stet test --thorough --scripts` runs all the tests.
SPEC.md is the owner's brief, and NOTES.md has the rules that must always hold, and the finer ones.

A line goes from src/runner.stet to src/session.stet, which holds lines back and retries victims, and
then to src/engine.stet. That asks src/locks.stet whether it has to wait, and changes src/database.stet.
src/store.stet keeps the log, and src/report.stet words the output. Claims stand beside their code, and
in the files whose names end in `laws.stet`. `stet prove --list-claims` lists them.

Most test files have plain cases for the module or subject in their name. These go further:
- src/schedules.tests checks the first three promises, and deadlocks, against the model after every
  move. It runs every schedule of three operations by two transactions on a few small collections, and
  8,000 random schedules of four transactions.
- src/eager.tests compares the order of events with that of a slow engine which judges every waiter
  again after every move, in 10,000 random schedules of up to twelve transactions.
- src/random_scripts.tests runs 3,000 random scripts through the whole program, some with conditions,
  retries or drops. It compares what they print, and the reopened store, with the model.
- src/faults.tests tries kills, power cuts and disk failures, mostly one at a time, and
  src/recovery.tests tries them on the recovery of a torn log.
- src/folders.tests swaps the store for another before each file operation of a `run` and a `show`.
- test/large.sh and test/crowds.sh run the built program on a million changes and on 100,000 waiters.
