# Reviews

## 2027-01-08, at af9f228
Two bugs, worst first. `commute` stands for the built program.

### 1. A run overwrites another store that takes its path
```sh
(echo 'create set old'; sleep 2) | commute run data &
sleep 1
mv data data.old
printf 'create set new\nu: begin\nu: add new z\nu: commit\n' | commute run data
wait
commute show data
```
**Right answer:** `set new: z`. The second run printed `u: committed`, and a reported commit has to
last (NOTES.md, rule 4). The first run never opened or locked that store, so it shouldn't change it.

**What it did:** `show` printed just `set old:`. The new store's contents are gone for good. Both runs
exited with 0, and printed nothing on standard error.

The same happens with `rm -r data` in place of the `mv`. It also happens through a link, with no second
run, and wipes a store that nobody was using:
```sh
printf 'create set g\nt: begin\nt: add g precious\nt: commit\n' | commute run green
mkdir blue; ln -s blue current
(echo 'create set b'; sleep 2) | commute run current &
sleep 1
ln -sfn green current
wait
commute show green    # prints `set b:`, and should print `set g: precious`
```

### 2. A long line of waiters behind one transaction takes minutes
```sh
awk 'BEGIN {
  print "create set s\nw: begin\nw: add s x"
  for (i = 0; i < 100000; i++) print "t" i ": begin\nt" i ": contains s x\nt" i ": commit"
  print "w: commit"
}' > crowd
commute run data crowd | wc -l
```
**Right answer:** its 400,003 lines within seconds. Each reader waits once, for one transaction, and
one commit frees them all. NOTES.md lets any number wait, and warns only of hundreds that wait for
hundreds. With `w: commit` ahead of the readers, the script takes 0.12 s.

**What it did:** it took 223 s. 40,000 readers took 27 s, and 20,000 took 5 s. With 100,000 and no
`w: commit`, it took 59 s. 100,000 adds of different items behind one `size` took 104 s.

### For the owner to decide
README.md or NOTES.md admits each of these but the last. I tried them, and each could hurt.
- **After a crash, one damaged byte can lose hundreds of reported commits, and bring back a dropped
  collection.** I ran 1,000 commits, a `drop` and `crash`, and changed one byte near the log's end. `show`
  lost 357 commits and the drop, called them `an unfinished write`, and exited with 0. It also rewrote
  the log, so nothing was left to salvage. Should it keep a copy of what it drops?
- **A crashed log that's cut between two writes loses commits with no warning.** With that log cut back
  to its checkpoint, `show` left out all 1,000 commits, said nothing, and exited with 0.
- **`run` starts an empty store, with no warning, in a folder whose log was deleted.**
- **Even one waiter can cost minutes.** 40,000 open transactions each added their own item to a set, and
  then committed, in 0.4 s. With one `size` waiting for them, that took 119 s. README.md gives the
  reason, but only as a cost of many waiters.
- **Workers on one queue flood the output.** 10,000 that each ran `take-first` before any committed
  printed 100 million lines, in 93 s.
- **Readers can starve a writer.** One `add` waited while 10,000 later `size` operations overtook it.
- **A script that's cut in mid-line runs what's left of the line.** `drop batch12`, less its last digit
  and its newline, dropped the empty `batch1`.

### Tried, with no bug found
- 172,000 random scripts against a serial model written for this review. They had up to nine clients and
  36 transactions, queues and bags of mostly equal items, names, conditions, all but unlimited retries,
  drops, checkpoints and crashes. Every committed answer and every reopened store matched. Nothing
  panicked, was left waiting or retried forever. This didn't check that each wait was needed.
- 200 real kills during a script that creates, drains and drops queues, with checkpoints. No reported
  drop was undone, no job was lost or doubled, and no stray file was left.
- A closed log cut at each byte, and with each byte changed: all refused. A write stopped by a limit on
  file size: no reported commit lost.
- The log file alone replaced or overwritten during a run, a log that links out of its folder, dangling
  links, and a second command through a link to a busy store: each refused or reported.
- `show` and `log` piped into `run`, a log or a folder as the script, an empty path, and a full output
  device.
- Empty names, keywords as names, `#` inside a word, escapes, control characters, and escapes for NUL or
  for invalid UTF-8.
- 100,000 queues created, drained and dropped (0.3 s), and a chain of 100,000 waits (2 s).

## 2027-01-08, at 8109e9c
This review looked where the one above didn't. It found three more bugs, worst first, all of memory or
time. It found no wrong answer. The code hasn't changed since, so the two bugs above still stand.

### 3. A thousand bookings take 5.6 GiB of memory
This is README.md's own example under "Retries", with 1,000 bookings in place of 400. The script is 99 KB.
```sh
awk 'BEGIN {
  n = 1000; print "create set seats"
  for (i = 0; i < n; i++) print "t" i ": begin retries 9999\nt" i ": size seats as n"
  for (i = 0; i < n; i++) print "t" i ": if n below " n / 2 " then add seats " i
  for (i = 0; i < n; i++) print "t" i ": commit"
}' > bookings
commute run data bookings | wc -l
```
**Right answer:** its output, in tens of MiB. The store ends with 500 items, and only 1,000 transactions
are ever open. README.md warns of the time and the lines, but charges memory only to collections and
unfinished changes. When I sent each `commit` only after the one before was answered, the run printed
the same bytes and peaked at 43 MiB.

**What it did:** its resident memory peaked at 5,714 MiB. 400 bookings took 374 MiB, and 800 took
2,949 MiB. At that rate 2,000 would need about 45 GiB, which I didn't try.

### 4. A chain of waits takes minutes, depending on the order in which they begin
Each transaction adds to its own set, and then reads its neighbor's. The odd ones read first.
```sh
awk -v step=2 'BEGIN {
  n = 60000
  for (i = 0; i < n; i++) print "create set s" i "\nt" i ": begin\nt" i ": add s" i " x"
  for (k = 1; k <= step; k++) for (i = k; i < n; i += step) print "t" i ": contains s" i - 1 " x"
  for (i = 0; i < n; i++) print "t" i ": commit"
}' > chain
commute run data chain | wc -l
```
**Right answer:** its 359,997 lines in about a second. With `step=1` the same waits take 0.6 s. No
collection has more than one waiter or one holder, and there's no deadlock, so neither bug 2 nor any
limit in README.md covers it.

**What it did:** it took 327 s. 20,000 transactions took 13 s, and 10,000 took 4 s.

### 5. One commit that frees a waiter on each of many queues takes minutes
```sh
awk 'BEGIN {
  n = 400000; print "w: begin"
  for (i = 0; i < n; i++) print "create queue q" i "\nw: add q" i " job"
  for (i = 0; i < n; i++) print "t" i ": begin\nt" i ": take-first q" i "\nt" i ": commit"
  print "w: commit"
}' > batches
commute run data batches | wc -l
```
**Right answer:** its 2,400,001 lines within seconds. Unlike in bug 2, each queue has just one waiter.
With `w: commit` ahead of the workers, the script takes 3 s.

**What it did:** it took 247 s. It only hurts at this scale: 20,000 queues took 0.5 s.

### For the owner to decide
README.md or NOTES.md admits the first two, and the third in part.
- **Zeros over a crashed log lose every commit that they cover.** I ran 20 commits, one at a time, and
  `crash`, and zeroed all that followed the checkpoint. `show` lost all 20 and their collection, called
  them `an unfinished write`, and exited with 0.
- **A deadlock can abort a transaction that would have committed.** `a` and `b` each added x to a bag,
  `c` waited to remove one, and `a` then waited for `c`. `a` was aborted, though the next line,
  `b: commit`, would have freed `c`.
- **Open readers are slow even if nothing waits or changes.** 100,000 transactions each ran `size` on one
  empty set, and then all committed, in 139 s. README.md gives this cost only for sharing an item.
- **A backup made of hard links changes with its original.** After `cp -al data backup`, a run on `data`
  took the only job and dropped its queue. `show backup` then printed nothing, and exited with 0.
- **A `show` makes a run fail.** A run that began while `show` was reading a large store was refused,
  with exit code 3. NOTES.md only speaks of a run keeping others out.
- **A script with CR alone for line ends does nothing if it begins with a comment,** and exits with 0.

### Tried, with no bug found
- Whether each wait is needed: 200,000 random scripts of two to four transactions on one collection,
  with 322,798 waits, against a model that tries every interleaving of the open transactions. No wait
  was needless or outlasted its reason. Each "would answer" was right, and each operation that was
  blamed was another's, unfinished, and on the line given.
- 6,000 runs, crashing runs, `show`s and `log`s, racing four at a time from before their store existed.
  It ended with just the reported commits.
- Quoting against bash: 50,000 random words, and every character that can stand between single quotes
  on a line. All were read as bash reads them, and printed so that they read back.
- A crashed store from before names and drops (bda6989), with an unfinished transaction in its checkpoint.
- Closed standard streams, non-blocking pipes, a FIFO as the script, input that comes a byte at a time,
  a line of 20 MB, and SIGINT, SIGTERM and SIGHUP with a transaction open.
- One store inside another, `.` and `..` as the store, odd names for it, a log that links within its
  folder, and a log's permissions across a checkpoint.
- 20,000 deadlocks in a row, 20,000 victims held for one transaction, and 80,000 held-back transactions
  of four clients: each under a second.
