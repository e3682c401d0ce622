# Reviews

## 2027-01-08, at af9f228
Two bugs, worst first. `commute` stands for the built program.

### 1. A run overwrites another store that takes its path
```sh
(echo 'create set old'; sleep 2) | commute run data &
sleep 1
mv data data.old
printf 'create set new\nu: begin\nu: add new z\nu: commit\n' | commute run data
wait
commute show data
```
**Right answer:** `set new: z`. The second run printed `u: committed`, and a reported commit has to
last (NOTES.md, rule 4). The first run never opened or locked that store, so it shouldn't change it.

**What it did:** `show` printed just `set old:`. The new store's contents are gone for good. Both runs
exited with 0, and printed nothing on standard error.

The same happens with `rm -r data` in place of the `mv`. It also happens through a link, with no second
run, and wipes a store that nobody was using:
```sh
printf 'create set g\nt: begin\nt: add g precious\nt: commit\n' | commute run green
mkdir blue; ln -s blue current
(echo 'create set b'; sleep 2) | commute run current &
sleep 1
ln -sfn green current
wait
commute show green    # prints `set b:`, and should print `set g: precious`
```

### 2. A long line of waiters behind one transaction takes minutes
```sh
awk 'BEGIN {
  print "create set s\nw: begin\nw: add s x"
  for (i = 0; i < 100000; i++) print "t" i ": begin\nt" i ": contains s x\nt" i ": commit"
  print "w: commit"
}' > crowd
commute run data crowd | wc -l
```
**Right answer:** its 400,003 lines within seconds. Each reader waits once, for one transaction, and
one commit frees them all. NOTES.md lets any number wait, and warns only of hundreds that wait for
hundreds. With `w: commit` ahead of the readers, the script takes 0.12 s.

**What it did:** it took 223 s. 40,000 readers took 27 s, and 20,000 took 5 s. With 100,000 and no
`w: commit`, it took 59 s. 100,000 adds of different items behind one `size` took 104 s.

### For the owner to decide
README.md or NOTES.md admits each of these but the last. I tried them, and each could hurt.
- **After a crash, one damaged byte can lose hundreds of reported commits, and bring back a dropped
  collection.** I ran 1,000 commits, a `drop` and `crash`, and changed one byte near the log's end. `show`
  lost 357 commits and the drop, called them `an unfinished write`, and exited with 0. It also rewrote
  the log, so nothing was left to salvage. Should it keep a copy of what it drops?
- **A crashed log that's cut between two writes loses commits with no warning.** With that log cut back
  to its checkpoint, `show` left out all 1,000 commits, said nothing, and exited with 0.
- **`run` starts an empty store, with no warning, in a folder whose log was deleted.**
- **Even one waiter can cost minutes.** 40,000 open transactions each added their own item to a set, and
  then committed, in 0.4 s. With one `size` waiting for them, that took 119 s. README.md gives the
  reason, but only as a cost of many waiters.
- **Workers on one queue flood the output.** 10,000 that each ran `take-first` before any committed
  printed 100 million lines, in 93 s.
- **Readers can starve a writer.** One `add` waited while 10,000 later `size` operations overtook it.
- **A script that's cut in mid-line runs what's left of the line.** `drop batch12`, less its last digit
  and its newline, dropped the empty `batch1`.

### Tried, with no bug found
- 172,000 random scripts against a serial model written for this review. They had up to nine clients and
  36 transactions, queues and bags of mostly equal items, names, conditions, all but unlimited retries,
  drops, checkpoints and crashes. Every committed answer and every reopened store matched. Nothing
  panicked, was left waiting or retried forever. This didn't check that each wait was needed.
- 200 real kills during a script that creates, drains and drops queues, with checkpoints. No reported
  drop was undone, no job was lost or doubled, and no stray file was left.
- A closed log cut at each byte, and with each byte changed: all refused. A write stopped by a limit on
  file size: no reported commit lost.
- The log file alone replaced or overwritten during a run, a log that links out of its folder, dangling
  links, and a second command through a link to a busy store: each refused or reported.
- `show` and `log` piped into `run`, a log or a folder as the script, an empty path, and a full output
  device.
- Empty names, keywords as names, `#` inside a word, escapes, control characters, and escapes for NUL or
  for invalid UTF-8.
- 100,000 queues created, drained and dropped (0.3 s), and a chain of 100,000 waits (2 s).
