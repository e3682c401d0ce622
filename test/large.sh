#!/bin/sh
# Runs the built program, $PROGRAM, on large scripts, and kills it in the middle of one.
set -eu

fail() {
  echo "$1"
  exit 1
}

size_of() {
  printf 't: begin\nt: size %s\nt: commit\n' "$1" | "$PROGRAM" run db 2> err | sed -n 's/.* -> //p'
}

# Two transactions share a million changes to one set, and one of them is undone.
awk 'BEGIN {
  print "create set big\nann: begin\nbob: begin"
  for (i = 0; i < 500000; i++) print "ann: add big a" i "\nbob: add big b" i
  print "ann: abort\nbob: commit"
}' | "$PROGRAM" run db > out
[ "$(size_of big)" = 500000 ] || fail "the abort left the wrong size"
rm -r db

# A hundred thousand transactions are open at once, and none waits.
awk 'BEGIN {
  print "create bag wide"
  for (i = 0; i < 100000; i++) print "t" i ": begin\nt" i ": add wide " i % 1000
  for (i = 0; i < 100000; i++) print "t" i ": " (i % 2 ? "commit" : "abort")
}' | "$PROGRAM" run db > out
if grep -q waits out; then fail "adds to a bag waited"; fi
[ "$(size_of wide)" = 50000 ] || fail "the bag has the wrong size"
rm -r db

# A transaction moves a quarter of a million named jobs, loses a deadlock, and moves them again.
awk 'BEGIN {
  print "create queue jobs\ncreate set done\ncreate set flags\nann: begin"
  for (i = 0; i < 250000; i++) print "ann: add jobs " i
  print "ann: commit\nann: begin\nann: size flags\nbob: begin retries 1"
  for (i = 0; i < 250000; i++) {
    print "bob: take-first jobs as j" i "\nbob: if j" i " is-not item 7 then add done the j" i
  }
  print "ann: size done\nbob: add flags x\nbob: commit\nann: commit"
}' | "$PROGRAM" run db > out
grep -q '^bob: retrying' out || fail "the victim wasn't retried"
[ "$(size_of jobs) $(size_of done)" = "0 249999" ] || fail "the jobs weren't moved just once"
rm -r db

# Of 200,000 queues, half are kept for lines that are held back or may be retried, and later dropped.
awk 'BEGIN {
  print "create set s\nann: begin\nann: add s x\nbob: begin\nbob: size s"
  for (i = 0; i < 200000; i++) print "create queue q" i
  for (i = 0; i < 50000; i++) print "bob: first q" i
  for (; i < 100000; i++) {
    print "t" i ": begin retries 1\nt" i ": contains s " i " as it\nt" i ": if it is yes then first q" i
  }
  for (i = 0; i < 200000; i++) print "drop q" i
  print "ann: commit\nbob: commit"
  for (i = 50000; i < 100000; i++) print "t" i ": commit"
  for (i = 0; i < 200000; i++) print "drop q" i
}' | "$PROGRAM" run db > out
[ "$(grep -c 'may still use it' out)" = 100000 ] || fail "the wrong number of queues were kept"
[ "$("$PROGRAM" show db)" = "set s: x" ] || fail "some queues were never dropped"
rm -r db

# The log of a store that stays small is replaced as it grows.
awk 'BEGIN {
  print "create queue churn"
  for (i = 0; i < 100000; i++) print "t: begin\nt: add churn x\nt: take-first churn\nt: commit"
  print "crash"
}' | "$PROGRAM" run db > out || [ $? = 4 ]
[ "$(wc -c < db/log)" -le 1100000 ] || fail "the log kept growing"
rm -r db

# A kill keeps every commit that was reported, whole, and nothing of the open transaction.
: > out
awk 'BEGIN {
  print "create bag pairs\nopen: begin\nopen: add pairs x"
  for (i = 0; i < 100000000; i++) print "t: begin\nt: add pairs x\nt: add pairs x\nt: commit"
}' | "$PROGRAM" run db > out &
victim=$!
while ! grep -q committed out; do
  kill -0 "$victim"
  sleep 0.2
done
kill -9 "$victim"
wait
size=$(size_of pairs)
[ $((size % 2)) = 0 ] || fail "part of a transaction survived the kill"
[ $((size / 2)) -ge "$(grep -c committed out)" ] || fail "a reported commit was lost"
