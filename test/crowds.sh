#!/bin/sh
# Runs the built program, $PROGRAM, on crowds of 100,000 transactions that wait or are waited for.
# Each script takes about a second, or else minutes if the cost grows as the square of the crowd.
set -eu

# Prints the lines, which semicolons separate, once.
once() { echo "$1" | tr ';' '\n'; }

# Prints them for each of the crowd, with its number in place of each @.
each() {
  awk -v lines="$1" 'BEGIN {
    gsub(/;/, "\n", lines)
    count = split(lines, parts, "@")
    for (i = 0; i < 100000; i++) {
      for (at = 1; at < count; at++) printf "%s%d", parts[at], i
      print parts[count]
    }
  }'
}

# Runs standard input, and expects this many commits in good time.
expect_commits() {
  timeout 20 "$PROGRAM" run db > out || [ $? = 1 ] || { echo "$2: too slow, or failed"; exit 1; }
  [ "$(grep -c ': committed$' out)" = "$1" ] || { echo "$2: expected $1 commits"; exit 1; }
  grep -q waits out || { echo "$2: nobody waited"; exit 1; }
  rm -r db
}

readers() {
  once 'create set s;w: begin;w: add s x'
  each 't@: begin;t@: contains s x;t@: commit'
}

{ readers; once 'w: commit'; } | expect_commits 100001 "readers behind a writer"
readers | expect_commits 0 "readers behind a writer that never ends"
{
  once 'create set s;w: begin;w: size s'
  each 't@: begin;t@: add s @;t@: commit'
  once 'w: commit'
} | expect_commits 100001 "adds behind a size"

# Each line is a kind of collection, an operation, another that waits for it, and an ending. Others
# come and go meanwhile, and the whole crowd holds its locks at once when it's let through.
while IFS=, read -r kind held asked ending; do
  {
    once "create $kind c;w: begin;w: $held"
    each "t@: begin;t@: $asked;t@: commit;u: begin;u: contains c other;u: commit"
    once "w: $ending"
  } | expect_commits 200001 "a $kind's $asked, behind $held"
done <<'END'
set,add c x,add c x,abort;w: begin;w: commit
set,add c x,size c,commit
bag,add c x,count c x,commit
bag,add c x,remove c x,commit
bag,size c,add c x,commit
queue,add c x,first c,commit
queue,add c x,take-first c,abort;w: begin;w: commit
queue,add c y,add c x,commit
END

{
  once 'create set s'
  each 'w@: begin;w@: add s @;t@: begin;t@: contains s @;t@: commit'
  each 'w@: commit'
} | expect_commits 200000 "a reader behind each writer"

{
  once 'create set s'
  each 't@: begin;t@: add s @'
  once 'r: begin;r: size s;r: commit'
  each 't@: commit'
} | expect_commits 100001 "a size behind adds"

# Each line is a kind of collection, the item that it has 100,000 adds of, the crowd's operation,
# one that has to wait for them all, and how they end.
while IFS=, read -r kind item held asked ending; do
  {
    once "create $kind c;w: begin"
    each "w: add c $item"
    once 'w: add c last;w: commit'
    each "t@: begin;t@: $held"
    once "r: begin;r: $asked;r: commit"
    each "t@: $ending"
  } | expect_commits 100002 "a $kind's $asked, behind a crowd's $held"
done <<'END'
set,@,remove c @,size c,abort;u: begin;u: commit
set,x,contains c x,remove c x,commit
set,x,size c,add c y,commit
bag,y,add c x,count c x,commit
bag,y,add c x,remove c x,abort;u: begin;u: commit
bag,x,remove c x,contains c x,commit
queue,y,add c x,add c y,commit
queue,x,take-first c,first c,commit
END

{
  once 'create set s;create set other;r: begin;r: add other x;u: begin;u: size other;u: commit'
  once 'w: begin;w: add s x;r: size s;r: commit'
  each 't@: begin;t@: add s @'
  each 't@: commit'
  once 'w: commit'
} | expect_commits 100003 "adds that overtake a size, which is itself waited for"
