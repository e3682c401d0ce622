#!/bin/sh
# Runs the built program, $PROGRAM, on crowds of 100,000 transactions that wait or are waited for.
# Each script takes about a second, or else minutes if the cost grows as the square of the crowd.
set -eu

# Prints the lines, which semicolons separate, once.
once() { echo "$1" | tr ';' '\n'; }

# Prints them for each of the crowd, with its number in place of each @.
each() {
  awk -v lines="$1" 'BEGIN {
    gsub(/;/, "\n", lines)
    count = split(lines, parts, "@")
    for (i = 0; i < 100000; i++) {
      for (at = 1; at < count; at++) printf "%s%d", parts[at], i
      print parts[count]
    }
  }'
}

# Runs standard input, and expects this many commits in good time.
expect_commits() {
  timeout 20 "$PROGRAM" run db > out || [ $? = 1 ] || { echo "$2: too slow, or failed"; exit 1; }
  [ "$(grep -c ': committed$' out)" = "$1" ] || { echo "$2: expected $1 commits"; exit 1; }
  grep -q waits out || { echo "$2: nobody waited"; exit 1; }
  rm -r db
}

readers() {
  once 'create set s;w: begin;w: add s x'
  each 't@: begin;t@: contains s x;t@: commit'
}

{ readers; once 'w: commit'; } | expect_commits 100001 "readers behind a writer"
readers | expect_commits 0 "readers behind a writer that never ends"
{
  once 'create set s;w: begin;w: size s'
  each 't@: begin;t@: add s @;t@: commit'
  once 'w: commit'
} | expect_commits 100001 "adds behind a size"
