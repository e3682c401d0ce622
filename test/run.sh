#!/bin/sh
# Tests the output and exit codes of the built program, $PROGRAM. It runs in an empty folder.
set -eu

# Runs a command, saves what it prints in the files out and err, and checks its exit code.
expect_exit() {
  expected_code=$1
  shift
  code=0
  "$@" > out 2> err || code=$?
  if [ "$code" != "$expected_code" ]; then
    echo "$*: expected exit code $expected_code, but got $code: $(cat err)"
    exit 1
  fi
}

expect_text() {
  grep -qF -- "$2" "$1" || { echo "expected '$2' in $1, but got: $(cat "$1")"; exit 1; }
}

printf 'create set s\nt: begin\nt: add s a\nt: commit\n' > script
expect_exit 0 "$PROGRAM" run db script
expect_text out 't: add s a -> yes'
expect_exit 0 "$PROGRAM" run db < script
expect_text out 't: add s a -> no'

expect_exit 2 "$PROGRAM" run db missing
expect_text err 'no such file or folder'

# Prints a script, and removes the store once the run has answered its first line.
remove_midway() {
  echo 'create set early'
  for _ in $(seq 300); do
    if grep -q 'created set early' out; then break; fi
    sleep 0.1
  done
  rm -r db
  printf 't: begin\nt: add s b\nt: commit\n'
}

# A run whose store is removed stops at its next write, and doesn't report that commit.
remove_midway | expect_exit 3 "$PROGRAM" run db
expect_text err 'no such file or folder'
[ "$(cat out)" = 'created set early' ] || { echo "a lost write was reported: $(cat out)"; exit 1; }

expect_exit 0 "$PROGRAM" --help
expect_text out usage
