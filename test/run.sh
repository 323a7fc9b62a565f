#!/bin/sh
# Tests the output and exit codes of the built program, $PROGRAM. It runs in an empty folder.
set -e

# Runs a command, saves what it prints in the files out and err, and checks its exit code.
expect_exit() {
  expected_code=$1
  shift
  code=0
  "$@" > out 2> err || code=$?
  if [ "$code" != "$expected_code" ]; then
    echo "$*: expected exit code $expected_code, but got $code: $(cat err)"
    exit 1
  fi
}

expect_text() {
  grep -qF -- "$2" "$1" || { echo "expected '$2' in $1, but got: $(cat "$1")"; exit 1; }
}

printf '##\n#\n' > corner
printf '....\n.##.\n.#+.\n....\n' > expected
expect_exit 0 "$PROGRAM" corner --margin 1
diff expected out
expect_text err 'minimal: it holds still with 1 cell added'

printf '###\n###\n###\n' > solid
expect_exit 1 "$PROGRAM" solid
expect_text err impossible

expect_exit 2 "$PROGRAM" missing
expect_text err 'no such file or folder'

expect_exit 0 "$PROGRAM" --help
expect_text out usage

# No search completes on a row this long and a margin this wide, so only a limit or Ctrl-C ends it.
printf '%0200d\n' 0 | tr 0 '#' > bar
expect_exit 3 "$PROGRAM" bar --margin 40 --time 2s
expect_text err 'stopped early: it holds still'
expect_exit 3 timeout --preserve-status --signal INT 2 "$PROGRAM" bar --margin 40 --time 1h
expect_text err 'stopped early: it holds still'
expect_text out "$(cat bar)"
