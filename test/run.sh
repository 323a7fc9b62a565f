#!/bin/sh
# Tests the output and exit codes of the built program, $PROGRAM. It runs in an empty folder.
set -e
. "$(dirname "$0")/helpers"

expect_text() {
  grep -qF -- "$2" "$1" || fail "expected '$2' in $1, but got: $(cat "$1")"
}

printf '##\n#\n' > corner
printf '....\n.##.\n.#+.\n....\n' > expected
expect_exit 0 "$PROGRAM" corner --margin 1
diff expected out
expect_text err 'minimal: it holds still with 1 cell added'

printf '###\n###\n###\n' > solid
expect_exit 1 "$PROGRAM" solid
expect_text err impossible

expect_exit 2 "$PROGRAM" missing
expect_text err 'no such file or folder'

expect_exit 0 "$PROGRAM" --help
expect_text out usage

# No search completes on a row this long and a margin this wide, so only a limit or Ctrl-C ends it.
printf '%0200d\n' 0 | tr 0 '#' > bar
expect_exit 3 "$PROGRAM" bar --margin 40 --time 2s
expect_text err 'stopped early: it holds still'
expect_exit 3 timeout --preserve-status --signal INT 2 "$PROGRAM" bar --margin 40 --time 1h
expect_text err 'stopped early: it holds still'
expect_text out "$(cat bar)"
