#!/bin/sh
# Tests that the built program, $PROGRAM, ends within a second of being told to, with an answer.
# It goes by the clock, so it's meant for the optimized build that --thorough makes.
set -e
. "$(dirname "$0")/helpers"

# Expects a command to print a verdict and its picture or map. One that's killed for being late has
# exit code 137.
expect_answer() {
  expect_exit "$any_verdict" "$@"
  [ -s out ] && [ -s err ] || fail 'its picture or its verdict is missing'
}

# Both take a number of seconds, and then the program's arguments.
expect_stop_at_limit() {
  seconds=$1
  shift
  expect_answer timeout --signal KILL $((seconds + 1)) "$PROGRAM" "$@" --time "${seconds}s"
}

expect_stop_at_ctrl_c() {
  seconds=$1
  shift
  expect_answer timeout --preserve-status --signal INT --kill-after 1 "$seconds" \
    "$PROGRAM" "$@" --time 1h
}

letters ZZSY 1 > zzsy
expect_stop_at_limit 1 zzsy --soft --margin 10

export STET_CORES=1
expect_stop_at_limit 3 zzsy --soft --margin 10
expect_stop_at_ctrl_c 2 zzsy --soft --margin 10

# Soft words give the audit its hardest columns.
for case in 'SP 2 8 B34/S34' 'OB 2 6 B3/S23' 'WFCNAV 3 8 B34/S34' 'MBVS 2 9 B36/S23'; do
  set -- $case
  letters "$1" "$2" > word
  expect_stop_at_limit 2 word --soft --margin "$3" --rule "$4"
done

# A million cells, in each shape that has its own methods, and in the one that's slowest to set up.
for shape in '998 998' '17855 54' '35712 26' '99998 8' '1 333331'; do
  dots $shape 8 > field
  expect_stop_at_limit 1 field --margin 1
  expect_stop_at_ctrl_c 1 field --margin 1 --soft
done

# Under B1, one propagation runs right across the margin.
printf '#\n' > dot
expect_stop_at_limit 1 dot --margin 499 --rule B1/S012345678

# Ctrl-C doesn't lose an answer that's being set up, checked or printed. The canvas is large so that
# each of those takes a while.
for seconds in 0.2 0.4; do
  expect_answer timeout --preserve-status --signal INT "$seconds" \
    "$PROGRAM" dot --margin 4999 --turns 10
done

timeout --signal INT 1 "$PROGRAM" dot --size 2000x2000 2> err | { sleep 1.3; cat > out; }
[ "$(wc -l < out)" -eq 2000 ] || { echo 'Ctrl-C cut the picture short'; exit 1; }
