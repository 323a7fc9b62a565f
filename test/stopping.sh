#!/bin/sh
# Tests that the built program, $PROGRAM, ends within a second of being told to, with an answer.
set -e
. "$(dirname "$0")/font"

# Fails unless a run's exit code is that of a verdict. One that was killed for being late has 137.
expect_answer() {
  code=0
  "$@" > out 2> err || code=$?
  case $code in
    0 | 1 | 3 | 4) [ -s out ] && [ -s err ] && return ;;
  esac
  echo "$*: exit code $code: $(cat err)"
  exit 1
}

# Both take a number of seconds, and then the program's arguments.
expect_stop_at_limit() {
  seconds=$1
  shift
  expect_answer timeout --signal KILL $((seconds + 1)) "$PROGRAM" "$@" --time "${seconds}s"
}

expect_stop_at_ctrl_c() {
  seconds=$1
  shift
  expect_answer timeout --preserve-status --signal INT --kill-after 1 "$seconds" \
    "$PROGRAM" "$@" --time 1h
}

letters ZZSY 1 > zzsy
expect_stop_at_limit 1 zzsy --soft --margin 10

export STET_CORES=1
expect_stop_at_limit 3 zzsy --soft --margin 10
expect_stop_at_ctrl_c 2 zzsy --soft --margin 10
