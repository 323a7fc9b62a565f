#!/bin/sh
# Tests that if the built program, $PROGRAM, soon has a picture of a word at margin 4, it has one
# within ten times as many turns at a wider margin.
set -e
. "$(dirname "$0")/helpers"

# Takes a number of turns, and then the program's other arguments.
has_picture() {
  turns=$1
  shift
  expect_exit "$any_verdict" "$PROGRAM" word "$@" --turns "$turns"
  [ "$code" = 0 ] || [ "$code" = 3 ]
}

# Sets `picked` to one of its arguments. It's the same on every machine.
seed=1
pick() {
  seed=$((seed * 48271 % 2147483647))
  shift $((seed % $#))
  picked=$1
}

tried=0
for _ in $(seq 100); do
  text=
  for _ in 1 2 3; do pick C I L O S U V Y Z; text=$text$picked; done
  pick 3 4; gap=$picked
  pick B35/S236 B35/S236 B36/S125 B357/S1358 B34/S34 B3/S23; rule=$picked
  pick 5 6 8 11 15 20 40 100; margin=$picked
  letters "$text" "$gap" > word
  has_picture 40 --rule "$rule" --margin 4 || continue

  tried=$((tried + 1))
  has_picture 40 --rule "$rule" --margin "$margin" ||
    has_picture 400 --rule "$rule" --margin "$margin" ||
    fail "no picture of $text at gap $gap: $(cat err)"
done

[ "$tried" -ge 40 ] || { echo "only $tried words had a picture at margin 4"; exit 1; }
