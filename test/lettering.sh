#!/bin/sh
# Runs the built program, $PROGRAM, on real lettering. Without soft cells, the minimal counts are
# those that src/search.stet and src/sweep.stet reach unaided, so they check the faster methods.
set -e
. "$(dirname "$0")/helpers"

# Does what expect_verdict does, on one core and then on all of them, and expects the same output.
expect_alike() {
  (export STET_CORES=1; expect_verdict "$@")
  mv out out_alone
  mv err err_alone
  expect_verdict "$@"
  cmp out out_alone && cmp err err_alone || fail 'the answer differs on one core'
}

# Expects an early stop with no more than this many additions.
expect_at_most() {
  most=$1
  shift
  expect_alike 3 'stopped early: it holds still' "$@"
  added=$(tr -cd + < out | wc -c)
  [ "$added" -le "$most" ] || fail "$added additions is more than $most"
}

letters COOL 4 > cool
expect_alike 0 'minimal: it holds still with 58 cells added' cool --margin 6 --turns 100
expect_alike 0 'minimal: it holds still with 58 cells added' cool --margin 5 -r B36/S23 --turns 100
expect_alike 0 'minimal: it holds still with 79 cells added' \
  cool --margin 4 -r B3678/S34678 --turns 100

letters 'COOL SOUL COUSCOUS' 4 > line
expect_alike 0 'minimal: it holds still with 240 cells added' line --margin 4 --turns 200

# The usual prices are too poor for this one, and have to be refined.
letters YOYU 3 > crowded
expect_alike 0 'minimal: it holds still with 75 cells added' crowded --margin 3 --turns 100

# The first beams get stuck on this one. The sweep takes a minute to give the same count.
letters OCOCCCYOYUOY 3 > stuck
expect_alike 0 'minimal: it holds still with 192 cells added' stuck --margin 4 --turns 100

# No beam gets across this one, so its first picture has to come another way.
letters CYUYOO 3 > blocked
expect_alike 3 'stopped early: it holds still' blocked --margin 5 --turns 200

letters SLOW 2 > close
expect_alike 1 "impossible: the marked area can't hold still (lines 1 to 7, columns 2 to 8)" \
  close --margin 5 --turns 200

# Blank space around a word costs it no answer.
for case in 'UYU 3' 'VUS 2' 'YOYO 3'; do
  letters $case | centered 64 32 > spaced
  expect_alike 3 'stopped early: it holds still' spaced --turns 200
done

letters USL 2 | centered 64 64 > spaced
expect_alike 1 'impossible' spaced --turns 500

# Nor does a wide margin.
letters VI 3 > vi
letters VO 3 > vo
for margin in 20 100; do
  expect_alike 3 'stopped early: it holds still' vi --rule B36/S125 --margin $margin --turns 300
  expect_alike 3 'stopped early: it holds still' vo --rule B35/S236 --margin $margin --turns 300
done

# The search and the mender, with no bands, take ten seconds to get down to these counts.
{ letters 'COOL SOUL' 4; printf '\n\n\n\n'; letters COUSCOUS 4; } > sign
expect_at_most 231 sign --margin 4 --turns 20

cp line page
for _ in 2 3 4 5 6 7 8 9 10; do { printf '\n\n\n\n'; cat line; } >> page; done
expect_at_most 2328 page --margin 4 --turns 40

# This is examples/hello.txt, and README.md quotes these counts.
letters HELLO 2 > hello
expect_alike 0 'minimal: it holds still with 7 cells given up and 59 cells added' \
  hello --soft --margin 2 --turns 500
expect_alike 0 'minimal: it holds still with 3 cells given up and 73 cells added' \
  hello --soft --margin 3 --turns 500

# Its audit pauses many times in one column, and a limit in turns stops it there.
letters ZZSY 1 > zzsy
expect_alike 3 'stopped early: it holds still with 1 cell given up' \
  zzsy --soft --margin 10 --turns 90

# A low panel leaves one row of the margin. The count is that of the same room drawn by hand, and
# the picture holds still as it's printed.
expect_alike 0 'minimal: it holds still with 9 cells given up and 57 cells added' \
  hello --soft --margin 3 --size 64x8 --turns 500
mv out panel
expect_alike 0 'minimal: it holds still with 0 cells given up and 0 cells added' \
  panel --margin 0 --size 64x8
tr '+-' '#.' < panel | cmp - out

# A separate program that went a cell at a time found the same.
letters 'THE QUICK BROWN FOX JUMPS OVER THE LAZY DOG' 3 > fox
expect_alike 0 'minimal: it holds still with 41 cells given up and 464 cells added' \
  fox --soft --margin 2 --turns 1000

# One of its cells takes 25 additions to keep, which is too dear for the first line.
letters GIJSY 3 > dear
expect_alike 0 'minimal: it holds still with 5 cells given up and 70 cells added' \
  dear --soft --margin 2 --turns 500

# If nothing has to go, soft lettering does as well as fixed.
expect_alike 0 'minimal: it holds still with 0 cells given up and 58 cells added' \
  cool --soft --margin 6 --turns 200

# A page keeps nine in ten of its soft cells, and holds still as it's printed.
cp fox foxes
for _ in 2 3 4 5 6 7 8 9 10; do { printf '\n\n\n\n\n\n'; cat fox; } >> foxes; done
expect_alike 3 'stopped early: it holds still' foxes --soft --margin 3 --turns 400
drawn=$(tr -cd '#' < foxes | wc -c)
kept=$(tr -cd o < out | wc -c)
[ $((10 * kept)) -ge $((9 * drawn)) ] || fail "only $kept of $drawn cells are kept"
grep -q "with $((drawn - kept)) cells given up" err
mv out printed
expect_alike 0 'minimal: it holds still with 0 cells given up and 0 cells added' printed --margin 0
