#!/bin/sh
# Runs the built program, $PROGRAM, on large drawings. The limits are in turns, so that the answers
# don't depend on the machine's speed.
set -e
. "$(dirname "$0")/helpers"

# A line that's 100,000 cells long. The dots are too far apart to share cells, and each needs three.
dots 100000 1 10 > line
expect_verdict 0 'minimal: it holds still with 30,000 cells added' line --turns 5000
expect_verdict 0 'minimal: it holds still with 0 cells given up and 30,000 cells added' \
  line --soft --turns 5000

# Four million cells, which is too many to show that the picture is minimal. It's then read back.
dots 2000 2000 10 > field
expect_verdict 3 'stopped early: it holds still with 120,000 cells added' field --turns 1500
mv out picture
expect_verdict 0 'minimal: it holds still with 0 cells added' picture --margin 0 --turns 500

# It's too large for a triage too, but it needs none to know that nothing gives up fewer than 0.
expect_verdict 3 \
  'stopped early: it holds still with 0 cells given up and 120,000 cells added, but fewer may be added' \
  field --soft --turns 1500

printf ' #\n###\n #\n' >> field
expect_verdict 1 "impossible: the marked area can't hold still (line 2002, column 2)" field

# The cross is last, so the mender has to trim its way past every dot to find the best cell to lose.
expect_verdict 3 'stopped early: it holds still with 1 cell given up and 120,000 cells added' \
  field --soft --turns 6000

printf '#\n' > dot
expect_verdict 0 'minimal: it holds still with 3 cells added' dot --margin 1000 --turns 1000

# The largest canvas, by its margin and by its panel.
printf '##\n##\n' > block
expect_verdict 1 'impossible: under a rule with B0' block --margin 4999 --rule B03/S23
expect_verdict 0 'minimal: it holds still with 0 cells added' block --margin 65535 --size 10000x10000

# The largest panel, and the widest margin cut down to a low one.
expect_verdict 0 'minimal: it holds still with 3 cells added' dot --size 10000x10000 --turns 1000
awk 'length($0) != 10000 || index($0, "#") != (NR == 5000 ? 5000 : 0) { bad = 1 }
  END { exit bad || NR != 10000 }' out || fail 'the dot is not in the middle'
expect_verdict 0 'minimal: it holds still with 3 cells added' \
  dot --margin 65535 --size 10000x2 --turns 1000
