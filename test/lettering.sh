#!/bin/sh
# Runs the built program, $PROGRAM, on real lettering. The counts are those of the first version of
# the program, which had only the search, the sweep and the mender.
set -e

# Prints a line of capitals, so many cells apart.
letters() {
  awk -v text="$1" -v gap="$2" 'BEGIN {
    font["C"] = "_###_ #___# #____ #____ #____ #___# _###_"
    font["L"] = "#____ #____ #____ #____ #____ #____ #####"
    font["O"] = "_###_ #___# #___# #___# #___# #___# _###_"
    font["S"] = "_#### #____ #____ _###_ ____# ____# ####_"
    font["U"] = "#___# #___# #___# #___# #___# #___# _###_"
    font["W"] = "#___# #___# #___# #_#_# #_#_# #_#_# _#_#_"
    font["Y"] = "#___# #___# _#_#_ __#__ __#__ __#__ __#__"
    font[" "] = "_____ _____ _____ _____ _____ _____ _____"
    for (y = 0; y < 7; y++) {
      row = ""
      for (i = 1; i <= length(text); i++) {
        if (i > 1) row = row substr("____", 1, gap)
        row = row substr(font[substr(text, i, 1)], 6 * y + 1, 5)
      }
      gsub("_", " ", row)
      print row
    }
  }'
}

# Expects the start of this verdict, and the same output on one core as on all of them.
expect_verdict() {
  expected=$1
  shift
  "$PROGRAM" "$@" --time 1h > out 2> err || true
  case "$(cat err)" in
    "$expected"*) ;;
    *) echo "$*: expected '$expected', but got '$(cat err)'"; exit 1 ;;
  esac
  STET_CORES=1 "$PROGRAM" "$@" --time 1h > alone 2> alone_err || true
  cmp out alone
  cmp err alone_err
}

# Expects an early stop with no more than this many additions.
expect_at_most() {
  most=$1
  shift
  expect_verdict 'stopped early: it holds still' "$@"
  added=$(tr -cd + < out | wc -c)
  [ "$added" -le "$most" ] || { echo "$*: $added additions is more than $most"; exit 1; }
}

letters COOL 4 > cool
expect_verdict 'minimal: it holds still with 58 cells added' cool --margin 6 --turns 100
expect_verdict 'minimal: it holds still with 58 cells added' cool --margin 5 -r B36/S23 --turns 100
expect_verdict 'minimal: it holds still with 79 cells added' cool --margin 4 -r B3678/S34678 --turns 100

letters 'COOL SOUL COUSCOUS' 4 > line
expect_verdict 'minimal: it holds still with 240 cells added' line --margin 4 --turns 200

# The usual prices are too poor for this one, and have to be refined.
letters YOYU 3 > crowded
expect_verdict 'minimal: it holds still with 75 cells added' crowded --margin 3 --turns 100

# The first beams get stuck on this one. The sweep takes a minute to give the same count.
letters OCOCCCYOYUOY 3 > stuck
expect_verdict 'minimal: it holds still with 192 cells added' stuck --margin 4 --turns 100

# No beam gets across this one, so its first picture has to come another way.
letters CYUYOO 3 > blocked
expect_verdict 'stopped early: it holds still' blocked --margin 5 --turns 200

letters SLOW 2 > close
expect_verdict "impossible: the marked area can't hold still (lines 1 to 7, columns 2 to 8)" \
  close --margin 5 --turns 200

# These are what the first version had after ten seconds.
{ letters 'COOL SOUL' 4; printf '\n\n\n\n'; letters COUSCOUS 4; } > sign
expect_at_most 231 sign --margin 4 --turns 20

cp line page
for _ in 2 3 4 5 6 7 8 9 10; do { printf '\n\n\n\n'; cat line; } >> page; done
expect_at_most 2328 page --margin 4 --turns 40
