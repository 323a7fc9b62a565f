# What the scripts share: one way to run the program, and the drawings to give it.

# Ends the script, with a message about the last command that was run.
fail() {
  echo "$ran: $1"
  exit 1
}

# Takes the exit codes that are allowed, as in '0 3', and then a command. It saves what that prints
# in the files out and err, and its exit code in `code`.
expect_exit() {
  allowed=$1
  shift
  ran=$*
  code=0
  "$@" > out 2> err || code=$?
  case " $allowed " in
    *" $code "*) ;;
    *) fail "expected exit code $allowed, but got $code: $(cat err)" ;;
  esac
}

# The exit codes that come with a verdict.
any_verdict='0 1 3 4'

# Takes an exit code, the start of a verdict and the program's arguments. It lifts the time limit,
# so that the answer doesn't depend on the machine's speed.
expect_verdict() {
  verdict_code=$1
  verdict=$2
  shift 2
  expect_exit "$verdict_code" "$PROGRAM" "$@" --time 1h
  case "$(cat err)" in
    "$verdict"*) ;;
    *) fail "expected '$verdict', but got '$(cat err)'" ;;
  esac
}

# Prints a drawing of so many columns and rows, with dots that are so many cells apart both ways.
dots() {
  awk -v width="$1" -v height="$2" -v spacing="$3" 'BEGIN {
    for (y = 0; y < height; y++) {
      for (x = 0; x < width; x++) printf (x % spacing || y % spacing) ? " " : "#"
      print ""
    }
  }'
}

# Prints a line of capitals, so many cells apart. Each line of capitals.txt has a letter, and then
# its seven rows.
letters() {
  awk -v text="$1" -v gap="$2" '{ font[substr($0, 1, 1)] = substr($0, 3) } END {
    for (y = 0; y < 7; y++) {
      row = ""
      for (i = 1; i <= length(text); i++) {
        if (i > 1) row = row substr("....", 1, gap)
        row = row substr(font[substr(text, i, 1)], 6 * y + 1, 5)
      }
      gsub(/\./, " ", row)
      print row
    }
  }' "$(dirname "$0")/capitals.txt"
}

# Centers its input in a file of spaces, of this width and height.
centered() {
  awk -v width="$1" -v height="$2" '{ rows[NR] = $0 } END {
    left = int((width - length(rows[1])) / 2)
    top = int((height - NR) / 2)
    for (y = 1; y <= height; y++) printf "%-" width "s\n", sprintf("%" left "s", "") rows[y - top]
  }'
}
