# Draws the scripts' lettering. Each line of capitals.txt has a letter, and then its seven rows.

# Prints a line of capitals, so many cells apart.
letters() {
  awk -v text="$1" -v gap="$2" '{ font[substr($0, 1, 1)] = substr($0, 3) } END {
    for (y = 0; y < 7; y++) {
      row = ""
      for (i = 1; i <= length(text); i++) {
        if (i > 1) row = row substr("....", 1, gap)
        row = row substr(font[substr(text, i, 1)], 6 * y + 1, 5)
      }
      gsub(/\./, " ", row)
      print row
    }
  }' "$(dirname "$0")/capitals.txt"
}

# Centers its input in a file of spaces, of this width and height.
centered() {
  awk -v width="$1" -v height="$2" '{ rows[NR] = $0 } END {
    left = int((width - length(rows[1])) / 2)
    top = int((height - NR) / 2)
    for (y = 1; y <= height; y++) printf "%-" width "s\n", sprintf("%" left "s", "") rows[y - top]
  }'
}
