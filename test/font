# The scripts' capitals.

# Prints a line of capitals, so many cells apart.
letters() {
  awk -v text="$1" -v gap="$2" 'BEGIN {
    font["A"] = "_###_ #___# #___# ##### #___# #___# #___#"
    font["B"] = "####_ #___# #___# ####_ #___# #___# ####_"
    font["C"] = "_###_ #___# #____ #____ #____ #___# _###_"
    font["D"] = "####_ #___# #___# #___# #___# #___# ####_"
    font["E"] = "##### #____ #____ ####_ #____ #____ #####"
    font["F"] = "##### #____ #____ ####_ #____ #____ #____"
    font["G"] = "_###_ #___# #____ #_### #___# #___# _###_"
    font["H"] = "#___# #___# #___# ##### #___# #___# #___#"
    font["I"] = "_###_ __#__ __#__ __#__ __#__ __#__ _###_"
    font["J"] = "__### ___#_ ___#_ ___#_ ___#_ #__#_ _##__"
    font["K"] = "#___# #__#_ #_#__ ##___ #_#__ #__#_ #___#"
    font["L"] = "#____ #____ #____ #____ #____ #____ #####"
    font["M"] = "#___# ##_## #_#_# #_#_# #___# #___# #___#"
    font["N"] = "#___# #___# ##__# #_#_# #__## #___# #___#"
    font["O"] = "_###_ #___# #___# #___# #___# #___# _###_"
    font["P"] = "####_ #___# #___# ####_ #____ #____ #____"
    font["Q"] = "_###_ #___# #___# #___# #_#_# #__#_ _##_#"
    font["R"] = "####_ #___# #___# ####_ #_#__ #__#_ #___#"
    font["S"] = "_#### #____ #____ _###_ ____# ____# ####_"
    font["T"] = "##### __#__ __#__ __#__ __#__ __#__ __#__"
    font["U"] = "#___# #___# #___# #___# #___# #___# _###_"
    font["V"] = "#___# #___# #___# #___# #___# _#_#_ __#__"
    font["W"] = "#___# #___# #___# #_#_# #_#_# #_#_# _#_#_"
    font["X"] = "#___# #___# _#_#_ __#__ _#_#_ #___# #___#"
    font["Y"] = "#___# #___# _#_#_ __#__ __#__ __#__ __#__"
    font["Z"] = "##### ____# ___#_ __#__ _#___ #____ #####"
    font[" "] = "_____ _____ _____ _____ _____ _____ _____"
    for (y = 0; y < 7; y++) {
      row = ""
      for (i = 1; i <= length(text); i++) {
        if (i > 1) row = row substr("____", 1, gap)
        row = row substr(font[substr(text, i, 1)], 6 * y + 1, 5)
      }
      gsub("_", " ", row)
      print row
    }
  }'
}

# Centers its input in a file of spaces, of this width and height.
centered() {
  awk -v width="$1" -v height="$2" '{ rows[NR] = $0 } END {
    left = int((width - length(rows[1])) / 2)
    top = int((height - NR) / 2)
    for (y = 1; y <= height; y++) printf "%-" width "s\n", sprintf("%" left "s", "") rows[y - top]
  }'
}
