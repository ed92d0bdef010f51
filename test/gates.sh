#!/bin/sh
# Runs the built program on gated gardens, up to the longest outer hedge that there can be.
set -e
. "$(dirname "$0")/helpers.sh"

# Takes the inscription's checksum, for the file `plan`.
check() {
  "$PROGRAM" draw plan > picture
  if grep -q ' $' plan picture; then echo "a line ends in a blank"; exit 1; fi
  round_trip "$1"
}

# Takes a number of gates, the letters in the header and the checksum. The gates run down the west
# side of a 1 by 4,000,000 corridor, and then down the east.
corridor() {
  awk -v g="$1" -v h=4000000 'BEGIN {
    for (y = 0; y < h; y++) {
      print (y == 0 ? "+--+" : "+  +")
      print (y + h < g ? "" : y < g ? "   |" : "|  |")
    }
    print "+--+"
  }' > plan
  check "$3"

  # The base-26 digits in the number of ways to choose the gates.
  digits=$(awk -v g="$1" 'BEGIN {
    for (i = 0; i < g; i++) total += log((8000002 - i) / (i + 1))
    print int(total / log(26)) + 1
  }')
  letters=$(tr -d '\n' < inscription | wc -c)
  echo "$1 gates: $letters letters, for $digits digits and a header of $2"
  [ "$letters" -eq $((digits + $2)) ]
}

"$PROGRAM" grow 30 30 --seed 1 --gates N1,S30 > plan
check "2993862568 316"
"$PROGRAM" grow 200 150 --seed 1 --gates N100,E1,S200,W75 > plan
check "3568705751 10659"
"$PROGRAM" grow 4000000 1 --seed 1 --gates N4000000,E1,S1 > plan
check "1358116232 25"

corridor 1 9 "3141452936 15"
corridor 4000000 14 "4136631633 1701982"
corridor 8000000 15 "2635481087 26"
