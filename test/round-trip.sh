#!/bin/sh
# Runs the built program on a garden of the spec's size, and on some far larger ones.
set -e
carved=$(dirname "$0")/carved

# Thirty cells on a side takes seconds at most.
timeout 5 "$PROGRAM" encode "$carved/thirty.plan" > inscription
fold -w 62 inscription | cmp - "$carved/thirty.inscription"
timeout 5 "$PROGRAM" decode "$carved/thirty.inscription" > decoded
cmp decoded "$carved/thirty.plan"

# Takes the width, the height and the number of letters in the header.
check() {
  "$PROGRAM" grow "$1" "$2" --seed 1 > plan
  "$PROGRAM" encode < plan > inscription
  "$PROGRAM" decode < inscription > decoded
  cmp plan decoded

  # The base-26 digits in the number of mazes, from the eigenvalues of the grid's Laplacian.
  digits=$(awk -v w="$1" -v h="$2" 'BEGIN {
    pi = atan2(0, -1)
    for (i = 0; i < w; i++) for (j = 0; j < h; j++)
      if (i + j > 0) total += log(4 * sin(pi * i / (2 * w)) ^ 2 + 4 * sin(pi * j / (2 * h)) ^ 2)
    print int((total - log(w * h)) / log(26)) + 1
  }')
  letters=$(tr -d '\n' < inscription | wc -c)
  echo "$1 by $2: $letters letters, for $digits digits and a header of $3"
  [ "$letters" -eq $((digits + $3)) ]
}

check 1 100000 6
check 200000 3 6
check 200 150 5

# A long inscription is the likeliest to show that the rounding has changed.
[ "$(cksum < inscription)" = "2004584006 10650" ]
