#!/bin/sh
# Runs the built program on large gardens. The checksums are of inscriptions that the first, untuned
# version wrote.
set -e
. "$(dirname "$0")/helpers.sh"

# Prints a maze of long corridors with few branches, from a depth-first walk.
winding() {
  awk -v w="$1" -v h="$2" 'BEGIN {
    random = 1; depth = 1; route[1] = 0; seen[0] = 1
    while (depth > 0) {
      cell = route[depth]; n = 0
      if (cell % w > 0 && !((cell - 1) in seen)) ways[n++] = cell - 1
      if (cell % w < w - 1 && !((cell + 1) in seen)) ways[n++] = cell + 1
      if (cell >= w && !((cell - w) in seen)) ways[n++] = cell - w
      if (cell < w * (h - 1) && !((cell + w) in seen)) ways[n++] = cell + w
      if (n == 0) { depth--; continue }
      random = random * 16807 % 2147483647
      to = ways[random % n]; seen[to] = 1; route[++depth] = to
      later = to > cell ? to : cell
      if (to - cell == w || cell - to == w) north[later] = 1; else west[later] = 1
    }
    for (y = 0; y <= h; y++) {
      for (x = 0; x < w; x++) printf "%s", ((y * w + x) in north) ? "+  " : "+--"
      print "+"
      if (y == h) break
      for (x = 0; x < w; x++) printf "%s", ((y * w + x) in west) ? "   " : "|  "
      print "|"
    }
  }'
}

"$PROGRAM" grow 300 300 --seed 1 > plan
round_trip "3875885593 32060"
winding 400 200 > plan
round_trip "2213804122 28481"
STET_CORES=1 "$PROGRAM" decode inscription | cmp - plan
"$PROGRAM" grow 37 9000 --seed 1 > plan
round_trip "1819797713 116741"
