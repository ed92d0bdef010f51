#!/bin/sh
# Runs the built program on gardens at the limit of 4,000,000 cells, and on plans just past it.
set -e
. "$(dirname "$0")/helpers.sh"

# Prints the plan of a comb, given its width and height.
comb() {
  awk -v w="$1" -v h="$2" 'BEGIN {
    for (y = 0; y <= h; y++) {
      for (x = 0; x < w; x++) printf "%s", (y > 0 && y < h) ? "+  " : "+--"
      print "+"
      if (y == h) break
      for (x = 0; x < w; x++) printf "%s", (y == 0 && x > 0) ? "   " : "|  "
      print "|"
    }
  }'
}

# Indents a plan, and puts a blank line above it and after every line.
pasted() {
  awk 'BEGIN { print "" } { print "\t  " $0; print "" }'
}

# Takes a name for the case, what the refusal has to say, and the program's arguments.
refused() {
  name=$1 expected=$2 status=0
  shift 2
  timeout 20 "$PROGRAM" "$@" > output 2> message || status=$?
  if [ "$status" -ne 1 ] || [ -s output ] || ! grep -q "$expected" message; then
    echo "$* ($name): expected $expected, but got exit $status, $(cat message)"
    exit 1
  fi
}

# Takes a width, a height and any filter for the plan.
too_large() {
  comb "$1" "$2" | ${3:-cat} > plan
  for command in draw encode; do refused "$1 by $2" 4,000,000 "$command" plan; done
}

# Takes a sed script that makes a slip in the file `plan`, and what the refusal has to say.
slipped() {
  sed "$1" plan | refused "after $1" "$2" encode
}

# Takes a width, a height and the inscription's checksum, from before there was a limit.
accepted() {
  "$PROGRAM" grow "$1" "$2" --seed 1 > plan
  "$PROGRAM" draw plan > /dev/null
  round_trip "$3"
  pasted < plan | "$PROGRAM" encode | cmp - inscription
}

too_large 2001 2000
too_large 1 4000001
too_large 4000001 1
too_large 1 4000001 pasted

# The size is reported before a fault in the drawing.
comb 2001 2000 > plan
slipped '1s/-/x/' 4,000,000
slipped '5s/.*//' 4,000,000
slipped '$a Thanks' 4,000,000

# Lines that are no part of a plan count toward its size.
comb 2000 2000 > plan
slipped '$a Thanks,\nAnn' 4,000,000

# One slip doesn't make a plan at the limit too large.
comb 1 4000000 > plan
slipped '1i My maze' 'line 1, column 1:'
slipped '1s/^/My maze\n\n/' 'line 1, column 1:'
slipped '$a Thanks' 'line 8000002, column 1:'
slipped '$d' 'after line 8000000$'
comb 2000 2000 | sed G > plan
slipped '1s/-/--/' 'line 1, column 4:'
slipped '7999s/^|/+/' 'line 7999, column 4:'
slipped '7999y/ /-/' 'line 7999, column 2:'

accepted 1 4000000 "321908010 9"
accepted 4000000 1 "2413574587 9"
accepted 16 250000 "2257210045 1362928"

# The largest square is far too slow to encode here.
"$PROGRAM" grow 2000 2000 --seed 1 > plan
"$PROGRAM" draw plan > picture
pasted < plan | "$PROGRAM" draw | cmp - picture

# Neither an indent nor blank lines count toward the limit. Each line of cells here is empty.
awk 'BEGIN { for (y = 0; y < 4000000; y++) print "+  +\n"; print "+  +" }' > plan
"$PROGRAM" encode plan > inscription
pasted < plan | "$PROGRAM" encode | cmp - inscription

head -c 20000000 /dev/zero | tr '\0' ' ' > indent
tr ' ' '\n' < indent > blanks
for line in '+--+' '|  |' '+--+'; do cat blanks indent; echo "$line"; done > plan
[ "$(timeout 20 "$PROGRAM" encode plan)" = AAA ]
