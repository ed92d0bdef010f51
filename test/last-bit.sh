#!/bin/sh
# Compares the tuned probabilities with the plain version's, on real threads and in optimized code.
# An ordinary test has neither, and a script that's written in Stet isn't optimized.
set -e
here=$PWD
(cd "$(dirname "$0")/.." && stet build checks/last_bit.stet -o "$here/last_bit")
./last_bit
