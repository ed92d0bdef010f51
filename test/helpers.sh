# Steps that the scripts share. This file isn't run by itself, since it doesn't name an interpreter.

# Encodes the file `plan` to the file `inscription`, and expects that to decode to the same plan.
# Takes the inscription's checksum. If that differs, the format has changed: mend the code, and not
# the checksum.
round_trip() {
  "$PROGRAM" encode plan > inscription
  [ "$(cksum < inscription)" = "$1" ] || { echo "expected $1, not $(cksum < inscription)"; exit 1; }
  "$PROGRAM" decode inscription | cmp - plan
}
