#!/bin/sh
# Long scripts take time in proportion to their length, however many messages they leave delayed.
# Each of these takes about a second.
set -eu

# Prints the lines in $2, $1 times over.
lines() { awk -v count="$1" -v text="$2" 'BEGIN { while (count-- > 0) print text }'; }

# Plays the script, and checks that $1 calls succeeded.
succeeds() {
  timeout 30 "$PROGRAM" play script > out || { echo "$2: exit code $?" >&2; exit 1; }
  test "$(grep -c ': ok, on hold' out)" = "$1"
}

lines 100000 'hold R7 at s1\nsettle s1 s2' > script
succeeds 100000 "s3 is cut off"
