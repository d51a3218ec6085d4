#!/bin/sh
# Long scripts take time in proportion to their length, however many messages they leave delayed.
# Each of these takes about a second.
set -eu

# Prints the lines in $2, $1 times over.
lines() { awk -v count="$1" -v text="$2" 'BEGIN { while (count-- > 0) print text }'; }

# Plays the script, and checks that $1 calls succeeded.
succeeds() {
  timeout 30 "$PROGRAM" play script > out || { printf "%s: exit code %s\n" "$2" $? >&2; exit 1; }
  test "$(grep -c ': ok, on hold' out)" = "$1"
}

lines 100000 'hold R7 at s1\nsettle s1 s2' > script
succeeds 100000 "s3 is cut off"

# While s3's requests wait in flight, no command about the other routes may pay for them.
behind_a_backlog() {
  { lines 100000 'read R1 at s3'; lines 30000 "hold R7 at s1\n$2"; } > script
  succeeds "$1" "$2"
}

behind_a_backlog 30000 'settle s1 s2'
behind_a_backlog 30000 'round s1 s2\nround s1 s2\nround s1 s2'
behind_a_backlog 0 'deliver s1 to s2\ntimeout s1'
behind_a_backlog 0 'lose s1 to all\nretry s1\ncrash s1\nrestart s1\nshow R7'
behind_a_backlog 0 'repeat s1 to s2\nlose s1 to s2\ntimeout s1'
