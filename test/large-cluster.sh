#!/bin/sh
# With 1,001 servers, commands take about as long behind delayed messages as the two do apart.
set -eu

# Prints the lines in $2, $1 times over.
lines() { awk -v count="$1" -v text="$2" 'BEGIN { while (count-- > 0) print text }'; }

# Prints a read at each server from s$1 to s$2.
reads() { seq -f 'read R1 at s%g' "$1" "$2"; }

fail() { printf '%s\n' "$1" >&2; exit 1; }

# Plays the script $1 into $1.out. Prints the milliseconds of processor time that it took, which
# depend less on what else is running than the clock does.
play() (
  timeout 60 "$PROGRAM" play --servers 1001 "$1" > "$1.out" || fail "$1: exit code $?"
  times > spent
  awk -F '[ms ]+' 'NR == 2 { printf "%d\n", 1000 * (60 * $1 + $2 + 60 * $3 + $4) }' spent
)

# Plays the script $1, which leaves messages delayed, and then the lines in $3, $2 times over.
behind() {
  lines "$2" "$3" > commands
  cat "$1" commands > both
  delayed=$(play "$1")
  alone=$(play commands)
  together=$(play both)
  test "$together" -le $((3 * (delayed + alone) + 500)) ||
    fail "$3: $together ms behind $1, but $delayed ms and $alone ms apart"

  # It prints what its parts do. Calls that are still waiting come last, so the order differs.
  sort "$1.out" commands.out > expected
  sort both.out | cmp - expected
}

reads 3 1001 > others
behind others 3000 'hold R7 at s1\ndeliver s1 to s2\ntimeout s1\nlose s1 to all'
