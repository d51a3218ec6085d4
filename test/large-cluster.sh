#!/bin/sh
# With 1,001 servers, commands take about as long behind delayed messages as the two do apart.
set -eu

# Prints the lines in $2, $1 times over.
lines() { awk -v count="$1" -v text="$2" 'BEGIN { while (count-- > 0) print text }'; }

# Prints a read at each server from s$1 to s$2.
reads() { seq -f 'read R1 at s%g' "$1" "$2"; }

fail() { printf '%s\n' "$1" >&2; exit 1; }

# Plays the script $1 into $1.out. Prints the milliseconds of processor time that it took, which
# depend less on what else is running than the clock does.
play() (
  timeout 60 "$PROGRAM" play --servers 1001 "$1" > "$1.out" || fail "$1: exit code $?"
  times > spent
  awk -F '[ms ]+' 'NR == 2 { printf "%d\n", 1000 * (60 * $1 + $2 + 60 * $3 + $4) }' spent
)

# Takes the script on standard input as the backlog, which leaves messages delayed.
delay() {
  cat > backlog
  play backlog > backlog.ms
}

# Plays the backlog, and then the lines in $2, $1 times over.
behind_it() {
  lines "$1" "$2" > commands
  cat backlog commands > both
  delayed=$(cat backlog.ms)
  alone=$(play commands)
  together=$(play both)
  test "$together" -le $((3 * (delayed + alone) + 500)) ||
    fail "$2: $together ms behind the backlog, but $delayed ms and $alone ms apart"

  # It prints what its parts do. Calls that are still waiting come last, so the order differs.
  sort backlog.out commands.out > expected
  sort both.out | cmp - expected
}

# The other servers have requests delayed.
reads 3 1001 | delay
behind_it 3000 'hold R7 at s1\ndeliver s1 to s2\ntimeout s1\nlose s1 to all'
behind_it 1000 'hold R7 at s1\nrepeat s1 to s2\nlose s1 to s2\nretry s1\ncrash s1\nrestart s1'
behind_it 1000 'hold R7 at s1\nround s1 s2\nsettle s1 s2\ntimeout s1\nlose s1 to all'
behind_it 300 'hold R7 at s1\nrepeat s1 to all\ndeliver s1 to all\nshow R7'

# The same, but none of those is on its way to s1.
{ reads 3 1001; echo 'lose all to s1'; } | delay
behind_it 1000 'hold R7 at s1\ndeliver s1 to all\nrepeat all to s1\nlose all to s1\ntimeout s1'
behind_it 300 'hold R7 at s1\ndeliver s1 to all\ndeliver all to s1\ntimeout s1\nlose s1 to all'

# The cluster is split in two, and the named servers have messages delayed both ways across the gap.
majority=$(seq -s ' ' -f 's%g' 1 501)
{ reads 2 1001; echo "settle $majority"; } | delay
behind_it 100 "hold R7 at s1\nsettle $majority"
behind_it 100 "hold R7 at s1\nround $majority\nround $majority\nround $majority"
behind_it 500000 'settle s2 s3\nround s2 s3'
