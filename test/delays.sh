#!/bin/sh
# Messages delayed on other routes don't slow a command down (rule 14 of NOTES.md). So commands take
# about as long behind a backlog as the two do apart. No play here takes more than a second or two.
set -eu

# Prints the lines in $2, $1 times over.
lines() { awk -v count="$1" -v text="$2" 'BEGIN { while (count-- > 0) print text }'; }

# Prints a read at each server from s$1 to s$2.
reads() { seq -f 'read R1 at s%g' "$1" "$2"; }

fail() { printf '%s\n' "$1" >&2; exit 1; }

# Plays the script $1 into $1.out, on $servers servers. Prints the milliseconds of processor time
# that it took, which depend less on what else is running than the clock does.
play() (
  timeout 30 "$PROGRAM" play --servers "$servers" "$1" > "$1.out" || fail "$1: exit code $?"
  times > spent
  awk -F '[ms ]+' 'NR == 2 { printf "%d\n", 1000 * (60 * $1 + $2 + 60 * $3 + $4) }' spent
)

# Takes the script on standard input as the backlog, which leaves messages delayed.
delay() {
  cat > backlog
  play backlog > backlog.ms
}

# Checks that the script $1 confirmed $2 holds.
confirmed() {
  test "$(grep -c ': ok, on hold' "$1.out")" = "$2" || fail "$1: didn't confirm $2 holds"
}

# Plays the backlog, and then the lines in $2, $1 times over, as the script `both`.
behind_it() {
  lines "$1" "$2" > commands
  cat backlog commands > both
  delayed=$(cat backlog.ms)
  alone=$(play commands)
  together=$(play both)
  test "$together" -le $((3 * (delayed + alone) + 500)) ||
    fail "$2: $together ms behind the backlog, but $delayed ms and $alone ms apart"

  # It prints what its parts do. Calls that are still waiting come last, so the order differs.
  sort backlog.out commands.out > expected
  sort both.out | cmp - expected
}

servers=3

# s3 is cut off, so each hold adds to the backlog that the next one is behind.
lines 100000 'hold R7 at s1\nsettle s1 s2' | delay
confirmed backlog 100000

# s3 has requests delayed.
lines 100000 'read R1 at s3' | delay
behind_it 30000 'hold R7 at s1\nsettle s1 s2'
confirmed both 30000
behind_it 30000 'hold R7 at s1\nround s1 s2\nround s1 s2\nround s1 s2'
confirmed both 30000
behind_it 30000 'hold R7 at s1\ndeliver s1 to s2\ntimeout s1'
confirmed both 0
behind_it 30000 'hold R7 at s1\nlose s1 to all\nretry s1\ncrash s1\nrestart s1\nshow R7'
confirmed both 0
behind_it 30000 'hold R7 at s1\nrepeat s1 to s2\nlose s1 to s2\ntimeout s1'
confirmed both 0

servers=1001

# The other servers have requests delayed.
reads 3 1001 | delay
behind_it 3000 'hold R7 at s1\ndeliver s1 to s2\ntimeout s1\nlose s1 to all'
behind_it 1000 'hold R7 at s1\nrepeat s1 to s2\nlose s1 to s2\nretry s1\ncrash s1\nrestart s1'
behind_it 1000 'hold R7 at s1\nround s1 s2\nsettle s1 s2\ntimeout s1\nlose s1 to all'
behind_it 300 'hold R7 at s1\nrepeat s1 to all\ndeliver s1 to all\nshow R7'

# The same, but none of those is on its way to s1.
{ reads 3 1001; echo 'lose all to s1'; } | delay
behind_it 1000 'hold R7 at s1\ndeliver s1 to all\nrepeat all to s1\nlose all to s1\ntimeout s1'
behind_it 300 'hold R7 at s1\ndeliver s1 to all\ndeliver all to s1\ntimeout s1\nlose s1 to all'

# The cluster is split in two, and the named servers have messages delayed both ways across the gap.
majority=$(seq -s ' ' -f 's%g' 1 501)
{ reads 2 1001; echo "settle $majority"; } | delay
behind_it 100 "hold R7 at s1\nsettle $majority"
behind_it 100 "hold R7 at s1\nround $majority\nround $majority\nround $majority"
behind_it 500000 'settle s2 s3\nround s2 s3'
