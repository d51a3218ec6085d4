#!/bin/sh
# Runs the built program, $PROGRAM, in an empty folder. It exits with 1 if a run breaks a rule.
set -eu

printf 'hold R7 at s1\nsettle s1 s2\ncrash s1\nread R7 at s3\nsettle\n' > script
"$PROGRAM" play script > out
grep -qxF 's3#1 read R7: ok, on hold (v1 by s1#1)' out

# Two processes print the same transcript for the same seed.
"$PROGRAM" simulate --seed 7 --messages > first
"$PROGRAM" simulate --seed 7 --messages > second
cmp first second

sweep() {
  "$PROGRAM" simulate "$@" > out
  grep -q '^No rule was broken' out
}

sweep --runs 500
sweep --runs 500 --servers 3 --reels 1 --loss 40 --crashes 50
sweep --runs 200 --servers 4 --reels 1 --repeats 80 --late 40
sweep --calls 100000 --reels 1000
sweep --servers 501
sweep --runs 500 --servers 3 --reels 1 --reasons 2 --loss 30 --late 20 --crashes 40
sweep --calls 2000 --reels 1 --reasons 1000
sweep --quick-reads --runs 500
sweep --quick-reads --runs 500 --servers 3 --reels 1 --reasons 2 --loss 30 --late 20 --crashes 40
sweep --quick-reads --runs 200 --servers 4 --reels 1 --repeats 80 --late 40
sweep --quick-reads --servers 501
sweep --quick-reads --calls 2000 --reels 1 --reasons 1000

# The audit passes a run in which every call times out, so count the successes too.
sweep --servers 501 --calls 20 --loss 0 --late 0 --crashes 0
grep -q '^seed 1: 20 of 20 calls succeeded' out
