# Reviews

## 2027-01-07, of 8e91dcc
One minor bug, in the names that a script accepts. None was found in the servers' rules, quick reads
or the audit.

### What was tried
- 20,000 random scripts, on 1 to 5 servers, with reasons and every fault, and three in four with
  `--quick-reads`. Each transcript matched that of a model written apart from the program.
- 12,000 simulations with `--quick-reads` and up to extreme faults. All passed the audit. README.md's
  figures (194 ms to 124, and 1,591 to 1,102) are right, and the given cases all pass.
- Without the option, 5,080 scripts and 2,400 simulations printed what they did before the ticket.
- The limits of the options, names such as `for` and `all`, hidden characters, a byte-order mark,
  a script through a link or a pipe, and a full disk.
- 100,000 reels, 100,000 calls at once and 2,001 servers take 1 to 3 s, and 500,000 calls take 11 s.

### Bug
**A name can still have a blank character in it (minor).**

    printf 'release R7 at s1\nsettle\nhold R7\342\240\200 at s1\nsettle\nread R7 at s2\nsettle\n' | tmp/main play

The held reel's name ends in U+2800, the blank braille pattern, which looks like a space. NOTES.md
says that a name with a character that doesn't show is a mistake, so this should stop at line 3 with
exit code 2, as it does for a no-break space. It exits with 0. It confirms the hold on what looks
like R7, and then prints `s2#1 read R7: ok, released (v1 by s1#1)`. U+1D159 and U+13441, which are
also blank, are accepted too, and so are all three in a reason.

### For the owner to decide
Each of these was seen, and follows from a ticket or is described in README.md or NOTES.md. In the
scripts, `;` stands for a new line.

1. **Should a release lift a hold that it never found, after a clerk has read that hold?** It can if
   the hold began first. Here the release rests on s1's hold, and its server crashes before s3's hold
   is stored. s3's hold is then confirmed, and read as `on hold (v1 by s3#1)`. Once s1 is back, the
   next read says `released (v2 by s1#2)`, though nobody has asked for a release since. The rule that
   "earlier" means "began first" allows it, and the audit passes, but a clerk could ship that reel.

       hold R7 at s1; hold R7 at s3; round; round; deliver s1 to all; lose s3 to all
       deliver all to s1; release R7 at s1; round s1 s2; round s1 s2; deliver s1 to s1
       lose all to all; crash s1; retry s3; settle; read R7 at s2; settle
       restart s1; read R7 at s1; settle

2. **Should a slow read say "released" just after another has shown two holds?** Here s2#2 shows
   both holds, and then s1#3, which began before the caliper hold, shows only releases. Rule 11
   allows it, because the release began before the caliper hold was seen.

       release R7 at s1; settle; hold R7 for moisture at s1; settle
       release R7 for moisture at s3; round; round; lose all to all
       read R7 at s1; deliver s1 to s1; deliver s1 to s1; lose all to all
       hold R7 for caliper at s2; settle s1 s2; read R7 at s2; settle s1 s2; lose all to all
       retry s3; deliver s3 to s3; lose all to all; retry s1; settle s1 s3

3. **Should a release that has already lost still say `ok, released`?** Here it does so after a hold
   was confirmed and read. Reads still say "on hold", so the risk is shipping on the release's word.

       release R7 at s3; round; round; lose all to all; hold R7 at s1; settle
       read R7 at s2; settle; retry s3; settle; read R7 at s2; settle

4. **Is it all right that quick reads need the same records, where the ticket says the same status?**
   This is NOTES.md's open question. Here s1 and s2 both say "released", and with `--quick-reads` the
   read is still waiting after a round. The cost is only time, and the ticket's own rule would let a
   seen hold revert (examples/two-different-holds.txt).

       release R7 at s1; settle; release R7 at s2; settle s2 s3; lose all to all; read R7 at s1; round

5. **Should rule 6 also excuse a release that another write overtakes?** It names only a server that
   has fallen behind, but with `--servers 1`, `hold R7 at s1; round; round; release R7 at s1; settle`
   is refused. Rule 9 allows that.
6. **Will one reel ever have thousands of reasons?** Holding, releasing and reading 1,000 takes 133 MB,
   and 2,000 takes 528 MB.

## 2027-01-07, a second review, of 73b9aa4
One minor bug, in the speed of scripts with very many servers. No wrong answer was found. The code is
the same as in the review above, whose bug and questions still stand.

### What was tried
- 3,000 simulations on 1 to 12 servers, half with `--quick-reads`, replayed message by message through
  a separate model. Every message, answer, timeout, restart, tally and fingerprint was right, and the
  three levels of detail agreed. Losses, tasks and reasons come at the stated rates, and `--runs`
  prints what each seed does alone.
- About 45 odd command lines, closed standard streams, the program piped into itself, and its output
  appended to its own script.
- Scripts that are cut short, in UTF-16, or joined with a byte-order mark in the middle; ties between
  s9 and s10; reasons outside ASCII; and each example, with and without `--quick-reads`.
- 100,000 holds for different reasons, 100,000 retries, names of a megabyte, and 10,000 reads of a reel
  with 100 reasons each take a second or less. 10,000 `repeat`s of one message take 5 s, and 100,000
  runs of five calls take 14 s.

### Bug
**With very many servers, delayed messages slow down commands about other routes (minor).**

    awk 'BEGIN { for (s = 3; s <= 1001; s++) print "read R1 at s" s
      while (n++ < 3000) print "hold R7 at s1\ndeliver s1 to s2\ntimeout s1\nlose s1 to all" }' > script
    tmp/main play --servers 1001 script

The reads' requests stay in flight, and no later command is about their routes. README.md says that
such messages don't slow those commands down, so this should take about a second: the reads alone take
0.3 s, and the rest alone takes 0.5 s. It takes about a minute. The same script takes 6 s with 501
servers and 0.3 s with 101, so a cluster of a mill's size wouldn't notice.

### For the owner to decide
Each of these was seen, and README.md or NOTES.md allows it. `;` stands for a new line.

1. **Should a release that failed take effect later, after a read has shown that the hold is still
   on?** Here the moisture release is `unconfirmed`, and the next read shows both holds, so the lab
   could fairly believe that its hold stands. Then the caliper lab lifts its own hold. Its answer lists
   no other hold, and the last read shows only releases. There's no limit on how much later that can
   be. A lab that changes its mind after an unconfirmed release has to hold the reel again, even though
   it reads as on hold, and nothing tells it so.

       release R7 at s1; settle; hold R7 for moisture at s1; hold R7 for caliper at s2; settle
       release R7 for moisture at s1; round; round; deliver s1 to s1; lose all to all; crash s1
       read R7 at s2; settle; restart s1; release R7 for caliper at s1; settle; read R7 at s2; settle

2. **Should a hold say `ok, on hold` when it has already lost?** This is the gap of question 1 above,
   but it needs no crash, and the hold is the last write to be confirmed. Both releases finish while
   the hold is slow. It's then confirmed, though no server ever saves it, and the next read says
   `released (v2 by s1#2)`. Neither release found a hold, and the lab isn't told to try again.

       hold R7 at s3; round; lose all to all; release R7 at s1; settle; release R7 at s1; settle
       retry s3; settle; read R7 at s2; settle; show R7

3. **Should two spellings of one accented letter be two reels?** Names are compared exactly, so Ä as
   one character isn't A followed by a combining mark, though they print alike. This confirms a hold
   on RÄ, and then reads RÄ as released, with exit code 0. It's the same harm as a hidden character's.

       printf 'release R\303\204 at s1\nsettle\nhold RA\314\210 at s1\nsettle\nread R\303\204 at s2\nsettle\n' | tmp/main play

4. **Should an unusual line break in a comment be a mistake?** U+2028, U+2029, U+0085, a vertical tab
   and a form feed don't end a line, though some editors show them as if they did. Between two commands
   they give exit code 2, but after a comment the next command is silently skipped. This holds nothing,
   and exits with 0.

       printf '# wet\342\200\250hold R7 at s1\nsettle\nshow R7\n' | tmp/main play
