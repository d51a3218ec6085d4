# Reviews

## 2027-01-07, of 8e91dcc
One minor bug, in the names that a script accepts. None was found in the servers' rules, quick reads
or the audit.

### What was tried
- 20,000 random scripts, on 1 to 5 servers, with reasons and every fault, and three in four with
  `--quick-reads`. Each transcript matched that of a model written apart from the program.
- 12,000 simulations with `--quick-reads` and up to extreme faults. All passed the audit. README.md's
  figures (194 ms to 124, and 1,591 to 1,102) are right, and the given cases all pass.
- Without the option, 5,080 scripts and 2,400 simulations printed what they did before the ticket.
- The limits of the options, names such as `for` and `all`, hidden characters, a byte-order mark,
  a script through a link or a pipe, and a full disk.
- 100,000 reels, 100,000 calls at once and 2,001 servers take 1 to 3 s, and 500,000 calls take 11 s.

### Bug
**A name can still have a blank character in it (minor).**

    printf 'release R7 at s1\nsettle\nhold R7\342\240\200 at s1\nsettle\nread R7 at s2\nsettle\n' | tmp/main play

The held reel's name ends in U+2800, the blank braille pattern, which looks like a space. NOTES.md
says that a name with a character that doesn't show is a mistake, so this should stop at line 3 with
exit code 2, as it does for a no-break space. It exits with 0. It confirms the hold on what looks
like R7, and then prints `s2#1 read R7: ok, released (v1 by s1#1)`. U+1D159 and U+13441, which are
also blank, are accepted too, and so are all three in a reason.

### For the owner to decide
Each of these was seen, and follows from a ticket or is described in README.md or NOTES.md. In the
scripts, `;` stands for a new line.

1. **Should a release lift a hold that it never found, after a clerk has read that hold?** It can if
   the hold began first. Here the release rests on s1's hold, and its server crashes before s3's hold
   is stored. s3's hold is then confirmed, and read as `on hold (v1 by s3#1)`. Once s1 is back, the
   next read says `released (v2 by s1#2)`, though nobody has asked for a release since. The rule that
   "earlier" means "began first" allows it, and the audit passes, but a clerk could ship that reel.

       hold R7 at s1; hold R7 at s3; round; round; deliver s1 to all; lose s3 to all
       deliver all to s1; release R7 at s1; round s1 s2; round s1 s2; deliver s1 to s1
       lose all to all; crash s1; retry s3; settle; read R7 at s2; settle
       restart s1; read R7 at s1; settle

2. **Should a slow read say "released" just after another has shown two holds?** Here s2#2 shows
   both holds, and then s1#3, which began before the caliper hold, shows only releases. Rule 11
   allows it, because the release began before the caliper hold was seen.

       release R7 at s1; settle; hold R7 for moisture at s1; settle
       release R7 for moisture at s3; round; round; lose all to all
       read R7 at s1; deliver s1 to s1; deliver s1 to s1; lose all to all
       hold R7 for caliper at s2; settle s1 s2; read R7 at s2; settle s1 s2; lose all to all
       retry s3; deliver s3 to s3; lose all to all; retry s1; settle s1 s3

3. **Should a release that has already lost still say `ok, released`?** Here it does so after a hold
   was confirmed and read. Reads still say "on hold", so the risk is shipping on the release's word.

       release R7 at s3; round; round; lose all to all; hold R7 at s1; settle
       read R7 at s2; settle; retry s3; settle; read R7 at s2; settle

4. **Is it all right that quick reads need the same records, where the ticket says the same status?**
   This is NOTES.md's open question. Here s1 and s2 both say "released", and with `--quick-reads` the
   read is still waiting after a round. The cost is only time, and the ticket's own rule would let a
   seen hold revert (examples/two-different-holds.txt).

       release R7 at s1; settle; release R7 at s2; settle s2 s3; lose all to all; read R7 at s1; round

5. **Should rule 6 also excuse a release that another write overtakes?** It names only a server that
   has fallen behind, but with `--servers 1`, `hold R7 at s1; round; round; release R7 at s1; settle`
   is refused. Rule 9 allows that.
6. **Will one reel ever have thousands of reasons?** Holding, releasing and reading 1,000 takes 133 MB,
   and 2,000 takes 528 MB.
