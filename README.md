# reels

At a paper mill, each reel has a quality record that marks it *released* for shipping or *on hold*.
This program simulates the servers that keep copies of those records. They read and write through a
majority, so a hold that anyone has seen never reverts to an earlier release, even when the network
loses, delays or repeats messages and servers crash. You can play a script of calls and faults, or
have the program make up random ones.

## A first example
Build the program with `stet build -o tmp/reels`. This script puts reel R7 on hold at server s1,
crashes that server, and reads the reel at s2. Each `settle` delivers the messages that the servers
have sent, and a call gets no answer until its messages are delivered.

```sh
tmp/reels play <<'EOF'
hold R7 at s1
settle
crash s1
read R7 at s2
settle
EOF
```

It prints:

```text
s1#1 hold R7: begins
s1#1 hold R7: ok, on hold (v1 by s1#1)
s1 crashes
s2#1 read R7: begins
s2#1 read R7: ok, on hold (v1 by s1#1)
```

The hold has outlived its server. `s2#1` names server s2's first call, and `on hold (v1 by s1#1)` is
version 1 of the record, which s1's first call wrote.

The servers' safety rules are [proved](#whats-proved) for any number of servers and any order of
faults. That calls do get answers, and that the program reads scripts and prints answers correctly,
is [only tested](#whats-only-tested).

## Playing a script
`tmp/reels play FILE` plays the script in a file, or the one on standard input if you name no file.
The folder examples/ has scripts to try. There are three servers, s1 to s3, unless `--servers` says
otherwise. Add `--messages` to see what becomes of each message, or `--help` to list the options.

A script has a command on each line. A word that begins with `#` starts a comment, so `PM#2` can be a
reel's name. A message stays in flight until a command delivers or loses it.

| Command | What it does |
|-|-|
| `hold R7 at s1`, `release R7 at s1`, `read R7 at s1` | Begins a call about reel R7 at that server. |
| `hold R7 for moisture at s1`, `release R7 for moisture at s1` | The same for one reason, which is any word that could be a reel's name. A read takes none. |
| `settle`, `settle s1 s2` | Delivers messages until none is left, or only those among these servers. |
| `round`, `round s1 s2` | The same for one round: the requests in flight, and then the replies. |
| `deliver s1 to s2`, `lose s1 to s2`, `repeat s1 to s2` | Does that to the messages in flight on that route. Either end can be `all`. |
| `retry s1`, `timeout s1` | The server sends its unanswered requests again, or gives up on its calls. |
| `crash s1`, `restart s1` | The server goes down, or comes back with its saved data. |
| `show R7` | Prints every record that each server has saved for the reel. |

### What an answer means
A read, a hold or a release is a *call*. Each call prints `begins`, and later one of these:

| Answer | What it means |
|-|-|
| `ok` | A majority of the servers has saved the records that follow, or newer ones. |
| `refused` | The release found a newer record than its own server had, and will never take effect. The line shows that record. Ask again if the reel should still be released. |
| `unconfirmed` | The hold or release timed out, or its server crashed. It may still take effect later. |
| `no answer` | The read timed out, or its server crashed. |
| `still waiting for a majority` | The script ended before the call did. It may need a `settle`, or a `retry` if messages were lost. |

A reel that nobody has written reads as `ungraded`, and never as released.

A slow hold or release can say `ok` though a write that overlapped it has already replaced its record.
So a release's `ok` doesn't mean that the reel is released now. Read the reel to find that out.

### Taking back an unconfirmed release
A release that ends `unconfirmed` hasn't been canceled. It may be saved on a server that the next read
doesn't hear from, and take effect at any later time, even after reads have shown the hold.

**A lab that wants its hold to stay must hold the reel again, until that hold is confirmed, even if
the reel reads as on hold.** Name the same reason as the release did, or none if it was plain. If the
new hold ends `unconfirmed` too, repeat it until one says `ok`. The release can't overturn that hold,
which began after it. examples/taken-back-release.txt shows this.

### Holds for separate reasons
A reel can be held for several reasons, and each hold is lifted separately. It has a *plain* record,
which calls without `for` write, and one for each reason that's been written. Here two labs hold a
released reel, and only one of them lifts its hold:

```sh
tmp/reels play <<'EOF'
release R7 at s1
settle
hold R7 for moisture at s1
hold R7 for caliper at s2
settle
release R7 for moisture at s1
settle
read R7 at s3
settle
EOF
```

It prints:

```text
s1#1 release R7: begins
s1#1 release R7: ok, released (v1 by s1#1)
s1#2 hold R7 for moisture: begins
s2#1 hold R7 for caliper: begins
s1#2 hold R7 for moisture: ok, on hold for moisture (v1 by s1#2)
s2#1 hold R7 for caliper: ok, on hold for caliper (v1 by s2#1)
s1#3 release R7 for moisture: begins
s1#3 release R7 for moisture: ok, released for moisture (v2 by s1#3); still on hold for caliper (v1 by s2#1)
s3#1 read R7: begins
s3#1 read R7: ok, on hold for caliper (v1 by s2#1)
```

examples/two-labs.txt goes on to lift both holds.

- A read lists every hold and nothing else. If there's none, it lists every record, beginning with
  the plain one even if that's `ungraded`. So lifting a hold never makes an ungraded reel fit to ship.
- A release, confirmed or refused, shows its own reason's record, and then each other hold that it
  found. A plain release lifts only a plain hold.
- A read or a release carries all of its reel's records, and the history keeps them for the audit. So
  its time and memory grow with the number of reasons that the reel has ever had.

## Running a simulation
`simulate` makes random calls under random faults, and [audits](#the-audit) the answers. This makes
two runs, from seeds 1 and 2:

```sh
tmp/reels simulate --runs 2
```

It prints:

```text
seed 1: 162 of 200 calls succeeded; refused 2; crashes 36; messages delivered 4621, lost 1151, repeated 449; fingerprint e6bd5886c11d9b9b
seed 2: 152 of 200 calls succeeded; refused 13; crashes 32; messages delivered 4773, lost 1190, repeated 461; fingerprint 76a9fd396ec53ff1
No rule was broken in 2 runs.
```

The same seed and options repeat a run exactly, and the fingerprint is a hash of the run's whole
transcript, so that you can compare two runs. To watch a short one, use `--seed 7 --calls 10 --trace`,
and add `--messages` to see each message too. With `--reasons 2`, each write is plain, or for Q1 or
Q2. `--help` lists the other options, which set the number of servers and how often each fault occurs.

## Exit codes
Both commands audit every run when it ends, unless a mistake in its script cuts it short.

| Code | What it means |
|-|-|
| 0 | Every run passed the audit. |
| 1 | The audit found a broken rule. |
| 2 | There's a mistake in the options or the script. |
| 101 | The output couldn't be written. |
| 102 | A run was too large for memory. |

## Limits on a script's text
### Lines and comments
A line ends with LF, CRLF or a carriage return alone.

A comment may contain anything but U+2028, U+2029, U+0085, a vertical tab or a form feed, which some
editors show as the end of a line. One of those is a mistake: the earlier lines run, nothing on its
own line does, and the exit code is 2.

### Names
A reel's name or a reason is one word. Names that Unicode counts as the same text (canonically
equivalent) are the same reel, or the same reason. So Ä may be one character, or an A followed by
U+0308. Names are printed in composed form (NFC), and reasons are ordered by that form's character
codes.

Names that differ in case, or only look alike, stay different: `r7` isn't `R7`, and a Latin A isn't
a Cyrillic one. A hold on one of them doesn't hold the other, and nothing warns of that.

In every command, it's a mistake for a reel's name or a reason to contain any of these, going by
Unicode 17.0:

- A control or format character, or a private-use or unassigned code point (categories Cc, Cf, Co
  and Cn).
- A space or a separator, such as a no-break space (Zs, Zl and Zp). An ordinary space, a tab or a
  form feed just ends the word.
- A default-ignorable character, such as a variation selector or a Hangul filler.
- The blanks U+2800, U+FFFC, U+13441, U+13442, U+16FE4 and U+1D159.

## Quick reads
With `--quick-reads`, on either command, a read skips its second round if the first majority to reply
all have the same records for the reel. It answers there and then, with the line that it would have
printed a round later, and sends nothing more. Over 100 default simulations, that takes an answered
read from 194 ms to 124 on average, and the reads with no answer from 1,591 to 1,102.

Holds and releases keep all their rounds, and any other read writes back as usual, without waiting for
more replies. That includes one whose servers agree on the reel's status but differ in any record, even
one that its line doesn't print. The newest may be on one server alone, where a later read can miss it.
If such a read didn't write back:

- With hold v1 on s1, hold v3 on s2 and release v2 on s3, a read of s1 and s2 would show hold v3, and
  then a read of s1 and s3 would show the earlier release. examples/two-different-holds.txt sets that up.
- With two different releases, a read would show the newer and the next could show the older. The
  audit counts that as a broken rule, as it does any answer that no majority has saved.
- With the same hold, and a half-written release for a second reason, the second reason's hold would
  vanish from one read and be back in the next. No clerk would ship the reel, but the audit and the
  guarantee that answers never go back cover every record, printed or not.

A quick read has a cost: if it skips its second round, it stores nothing, so it doesn't catch up a
server that has fallen behind, even its own. That server may still refuse a release. Here s3 is down
while R7 is put on hold. s1 and s2 agree, so one round answers the read, but s3 is still behind:

```sh
tmp/reels play --quick-reads <<'EOF'
crash s3
hold R7 for moisture at s1
settle
restart s3
read R7 at s3
lose s3 to s3
round
release R7 for moisture at s3
settle
EOF
```

It prints:

```text
s3 crashes
s1#1 hold R7 for moisture: begins
s1#1 hold R7 for moisture: ok, on hold for moisture (v1 by s1#1)
s3 restarts
s3#1 read R7: begins
s3#1 read R7: ok, on hold for moisture (v1 by s1#1)
s3#2 release R7 for moisture: begins
s3#2 release R7 for moisture: refused, as the newest record is on hold for moisture (v1 by s1#1)
```

examples/quick-read.txt also shows what each server has saved.

## The rules that a server follows
Any server can run a call. Each round goes to all the servers, and needs replies from a majority.

- A **hold** asks for its reason's version numbers, reserves a higher one, and then stores its record.
- A **release** rests on the record that its own server had saved for its reason when it began, and
  asks for all of the reel's records. If none for that reason is newer, it reserves the version one
  above the record that it rests on, and then stores its own, together with the newest for each other
  reason. Otherwise it stores the newest of each back, and is *refused*, with the newer record for an
  answer. It never tries again by itself.
- A **read** asks for all of the reel's records, stores the newest of each back, and then answers.
  With `--quick-reads`, it stores nothing if its majority all replied with the same records.
- A server saves a request's records all or nothing, and keeps the newer for each reason: the higher
  version, then a hold over a release, and then the higher server and call number.

Reserving is one round more than SPEC.md describes. It gives every hold that begins afterward a higher
version. Without it, a release whose writer crashed could sit on one server, with a version that a
later hold's majority never heard of, and overturn that hold days later. The rules are in
src/server.stet, src/operation.stet and src/disk.stet.

A release never overturns a hold that began after it did. That has two costs:

- A server that has fallen behind refuses a release until it has caught up, even while a majority is
  up. The refusal's own write-back brings it up to date if it arrives, so ask again if the reel
  should still be released.
- A release needn't outrank an unconfirmed write that nobody has seen. So a hold whose server
  crashed or gave up may come to light after a later release was confirmed, and win.

## The audit
"No rule was broken", and `play`'s exit code 0, mean that the run passed these checks. The numbers
are those of the rules in NOTES.md. Each reason's record is checked separately, and every record
that an answer shows counts as read. A refusal isn't a broken rule.

- No read answered with a record older than one that had been read or confirmed before it began, and
  each release's record is newer than all of those. Each hold's record is newer than that of every
  call that had ended before it began, and of every release that had begun (1 and 2).
- Every answer is "ungraded", or comes from a write of that status to that reel and reason, which
  wasn't refused (3, 8 and 9).
- At the moment of each answer, more than half of the servers had acknowledged its records, counting
  each once, and more than half had them or newer ones saved (5). Earlier rounds aren't counted.
  If a read skipped its second round, the replies to its first are its acknowledgments.
- An answer that shows a release has each hold that had been confirmed or seen before that release
  began, or a newer record for that hold's reason (10).

The audit only knows a write's record if it was confirmed, or found by a call that answered. It
doesn't check that the servers settle alike (4), that calls succeed (6), that a run repeats (7), that
a refusal had cause (8), or the rule for quick reads (11). So a run in which every
call times out passes.

## What's proved
These rules are proved of the code that both commands run. They hold for any number of servers, with
or without quick reads, and in any order of calls, deliveries, losses, repeats, timeouts and crashes.
The proofs assume that a save is all or nothing and survives a crash, and that no message is
corrupted or forged. They cover what the servers save and which records an answer shows. They don't
cover the printed text, promise that a call gets an answer, or rule out a panic. Most of the claims
are in src/guarantees.stet, and `stet prove --list-claims` lists them all.

A record is *seen* once a call has answered with it, whether that's a read, a confirmed write or a
refusal. One call is *later* than another if it began after the other had ended. So the rules leave
two gaps:

- A call that's already running when a hold is seen may still answer "released". In particular, a
  release's `ok` doesn't mean that the reel is released now. examples/late-ok.txt shows this.
- A hold is only safe from releases that began before it did. One that began while the hold was
  being written may lift it without ever finding it, even after the hold has been seen.
  examples/unfound-hold.txt shows this.

### Of each record
These hold for the plain record, and for each reason's separately.

- A release never overturns a hold that began after it did. A server that has received both never
  keeps the release, whichever came first.
- Once a hold is seen, no later call answers "ungraded", or with a release that began before the
  hold did. Nor does it answer with any write that had ended before the hold began, even in a crash.
- Once a record is seen, no later call answers with an older one, or with one that had been seen
  before that record's write began.
- A release rests on what its own server had saved when it began, and its version is one above that.
- Only a release is refused, and only with a newer record than the one it rests on. A refused
  release is never saved, and is never anyone's answer.
- An answer is "ungraded", or a status that some write asked for on that reel and reason.
- After an answer, more than half of the servers have that record or a newer one saved.
- Concurrent writes settle in the same order everywhere. Each server keeps the newest record that
  has reached it, and never goes back to an older one. One that a record never reaches stays behind.

### Of a whole reel
- Only a release for a hold's own reason ever replaces it with "released", on any server.
- A read shows a release only if every hold that was seen before that release began has been lifted.
  It shows the releases that lifted them too.
- A reel stays on hold as it passes from one hold to another, provided that the second is seen before
  anyone begins to release the first. Every read that begins once the first is seen shows only holds,
  until someone begins to release the second.
- An answer shows every hold that its call stored, or that a quick read found.
- A read that shows a hold shows only holds. Otherwise it shows every record, and the plain one even
  if that's ungraded.

### Of servers and rounds
- A round ends when more than half of the servers have replied in it, and no sooner. Each server's
  first reply to the round counts, and a repeated one changes nothing.
- A round's requests, and each retry's, are addressed to every server that hasn't replied.
- After its first round, a release goes on to refuse if its majority had a newer record for its own
  reason than the one it rests on. Otherwise it goes on to reserve.
- A server that has crashed saves nothing and answers nothing until it restarts.
- The history has each call as it was made, and its end once it stops running, in the order that
  they happened. Nothing in it is forgotten or rewritten.

### Of quick reads
- A quick read answers on the reply that makes a majority, if all of those replies have the same
  records. Its answer is the one that a full read would give from the same replies.
- With the option, a read never goes on to a second round if every server had the same records for
  the reel when it began, and none has saved a newer one since.
- No hold or release succeeds without its store round, and nor does a read without the option.

### Of the commands
- If the program runs to its end, the exit code is 1 exactly when the audit failed.
- Once the options are accepted, it's 0 only if the history that each run returned passed the audit.
- `simulate` gives each run the options and the next seed. After a failed audit it starts no other
  run, and doesn't print "No rule was broken".
- A script never begins a call with a reel's name or a reason that isn't in composed form. That it's
  the form of the name that was written is only tested.
- A simulation can't read the real clock or draw fresh random numbers. The compiler checks that.

## What's only tested
Tests check each of these, but no proof covers them:

- That calls do succeed while a majority is up and can talk in time, apart from a release whose
  server has fallen behind, or that another write overtakes. Counting the replies and addressing the
  requests are proved, but not that the network carries each message, or that those steps add up to
  an answer.
- That the audit finds each wrong answer and refuses no right one, against a slow model, and that
  it's given the right count of acknowledgments. The guarantees above don't rely on the audit.
- That a run returns its whole history, and that the transcript prints it faithfully and in order.
- That a run looks like a single copy of each record, to a model that knows nothing of versions.
- That an answer's records are in order, and that a write shows its own and no other release.
- That a seed repeats its run, and that the simulation's faults, retries and reasons occur.
- That `--quick-reads` reaches the cluster, that a quick read sends nothing after its answer, and
  that runs without the option keep their fingerprints.
- That the script language and the options work as described, and that a mistake in either gives exit
  code 2.
- That the examples on this page print what's shown.
- That a script prints the same transcript however its names' accents are spelled, `show` included.
- That no command is skipped without warning because of the line break before it.
- That messages delayed on one route don't slow down a script's commands about another. That's timed
  with 3 servers and with 1,001.

The audit is the only check of a rule at run time.
