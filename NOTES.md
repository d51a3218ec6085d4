# Notes

## Open questions
**May a release that overlaps a hold win, even after the hold was read?** We say yes: neither is
earlier, and the higher version wins. If both have the same version number, the hold wins. So a
release can begin first, crash before the hold is stored anywhere, and come to light days after the
hold was confirmed and read, and a clerk could then ship that reel. examples/overlapping-release.txt
shows it. Writing the hold again, once the release's call has ended, shuts that release out. The
alternative is for a hold that finds a higher number reserved to try again above it. That goes
beyond the rounds in SPEC.md, and competing writes could keep each other from finishing.

## Rules that must always hold
1. Once anyone has seen a reel's hold, no later read returns an earlier release, even if the writer
   of either one crashed halfway.
2. Once a write is confirmed, every later read returns it or something newer.
3. A read never returns a status that nobody wrote for that reel.
4. Concurrent writes settle in the same order on every server.
5. A server that can't reach a majority never claims success, and a repeated reply never counts
   twice.
6. While a majority is up and messages get through, every read and write succeeds, unless its own
   server crashes or gives up first.
7. The same seed and options give the same run.

## Other rules
- A write *reserves* its version number on a majority before it stores its record, so every hold
  that begins afterward gets a higher one. That's one round more than SPEC.md describes. Without it,
  a release whose writer crashed could sit on one server, with a version that a later hold's
  majority never heard of, and overturn that hold days later.
- A reel that nobody has written reads as "ungraded", and never as released.
- A server saves a change before it replies. A crash loses the reads and writes that it was running,
  and nothing that it saved.
- When a crash or a `timeout` ends several calls, they're listed in the order of their numbers.
- A write that times out or is cut short by a crash may still take effect, when a read finds it.
- A read of an ungraded reel, or one whose majority already agrees, still writes back.
- A server's messages to itself cross the network too, and can be lost. A message is lost if its
  server is down when it arrives.
- In `simulate`, a server resends its unanswered requests every 150 ms, and gives up after 10
  retries, 1,650 ms after the call began. So late messages alone can time a call out. A crashed
  server returns within a second. Half of the calls are reads, and calls only go to servers that are
  up. `simulate` stops at the first run that breaks a rule.
- A reel's name is any word, compared exactly, so `r7` isn't `R7`. A name with a character that
  doesn't show, such as a control code or a no-break space, is a mistake in the script.
- In a script, it's a mistake to name a route with no message in flight, to use a server that's
  down, to restart one that's up, or to retry or time out one with no call waiting. `repeat` adds
  one copy of each different message. Calls that are still waiting at the end are listed.
