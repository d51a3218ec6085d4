# Notes

## Open questions
**Is a release "earlier" if its writer crashed before the hold was written?** We say yes, and it
costs each write one more round. With only the two rounds that SPEC.md describes, such a release can
sit on one server with a version that the hold's majority never heard of, and overturn the hold days
later. So between asking for version numbers and storing, a write *reserves* its number on a
majority. Every write that begins afterward then gets a higher one.

**May a release that overlaps a hold win?** We say yes: neither is earlier, and the higher version
wins, even if its writer crashed and it only comes to light after the hold was read. If both have
the same version number, the hold wins.

## Rules that must always hold
1. Once anyone has seen a reel's hold, no later read returns an earlier release, even if the writer
   of either one crashed halfway.
2. Once a write is confirmed, every later read returns it or something newer.
3. A read never returns a status that nobody wrote for that reel.
4. Concurrent writes settle in the same order on every server.
5. A server that can't reach a majority never claims success, and a repeated reply never counts
   twice.
6. While a majority is up and messages get through, every read and write succeeds.
7. The same seed and options give the same run.

## Other rules
- A reel that nobody has written reads as "ungraded", and never as released.
- A server saves a change before it replies. A crash loses the reads and writes that it was running,
  and nothing that it saved.
- A write that times out or is cut short by a crash may still take effect, when a read finds it.
