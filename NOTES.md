# Notes

## Rules that must always hold
A reel has a *plain* record, and one for each reason that's been written. Rules 1 to 8 hold for each
of those separately. Every record that an answer shows counts as seen, so a release counts as a read
of the other holds that it lists, and of its own reason's record if it's refused.

1. Once anyone has seen a reel's hold, no later read returns an earlier release, even if the writer
   of either one crashed halfway. A release is earlier than a hold if it began first, and it never
   overturns that hold, however late it comes to light.
2. Once a write is confirmed, or a refusal has shown a record, no call that begins afterward answers
   with an older record.
3. A read never returns a status that nobody wrote for that reel and reason.
4. Concurrent writes settle in the same order on every server.
5. A server that can't reach a majority never claims success, and a repeated reply never counts
   twice.
6. While a majority is up and messages get through, every read and write succeeds, unless its own
   server crashes or gives up first, or it's a release whose server has fallen behind, or that
   another write overtakes.
7. The same seed and options give the same run.
8. A release is refused only if it finds a newer record for its own reason than the one it rests on,
   which is the one that its own server had saved when it began. A refused release never takes
   effect.
9. No release ever lifts a hold for another reason. A plain release lifts only a plain hold.
10. A reel that passes from one hold to another never reads as released in between. A read shows a
    release only if every hold on that reel that had been confirmed or seen before that release
    began has been lifted.
11. With `--quick-reads`, a read of a reel whose writes have all reached every server answers after
    one round. A quick read's answer is always the one that a full read would have given from the
    same replies.
12. However its names' accents are spelled, a script prints the same transcript.
13. No command is skipped without warning because of the line break before it.
14. Messages delayed on other routes don't slow a command down, however many servers there are.

## Other rules
- A reel is expected to have a handful of reasons. Thousands work, but needn't be cheap.
- A server saves a change before it replies. A crash loses the reads and writes that it was running,
  and nothing that it saved.
- When a crash or a `timeout` ends several calls, they're listed in the order of their numbers.
- An unconfirmed write can take effect when any read or release finds it, even a release for another
  reason. A release that's cut short is `unconfirmed`, even if it was about to be refused.
- A server's messages to itself cross the network too, and can be lost. A message is lost if its
  server is down when it arrives.
- In `simulate`, a server resends its unanswered requests every 150 ms, and gives up after 10
  retries, 1,650 ms after the call began. So late messages alone can time a call out. A crashed
  server returns within a second. Half of the calls are reads, and calls only go to servers that are
  up.
- If a line's command and its comment both have a mistake, the message is about the comment.
- A message about a line or a server's name that can't be understood quotes it as it was spelled.
- With `--messages`, a message names its call's reason after the reel. It lists the records that it
  carries, and says "ungraded" only if it has none.
- In a script, it's a mistake to name a route with no message in flight, to use a server that's
  down, to restart one that's up, or to retry or time out one with no call waiting. `repeat` adds
  one copy of each different message.
