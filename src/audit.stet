// Checks a finished run from the outside, going by what its callers were told, and by how many
// servers stood behind each answer. README.md says which rules that covers.
import ./history { Call, End, History, Support }
import ./record { CallId, Record, Reel, blank }
import ./records { Reason, ReasonRecord, Records }

pub type Violation =
  | not_written(call: CallId, Reason, answer: Record)
  | went_back(call: CallId, Reason, answer: Record, earlier: Record)
  | outranked(write: CallId, Reason, record: Record, earlier: Record)
  | missed_hold(call: CallId, release: CallId, Reason, hold: Record)
  | no_majority(call: CallId, Support, server_count: Size)

Violation is Shown {
  fn text(self) -> Text {
    match self {
      :not_written(call, reason, answer) => {
        "{call} answered {named(reason, answer)}, which no write accounts for"
      }
      :went_back(call, reason, answer, earlier) => {
        "{call} answered {named(reason, answer)} after {named(reason, earlier)} had been seen"
      }
      :outranked(write, reason, record, earlier) => {
        "{write} wrote {named(reason, record)}, "
          + "which isn't newer than the earlier {named(reason, earlier)}"
      }
      :missed_hold(call, release, reason, hold) => {
        "{call} showed {release}'s release without {named(reason, hold)}, "
          + "which had been seen before that release began"
      }
      :no_majority(call, support, server_count) => {
        "{call} succeeded without a majority: {support.acknowledged} of {server_count} servers "
          + "had acknowledged its record, and {support.saved} had it saved"
      }
    }
  }
}

fn named(reason: Str, record: Record) -> ReasonRecord { ReasonRecord { reason, record } }

// Fails with the first Violation that it finds.
pub fn check(history: History, server_count: Size) {
  check_majorities(history, server_count)
  moments = timeline(history)
  check_answers(history, moments)
  check_earlier_holds(history, moments)
}

fn check_majorities(history: History, server_count: Size) {
  claim succeeds == every _, call in history {
    if call.end is some(End { outcome: :succeeded(_) | :refused(_), support, .. }) {
      2 * support.acknowledged > server_count and 2 * support.saved > server_count
    }
  }

  for id, call in history {
    some(End { outcome: :succeeded(_) | :refused(_), support, .. }) = call.end else continue
    if min(support.acknowledged, support.saved) <= server_count / 2 {
      fail Violation.no_majority(id, support, server_count)
    }
  }
}

fn check_answers(history: History, moments: [(Size, CallId)]) {
  written = records_written(history)

  // For each reel and reason, the newest record that a caller was shown, and the newest that's
  // known to be earlier than a hold that begins now. That's the record of a call that has ended,
  // confirmed or not, or of a release that has begun.
  var seen = Map<Reel, Records>(), earlier = Map<Reel, Records>()
  for (at, id) in moments {
    call = history[id]
    edit newest_seen = seen.get_or_insert(call.reel, Records.new())
    edit newest_earlier = earlier.get_or_insert(call.reel, Records.new())
    if at != call.began {
      if written.get(id) is some(record) { newest_earlier.keep(call.reason, record) }
      for item in call.shown() {
        newest_earlier.keep(item.reason, item.record)
        newest_seen.keep(item.reason, item.record)
      }

      continue
    }

    if written.get(id) is some(record) {
      to_outrank = if call.task == :hold {
        newest_earlier.get(call.reason)
      } else {
        newest_seen.get(call.reason)
      }

      if not to_outrank.is_older_than(record) {
        fail Violation.outranked(id, call.reason, record, to_outrank)
      }

      if call.task == :release { newest_earlier.keep(call.reason, record) }
    }

    // A release reads all of the reel's records too.
    if call.task != :hold
        and call.answer() is some(answer)
        and answer.reason_behind(newest_seen) is some(reason) {
      fail Violation.went_back(id, reason, answer.get(reason), newest_seen.get(reason))
    }
  }
}

// An answer that shows a release has each hold that had been seen before that release began, or a
// newer record for its reason. This expects `check_answers` to have accounted for every record.
fn check_earlier_holds(history: History, moments: [(Size, CallId)]) {
  var holds_seen = Map<Reel, Records>(), holds_before = Map<CallId, Records>()
  for (at, id) in moments {
    call = history[id]
    edit holds = holds_seen.get_or_insert(call.reel, Records.new())
    if at == call.began {
      if call.task == :release { holds_before[id] = holds }
      continue
    }

    answer = call.answer() else continue
    var releases = List<CallId>()
    for ReasonRecord { reason, record } in call.shown() {
      if record.status == :on_hold { holds.keep(reason, record) }
      if record.status == :released { releases.push(record.write) }
    }

    // What was seen before any of the releases was seen before the last of them.
    last = releases.max_by(release => history[release].began) else continue
    if answer.reason_behind(holds_before[last]) is some(reason) {
      fail Violation.missed_hold(id, last, reason, holds_before[last].get(reason))
    }
  }
}

// Returns the record of each write that was confirmed or read.
fn records_written(history: History) -> Map<CallId, Record> {
  var written = Map<CallId, Record>()
  for id, call in history {
    answer = call.answer() else continue
    own = answer.get(call.reason)
    if not call.counts_as_read() and (own == blank or own.write != id) {
      fail Violation.not_written(id, call.reason, own)
    }

    for ReasonRecord { reason, record } in answer.list() {
      if record == blank { continue }
      is_accounted_for = history.get(record.write) is some(write)
        and could_have_written(write, call, reason, record)
        and written.get_or_insert(record.write, record) == record
      if not is_accounted_for { fail Violation.not_written(id, reason, record) }
    }
  }

  written
}

fn could_have_written(write: Call, call: Call, reason: Str, answer: Record) -> Bool {
  write.reel == call.reel
    and write.reason == reason
    and write.task.writes == answer.status
    and not write.is_refused()
    and call.end is some(end)
    and write.began < end.at
}

// Returns each beginning and each end, in order.
fn timeline(history: History) -> List<(Size, CallId)> {
  var moments = List<(Size, CallId)>()
  for id, call in history {
    moments.push((call.began, id))
    if call.end is some(end) { moments.push((end.at, id)) }
  }

  moments.sort_by_int(moment => moment.0)
  moments
}
