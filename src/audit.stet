// Checks a finished run from the outside, going by what its callers were told, and by how many
// servers stood behind each answer. README.md says which rules that covers.
import ./history { Call, End, History, Support }
import ./record { CallId, Record, Reel, blank, newer_of }
import ./records { plain }

pub type Violation =
  | not_written(call: CallId, answer: Record)
  | went_back(call: CallId, answer: Record, earlier: Record)
  | outranked(write: CallId, record: Record, earlier: Record)
  | no_majority(call: CallId, Support, server_count: Size)

Violation is Shown {
  fn text(self) -> Text {
    match self {
      :not_written(call, answer) => "{call} answered {answer}, which no write accounts for"
      :went_back(call, answer, earlier) => "{call} answered {answer} after {earlier} had been seen"
      :outranked(write, record, earlier) => {
        "{write} wrote {record}, which isn't newer than the earlier {earlier}"
      }
      :no_majority(call, support, server_count) => {
        "{call} succeeded without a majority: {support.acknowledged} of {server_count} servers "
          + "had acknowledged its record, and {support.saved} had it saved"
      }
    }
  }
}

// Fails with the first Violation that it finds.
pub fn check(history: History, server_count: Size) {
  check_majorities(history, server_count)
  check_answers(history)
}

fn check_majorities(history: History, server_count: Size) {
  claim succeeds == every _, call in history {
    if call.end is some(End { outcome: :succeeded(_) | :refused(_), support, .. }) {
      2 * support.acknowledged > server_count and 2 * support.saved > server_count
    }
  }

  for id, call in history {
    some(End { outcome: :succeeded(_) | :refused(_), support, .. }) = call.end else continue
    if min(support.acknowledged, support.saved) <= server_count / 2 {
      fail Violation.no_majority(id, support, server_count)
    }
  }
}

fn check_answers(history: History) {
  written = records_written(history)

  // For each reel, the newest record that a caller was told, and the newest that's known to be
  // earlier than a hold that begins now. That's the record of a call that has ended, confirmed or
  // not, or of a release that has begun.
  var seen = Map<Reel, Record>(), earlier = Map<Reel, Record>()
  for (at, id) in timeline(history) {
    call = history[id]
    record = call.answer_for(plain) else written.get(id) else continue
    edit newest_seen = seen.get_or_insert(call.reel, blank)
    edit newest_earlier = earlier.get_or_insert(call.reel, blank)
    if at != call.began {
      newest_earlier = newer_of(newest_earlier, record)
      if call.answer_for(plain) is not none { newest_seen = newer_of(newest_seen, record) }
    } else if call.counts_as_read() {
      if record.is_older_than(newest_seen) { fail Violation.went_back(id, record, newest_seen) }
    } else {
      to_outrank = if call.task == :hold { newest_earlier } else { newest_seen }
      if not to_outrank.is_older_than(record) { fail Violation.outranked(id, record, to_outrank) }
      if call.task == :release { newest_earlier = newer_of(newest_earlier, record) }
    }
  }
}

// Returns the record of each write that was confirmed or read.
fn records_written(history: History) -> Map<CallId, Record> {
  var written = Map<CallId, Record>()
  for id, call in history {
    answer = call.answer_for(plain) else continue
    if call.counts_as_read() and answer == blank { continue }

    is_accounted_for = history.get(answer.write) is some(write)
      and could_have_written(write, call, answer)
      and (call.counts_as_read() or answer.write == id)
      and written.get_or_insert(answer.write, answer) == answer
    if not is_accounted_for { fail Violation.not_written(id, answer) }
  }

  written
}

fn could_have_written(write: Call, call: Call, answer: Record) -> Bool {
  write.reel == call.reel
    and write.task.writes == answer.status
    and not write.is_refused()
    and call.end is some(end)
    and write.began < end.at
}

// Returns each beginning and each end, in order.
fn timeline(history: History) -> List<(Size, CallId)> {
  var moments = List<(Size, CallId)>()
  for id, call in history {
    moments.push((call.began, id))
    if call.end is some(end) { moments.push((end.at, id)) }
  }

  moments.sort_by_int(moment => moment.0)
  moments
}
