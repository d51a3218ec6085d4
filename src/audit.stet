// Checks a finished run from the outside, going by what its callers were told, and by how many
// servers stood behind each answer. README.md says which rules that covers.
import ./history { Call, End, History, Support }
import ./record { CallId, Record, Reel, blank }
import ./records { Reason, ReasonRecord, Records }

pub type Violation =
  | not_written(call: CallId, Reason, answer: Record)
  | went_back(call: CallId, Reason, answer: Record, earlier: Record)
  | outranked(write: CallId, Reason, record: Record, earlier: Record)
  | missed_hold(call: CallId, release: CallId, Reason, hold: Record)
  | no_majority(call: CallId, Support, server_count: Size)

Violation is Shown {
  fn text(self) -> Text {
    match self {
      :not_written(call, reason, answer) => {
        "{call} answered {named(reason, answer)}, which no write accounts for"
      }
      :went_back(call, reason, answer, earlier) => {
        "{call} answered {named(reason, answer)} after {named(reason, earlier)} had been seen"
      }
      :outranked(write, reason, record, earlier) => {
        "{write} wrote {named(reason, record)}, "
          + "which isn't newer than the earlier {named(reason, earlier)}"
      }
      :missed_hold(call, release, reason, hold) => {
        "{call} showed {release}'s release without {named(reason, hold)}, "
          + "which had been seen before that release began"
      }
      :no_majority(call, support, server_count) => {
        "{call} succeeded without a majority: {support.acknowledged} of {server_count} servers "
          + "had acknowledged its record, and {support.saved} had it saved"
      }
    }
  }
}

fn named(reason: Str, record: Record) -> ReasonRecord { ReasonRecord { reason, record } }

// The beginning or the end of a call.
data Milestone { at: Size, id: CallId, kind: MilestoneKind }
type MilestoneKind = beginning | end

// Fails with the first Violation that it finds.
pub fn check(history: History, server_count: Size) {
  check_majorities(history, server_count)
  milestones = timeline(history)
  check_answers(history, milestones)
  check_earlier_holds(history, milestones)
}

fn check_majorities(history: History, server_count: Size) {
  claim succeeds == every _, call in history {
    if call.end is some(End { outcome: :succeeded(_) | :refused(_), support, .. }) {
      2 * support.acknowledged > server_count and 2 * support.saved > server_count
    }
  }

  for id, call in history {
    some(End { outcome: :succeeded(_) | :refused(_), support, .. }) = call.end else continue
    if min(support.acknowledged, support.saved) <= server_count / 2 {
      fail Violation.no_majority(id, support, server_count)
    }
  }
}

// What's known of one reel so far, with the newest record for each reason.
data Known {
  seen: Records,     // What a caller has been shown.
  earlier: Records,  // What's earlier than a hold that begins now, whether or not it's been seen.
}

// Checks each call against what was known of its reel when it began.
fn check_answers(history: History, milestones: [Milestone]) {
  written = records_written(history)
  var reels = Map<Reel, Known>()
  for Milestone { id, kind, .. } in milestones {
    call = history[id]
    own_record = written.get(id)
    edit known = reels.get_or_insert_by(call.reel, () => Known.new())
    match kind {
      :beginning => {
        if own_record is some(record) { check_outranks(id, call, record, known) }
        check_does_not_go_back(id, call, known.seen)
        known.note_beginning(call, own_record)
      }
      :end => known.note_end(call, own_record)
    }
  }
}

fn Known.new() -> Known { Known { seen: Records.new(), earlier: Records.new() } }

// A release is earlier than a hold as soon as it has begun.
fn Known.note_beginning(edit self, call: Call, own_record: Record?) {
  if call.task == :release and own_record is some(record) { @earlier.keep(call.reason, record) }
}

// Any write is earlier once it has ended, confirmed or not, and so is all that a call showed.
fn Known.note_end(edit self, call: Call, own_record: Record?) {
  if own_record is some(record) { @earlier.keep(call.reason, record) }
  for ReasonRecord { reason, record } in call.shown() {
    @earlier.keep(reason, record)
    @seen.keep(reason, record)
  }
}

// A hold's record is newer than every earlier one, and a release's than every one that was seen.
fn check_outranks(id: CallId, call: Call, record: Record, known: Known) {
  rivals = if call.task == :hold { known.earlier } else { known.seen }
  rival = rivals.get(call.reason)
  if not rival.is_older_than(record) { fail Violation.outranked(id, call.reason, record, rival) }
}

// No read answers with a record older than one that was seen. A release reads all of them too.
fn check_does_not_go_back(id: CallId, call: Call, seen: Records) {
  if call.task == :hold { return }
  answer = call.answer() else return
  if answer.reason_behind(seen) is some(reason) {
    fail Violation.went_back(id, reason, answer.get(reason), seen.get(reason))
  }
}

// An answer that shows a release has each hold that had been seen before that release began, or a
// newer record for its reason. This expects `check_answers` to have accounted for every record.
fn check_earlier_holds(history: History, milestones: [Milestone]) {
  var holds_seen = Map<Reel, Records>(), holds_before = Map<CallId, Records>()
  for Milestone { id, kind, .. } in milestones {
    call = history[id]
    edit holds = holds_seen.get_or_insert(call.reel, Records.new())
    if kind == :beginning {
      if call.task == :release { holds_before[id] = holds }
      continue
    }

    answer = call.answer() else continue
    var releases = List<CallId>()
    for ReasonRecord { reason, record } in call.shown() {
      if record.status == :on_hold { holds.keep(reason, record) }
      if record.status == :released { releases.push(record.write) }
    }

    // What was seen before any of the releases was seen before the last of them.
    last = releases.max_by(release => history[release].began) else continue
    if answer.reason_behind(holds_before[last]) is some(reason) {
      fail Violation.missed_hold(id, last, reason, holds_before[last].get(reason))
    }
  }
}

// Returns the record of each write that was confirmed or read.
fn records_written(history: History) -> Map<CallId, Record> {
  var written = Map<CallId, Record>()
  for id, call in history {
    answer = call.answer() else continue
    own = answer.get(call.reason)
    if not call.counts_as_read() and (own == blank or own.write != id) {
      fail Violation.not_written(id, call.reason, own)
    }

    for ReasonRecord { reason, record } in answer.list() {
      if record == blank { continue }
      is_accounted_for = history.get(record.write) is some(write)
        and could_have_written(write, call, reason, record)
        and written.get_or_insert(record.write, record) == record
      if not is_accounted_for { fail Violation.not_written(id, reason, record) }
    }
  }

  written
}

fn could_have_written(write: Call, call: Call, reason: Str, answer: Record) -> Bool {
  write.reel == call.reel
    and write.reason == reason
    and write.task.writes == answer.status
    and not write.is_refused()
    and call.end is some(end)
    and write.began < end.at
}

// Returns each beginning and each end, in order.
fn timeline(history: History) -> List<Milestone> {
  var milestones = List<Milestone>()
  for id, call in history {
    milestones.push(Milestone { at: call.began, id, kind: :beginning })
    if call.end is some(end) { milestones.push(Milestone { at: end.at, id, kind: :end }) }
  }

  milestones.sort_by_int(milestone => milestone.at)
  milestones
}
