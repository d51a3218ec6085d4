// Every read and write of a run, with when it began and how it ended.
import ./disk { Entry }
import ./operation { Task }
import ./record { CallId, Record, Reel, blank }
import ./records { Reason, ReasonRecord, Records, plain }

// An answer has the records that the call's last round stored, or that a quick read found stored.
// After a timeout or a crash, the caller can't tell whether a write will take effect.
pub type Outcome = succeeded(Records) | refused(Records) | timed_out | crashed

pub fn Outcome.answer(self) -> read Records? {
  match self {
    :succeeded(records) | :refused(records) => records
    :timed_out | :crashed => none
  }
}

// `began` and `at` are positions in one sequence of all the beginnings and ends.
pub data Call {
  reel: Reel,
  reason: Reason = plain,
  task: Task,
  began: Size,
  end: End? = none,
  evidence: ProofOnly<Evidence> = proof_only(Evidence { saved: blank, before: [], after: [] }),
}

pub data End { at: Size, outcome: Outcome, support: Support = Support {} }

// How many servers stood behind an answer, at that moment. The cluster counts them from outside, so
// that the audit needn't take a server's word for its majority. A read that skipped its second
// round has no `stored` replies, so those of its first round count.
pub data Support {
  acknowledged: Size = 0,  // The different servers whose `stored` reply had reached the call.
  saved: Size = 0,         // The servers that had all of its records saved, or newer ones.
}

// What the proof remembers of a call. Each list has every server's entry for the call's reel.
pub spec data Evidence {
  saved: Record,              // What its own server had saved for its reason when it began.
  before: [Entry],            // When the call began.
  after: [Entry],             // When it began its last round, and then when it answered.
  storing: Records? = none,   // What it sent out in its last round, or a quick read's answer.
  is_refusing: Bool = false,  // That round is a release's write-back of what it found.
}

pub type History = Map<CallId, Call>

// Returns the records that were read or written, or that a refusal found.
pub fn Call.answer(self) -> read Records? {
  if @end is some(end) { end.outcome.answer() } else { none }
}

pub fn Call.has_succeeded(self) -> Bool { @end is some(End { outcome: :succeeded(_), .. }) }

pub fn Call.is_refused(self) -> Bool { @end is some(End { outcome: :refused(_), .. }) }

// Returns the answer's record for this reason. A hold doesn't look at any reason but its own.
pub fn Call.answer_for(self, reason: Str) -> Record? {
  if @task == :hold and reason != @reason { return none }
  (try @answer()).get(reason)
}

// Returns the records that the caller is shown, in order. Those are the ones that count as seen.
pub fn Call.shown(self) -> List<ReasonRecord> {
  claim every item in result {
    @answer() is some(answer) and answer.get(item.reason) == item.record
  }

  // No hold is ever left out.
  claim if @answer() is some(answer) {
    every reason: Reason {
      if answer.get(reason).status == :on_hold {
        any item in result { item.reason == reason }
      }
    }
  }

  // A read shows nothing but holds if there's one, and otherwise it shows every record.
  claim if @task == :read and @answer() is some(answer) {
    if any item in result { item.record.status == :on_hold } {
      every item in result { item.record.status == :on_hold }
    } else {
      every reason: Reason {
        if reason == plain or answer.get(reason) != blank {
          any item in result { item.reason == reason }
        }
      }
    }
  }

  records = @answer() else return []
  var listed = records.list()
  if @task != :read {
    listed.retain(item => item.record.status == :on_hold and item.reason != @reason)
    listed.insert(0, ReasonRecord { reason: @reason, record: records.get(@reason) })
  } else if listed.any(item => item.record.status == :on_hold) {
    listed.retain(item => item.record.status == :on_hold)
  }

  listed
}

// A refusal shows a record and writes none of its own, so the rules take it for a read.
pub fn Call.counts_as_read(self) -> Bool { @task == :read or @is_refused() }

pub spec fn Call.ended_before(self, other: Call) -> Bool {
  @end is some(end) and end.at < other.began
}
