// Every read and write of a run, with when it began and how it ended.
import ./disk { Entry }
import ./operation { Task }
import ./record { CallId, Record, Reel, blank }
import ./records { Reason, plain }

// A refused release shows the newer record that it found. After a timeout or a crash, the caller
// can't tell whether a write will take effect.
pub type Outcome = succeeded(Record) | refused(Record) | timed_out | crashed

// Returns the record that the caller is told of, if there is one.
pub fn Outcome.answer(self) -> Record? {
  match self {
    :succeeded(record) | :refused(record) => record
    :timed_out | :crashed => none
  }
}

// `began` and `at` are positions in one sequence of all the beginnings and ends.
pub data Call {
  reel: Reel,
  reason: Reason = plain,
  task: Task,
  began: Size,
  end: End? = none,
  evidence: ProofOnly<Evidence> = proof_only(Evidence { saved: blank, before: [], after: [] }),
}

pub data End { at: Size, outcome: Outcome, support: Support = Support {} }

// How many servers stood behind an answer, at that moment. The cluster counts them from outside, so
// that the audit needn't take a server's word for its majority.
pub data Support {
  acknowledged: Size = 0,  // The different servers whose `stored` reply had reached the call.
  saved: Size = 0,         // The servers that had its record saved, or a newer one.
}

// What the proof remembers of a call. Each list has every server's entry for the call's reel.
pub spec data Evidence {
  saved: Record,              // What its own server had saved when it began.
  before: [Entry],            // When the call began.
  after: [Entry],             // When it began its last round, and then when it answered.
  storing: Record? = none,    // What it sent out in its last round, if it got that far.
  is_refusing: Bool = false,  // That round is a release's write-back of a newer record.
}

pub type History = Map<CallId, Call>

// Returns the record that the caller was told was read or written, or that a refusal showed.
pub fn Call.answer(self) -> Record? {
  if @end is some(end) { end.outcome.answer() } else { none }
}

pub fn Call.has_succeeded(self) -> Bool { @end is some(End { outcome: :succeeded(_), .. }) }

pub fn Call.is_refused(self) -> Bool { @end is some(End { outcome: :refused(_), .. }) }

// A refusal shows a record and writes none of its own, so the rules take it for a read.
pub fn Call.counts_as_read(self) -> Bool { @task == :read or @is_refused() }

pub spec fn Call.ended_before(self, other: Call) -> Bool {
  @end is some(end) and end.at < other.began
}
