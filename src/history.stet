// Every read and write of a run, with when it began and how it ended.
import ./operation { Task }
import ./record { CallId, Record, Reel }

// After a timeout or a crash, the caller can't tell whether a write will take effect.
pub type Outcome = succeeded(Record) | timed_out | crashed

// `began` and `at` are positions in one sequence of all the beginnings and ends.
pub data Call { reel: Reel, task: Task, began: Size, end: End? = none }
pub data End { at: Size, outcome: Outcome }

pub type History = Map<CallId, Call>

// Returns the record that the caller was told was read or written, if the call succeeded.
pub fn Call.answer(self) -> Record? {
  if @end is some(End { outcome: :succeeded(record), .. }) { record } else { none }
}
