// The servers never break a rule, so these histories are written by hand.
import ./history { End, Outcome }
import ./operation { Task }

fn id(number: Size) -> CallId { CallId { server: 0, number } }

fn call(task: Task, began: Size, ended: Size, outcome: Outcome) -> Call {
  Call { reel: "R1", task, began, end: End { at: ended, outcome } }
}

// Numbers the calls from 0.
fn check_calls(calls: [Call]) {
  var history: History = Map()
  for number, each_call in calls { history[id(number)] = each_call }
  check(history)
}

const release = Record { version: 1, status: :released, write: id(0) }
const hold = Record { version: 2, status: :on_hold, write: id(1) }

test "a half-written hold may be missed until it's seen, and never after" {
  calls: List<Call> = [
    call(:release, 0, 1, :succeeded(release)),
    call(:hold, 2, 3, :crashed),
    call(:read, 4, 5, :succeeded(release)),
    call(:read, 6, 8, :succeeded(hold)),
    call(:read, 7, 9, :succeeded(release)),
  ]

  check_calls(calls)
  expect check_calls(calls + [call(:read, 10, 11, :succeeded(release))]) fails Violation.went_back(
    id(5),
    release,
    hold,
  )
}

test "a confirmed write can't be missed" {
  expect check_calls([
    call(:release, 0, 1, :succeeded(release)),
    call(:read, 2, 3, :succeeded(blank)),
  ]) fails Violation.went_back(id(1), blank, release)
}

test "an abandoned release may overturn a hold that it overlaps, but not a later one" {
  high_release = Record { ..release, version: 3 }
  later: List<Call> = [
    call(:hold, 2, 4, :succeeded(hold)),
    call(:read, 5, 6, :succeeded(high_release)),
  ]
  check_calls([call(:release, 0, 3, :crashed)] + later)
  expect check_calls([call(:release, 0, 1, :crashed)] + later) fails Violation.outranked(
    id(1),
    hold,
    high_release,
  )
}

test "an answer has to come from a write of that status to that reel, which had begun" {
  write = each(
    call(:hold, 0, 1, :timed_out),
    call(:read, 0, 1, :timed_out),
    call(:release, 4, 5, :timed_out),
    Call { ..call(:release, 0, 1, :timed_out), reel: "R2" },
    call(:release, 0, 1, :succeeded(Record { ..release, version: 2 })),
  )

  expect check_calls([write, call(:read, 2, 3, :succeeded(release))]) fails Violation.not_written(
    id(1),
    release,
  )
}

test "a write can't be confirmed with another's record" {
  expect check_calls([
    call(:release, 0, 2, :crashed),
    call(:release, 1, 3, :succeeded(release)),
  ]) fails Violation.not_written(id(1), release)
}

expect "{Violation.went_back(id(5), release, hold)}"
  == "s1#5 answered released (v1 by s1#0) after on hold (v2 by s1#1) had been seen"
