// The servers never break a rule, so these histories are written by hand.
import ./history { Outcome }
import ./operation { Task }

fn id(number: Size) -> CallId { CallId { server: 0, number } }

fn call(task: Task, began: Size, ended: Size, outcome: Outcome) -> Call {
  support = if outcome is :succeeded(_) {
    Support { acknowledged: 2, saved: 2 }
  } else {
    Support {}
  }

  Call { reel: "R1", task, began, end: End { at: ended, outcome, support } }
}

// Numbers the calls from 0.
fn check_calls(calls: [Call], server_count: Size = 3) {
  var history: History = Map()
  for number, each_call in calls { history[id(number)] = each_call }
  check(history, server_count)
}

const release = Record { version: 1, status: :released, write: id(0) }
const hold = Record { version: 2, status: :on_hold, write: id(1) }

test "a half-written hold may be missed until it's seen, and never after" {
  calls: List<Call> = [
    call(:release, 0, 1, :succeeded(release)),
    call(:hold, 2, 3, :crashed),
    call(:read, 4, 5, :succeeded(release)),
    call(:read, 6, 8, :succeeded(hold)),
    call(:read, 7, 9, :succeeded(release)),
  ]

  check_calls(calls)
  expect check_calls(calls + [call(:read, 10, 11, :succeeded(release))]) fails Violation.went_back(
    id(5),
    release,
    hold,
  )
}

test "a confirmed write can't be missed" {
  expect check_calls([
    call(:release, 0, 1, :succeeded(release)),
    call(:read, 2, 3, :succeeded(blank)),
  ]) fails Violation.went_back(id(1), blank, release)
}

test "an abandoned release may overturn a hold that it overlaps, but not a later one" {
  high_release = Record { ..release, version: 3 }
  later: List<Call> = [
    call(:hold, 2, 4, :succeeded(hold)),
    call(:read, 5, 6, :succeeded(high_release)),
  ]
  check_calls([call(:release, 0, 3, :crashed)] + later)
  expect check_calls([call(:release, 0, 1, :crashed)] + later) fails Violation.outranked(
    id(1),
    hold,
    high_release,
  )
}

test "an answer has to come from a write of that status to that reel, which had begun" {
  write = each(
    call(:hold, 0, 1, :timed_out),
    call(:read, 0, 1, :timed_out),
    call(:release, 4, 5, :timed_out),
    Call { ..call(:release, 0, 1, :timed_out), reel: "R2" },
    call(:release, 0, 1, :succeeded(Record { ..release, version: 2 })),
  )

  expect check_calls([write, call(:read, 2, 3, :succeeded(release))]) fails Violation.not_written(
    id(1),
    release,
  )
}

test "a write can't be confirmed with another's record" {
  expect check_calls([
    call(:release, 0, 2, :crashed),
    call(:release, 1, 3, :succeeded(release)),
  ]) fails Violation.not_written(id(1), release)
}

test "a success needs more than half of the servers to have acknowledged it, and to have it saved" {
  (server_count, majority) = each((1, 1), (2, 2), (3, 2), (4, 3), (5, 3))
  support = Support { acknowledged: each(0..=server_count), saved: each(0..=server_count) }
  (task, answer) = each((Task.release, release), (Task.read, blank))
  end = End { at: 1, outcome: :succeeded(answer), support }
  calls = [Call { reel: "R1", task, began: 0, end }]
  if support.acknowledged >= majority and support.saved >= majority {
    expect check_calls(calls, server_count) succeeds
  } else {
    expect check_calls(calls, server_count) fails Violation.no_majority(
      id(0),
      support,
      server_count,
    )
  }
}

expect "{Violation.no_majority(id(1), Support { acknowledged: 2, saved: 3 }, 4)}"
  == "s1#1 succeeded without a majority: 2 of 4 servers had acknowledged its record, "
    + "and 3 had it saved"

expect "{Violation.not_written(id(1), release)}"
  == "s1#1 answered released (v1 by s1#0), which no write accounts for"

expect "{Violation.outranked(id(0), release, hold)}"
  == "s1#0 wrote released (v1 by s1#0), which isn't newer than the earlier on hold (v2 by s1#1)"

expect "{Violation.went_back(id(5), release, hold)}"
  == "s1#5 answered released (v1 by s1#0) after on hold (v2 by s1#1) had been seen"
