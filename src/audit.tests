// The servers never break a rule, so these histories are written by hand, or made up at random.
import random
import ./history { Outcome }
import ./operation { Task }
import ./record { Status }
import ./records { plain }

fn id(number: Size) -> CallId { CallId { server: 0, number } }

fn succeeded(record: Record) -> Outcome { :succeeded(Records.of(plain, record)) }
fn refused(record: Record) -> Outcome { :refused(Records.of(plain, record)) }

fn call(task: Task, began: Size, ended: Size, outcome: Outcome) -> Call {
  support = if outcome is :succeeded(_) | :refused(_) {
    Support { acknowledged: 2, saved: 2 }
  } else {
    Support {}
  }

  Call { reel: "R1", task, began, end: End { at: ended, outcome, support } }
}

// Numbers the calls from 0.
fn check_calls(calls: [Call], server_count: Size = 3) {
  var history: History = Map()
  for number, each_call in calls { history[id(number)] = each_call }
  check(history, server_count)
}

const release = Record { version: 1, status: :released, write: id(0) }
const high_release = Record { ..release, version: 3 }
const hold = Record { version: 2, status: :on_hold, write: id(1) }

test "a half-written hold may be missed until it's seen, and never after" {
  calls: List<Call> = [
    call(:release, 0, 1, succeeded(release)),
    call(:hold, 2, 3, :crashed),
    call(:read, 4, 5, succeeded(release)),
    call(:read, 6, 8, succeeded(hold)),
    call(:read, 7, 9, succeeded(release)),
  ]

  check_calls(calls)
  expect check_calls(calls + [call(:read, 10, 11, succeeded(release))]) fails Violation.went_back(
    id(5),
    plain,
    release,
    hold,
  )
}

test "a confirmed write can't be missed" {
  expect check_calls([
    call(:release, 0, 1, succeeded(release)),
    call(:read, 2, 3, succeeded(blank)),
  ]) fails Violation.went_back(id(1), plain, blank, release)
}

test "a release may overturn a hold that began before it, and never one that began after it" {
  outcome: Outcome = each(:crashed, succeeded(high_release))
  later: List<Call> = [
    call(:hold, 2, 5, succeeded(hold)),
    call(:read, 7, 8, succeeded(high_release)),
  ]

  check_calls([call(:release, 3, 4, outcome)] + later)
  expect check_calls(
    [call(:release, 0, each(1, 3, 6, 9), outcome)] + later
  ) fails Violation.outranked(id(1), plain, hold, high_release)
}

test "a release has to outrank an unconfirmed write only if someone had seen it" {
  writes: List<Call> = [call(:release, 4, 5, succeeded(release)), call(:hold, 0, 1, :crashed)]
  check_calls(writes + [call(:read, each(2, 6), 7, succeeded(hold))])
  witness = each(call(:read, 2, 3, succeeded(hold)), call(:release, 2, 3, refused(hold)))
  expect check_calls(writes + [witness]) fails Violation.outranked(id(0), plain, release, hold)
}

test "a hold has to outrank an unconfirmed write that had ended, though nobody had seen it" {
  high_hold = Record { version: 3, status: :on_hold, write: id(0) }
  expect check_calls([
    call(:hold, 0, 1, :crashed),
    call(:hold, 2, 3, succeeded(hold)),
    call(:read, 4, 5, succeeded(high_hold)),
  ]) fails Violation.outranked(id(1), plain, hold, high_hold)
}

test "an answer has to come from a write of that status to that reel, which had begun" {
  write = each(
    call(:hold, 0, 1, :timed_out),
    call(:read, 0, 1, :timed_out),
    call(:release, 4, 5, :timed_out),
    Call { ..call(:release, 0, 1, :timed_out), reel: "R2" },
    call(:release, 0, 1, succeeded(Record { ..release, version: 2 })),
  )

  expect check_calls([write, call(:read, 2, 3, succeeded(release))]) fails Violation.not_written(
    id(1),
    plain,
    release,
  )
}

test "a write can't be confirmed with another's record" {
  expect check_calls([
    call(:release, 0, 2, :crashed),
    call(:release, 1, 3, succeeded(release)),
  ]) fails Violation.not_written(id(1), plain, release)
}

test "a refusal counts as a read, of a record that has to be written and can't go back" {
  writes: List<Call> = [call(:release, 0, 1, succeeded(release)), call(:hold, 2, 3, :crashed)]
  refusal = call(:release, 4, 5, refused(hold))
  check_calls(writes + [refusal, call(:release, 6, 7, refused(hold))])
  expect check_calls([writes[0], call(:read, 2, 3, :crashed), refusal]) fails Violation.not_written(
    id(2),
    plain,
    hold,
  )

  later = each(call(:read, 6, 7, succeeded(release)), call(:release, 6, 7, refused(release)))
  expect check_calls(writes + [refusal, later]) fails Violation.went_back(
    id(3),
    plain,
    release,
    hold,
  )
}

test "a refused release can't take effect" {
  expect check_calls([
    call(:release, 0, 3, refused(hold)),
    call(:hold, 1, 2, succeeded(hold)),
    call(:read, 4, 5, succeeded(high_release)),
  ]) fails Violation.not_written(id(2), plain, high_release)
}

// A call for a reason, which succeeded with these records.
fn call_for(reason: Str, task: Task, began: Size, ended: Size, found: [(Text, Record)]) -> Call {
  var records = Records.new()
  for (name, record) in found { records.keep(name, record) }
  Call { ..call(task, began, ended, :succeeded(records)), reason }
}

test "each reason has its own versions, and a record can't turn up under another reason" {
  writes: List<Call> = [
    call_for("Q1", :release, 2, 3, [("Q1", release), ("Q2", hold)]),
    call_for("Q2", :hold, 0, 1, [("Q2", hold)]),
  ]

  check_calls(writes)
  reader = call_for(plain, :read, 4, 5, [("Q1", release), ("Q2", hold), ("Q3", hold)])
  expect check_calls(writes + [reader]) fails Violation.not_written(id(2), "Q3", hold)
}

test "a hold that a release showed has been seen, and no later read or release may miss it" {
  writes: List<Call> = [
    call_for("Q1", :release, 2, 3, [("Q1", release), ("Q2", hold)]),
    Call { ..call(:hold, 0, 1, :crashed), reason: "Q2" },
  ]

  later = each(
    call_for(plain, :read, 4, 5, [("Q1", release)]),
    call_for("Q3", :release, 4, 5, [("Q1", release), ("Q3", Record { ..release, write: id(2) })]),
  )

  expect check_calls(writes + [later]) fails Violation.went_back(id(2), "Q2", blank, hold)
}

test "a slow read can't show a release without a hold that was seen before that release began" {
  (lifted, held) = each(("Q1", "Q2"), ("", "Q2"), ("Q1", ""))
  unconfirmed = Call { ..call(:release, 4, 5, :crashed), reason: lifted }
  confirmed = call_for(held, :hold, 2, 3, [(held, hold)])
  reader = call_for(plain, :read, 0, 9, [(lifted, release)])
  expect check_calls([unconfirmed, confirmed, reader]) fails Violation.missed_hold(
    id(2),
    id(0),
    held,
    hold,
  )

  // It's fine if the read has the hold, if the two writes overlap, or if nobody had seen the hold.
  check_calls([
    unconfirmed,
    confirmed,
    call_for(plain, :read, 0, 9, [(lifted, release), (held, hold)]),
  ])
  check_calls([unconfirmed, call_for(held, :hold, 2, 6, [(held, hold)]), reader])
  check_calls([unconfirmed, Call { ..call(:hold, 2, 3, :crashed), reason: held }, reader])
}

test "an answer needs more than half of the servers to have acknowledged it, and to have it saved" {
  (server_count, majority) = each((1, 1), (2, 2), (3, 2), (4, 3), (5, 3))
  support = Support { acknowledged: each(0..=server_count), saved: each(0..=server_count) }
  (task, outcome) = each(
    (Task.release, succeeded(release)),
    (Task.read, succeeded(blank)),
    (Task.release, refused(blank)),
  )

  end = End { at: 1, outcome, support }
  calls = [Call { reel: "R1", task, began: 0, end }]
  if support.acknowledged >= majority and support.saved >= majority {
    expect check_calls(calls, server_count) succeeds
  } else {
    expect check_calls(calls, server_count) fails Violation.no_majority(
      id(0),
      support,
      server_count,
    )
  }
}

expect "{Violation.no_majority(id(1), Support { acknowledged: 2, saved: 3 }, 4)}"
  == "s1#1 succeeded without a majority: 2 of 4 servers had acknowledged its record, "
    + "and 3 had it saved"

expect "{Violation.not_written(id(1), plain, release)}"
  == "s1#1 answered released (v1 by s1#0), which no write accounts for"

expect "{Violation.outranked(id(0), plain, release, hold)}"
  == "s1#0 wrote released (v1 by s1#0), which isn't newer than the earlier on hold (v2 by s1#1)"

expect "{Violation.went_back(id(5), plain, release, hold)}"
  == "s1#5 answered released (v1 by s1#0) after on hold (v2 by s1#1) had been seen"

expect "{Violation.went_back(id(5), "Q1", blank, hold)}"
  == "s1#5 answered ungraded for Q1 after on hold for Q1 (v2 by s1#1) had been seen"

expect "{Violation.missed_hold(id(5), id(0), "Q1", hold)}"
  == "s1#5 showed s1#0's release without on hold for Q1 (v2 by s1#1), "
    + "which had been seen before that release began"

// A slow model of the checks on answers, which compares every two calls. It shares no code with the
// audit, or with the order of records.
type Verdict = fine | not_written | out_of_order | missed_hold

const reasons: List<Text> = ["", "Q1", "Q2"]

fn told(made: Call, reason: Str) -> Record? {
  some(:succeeded(records) | :refused(records)) = made.end?.outcome else return none
  if made.task == :hold and reason != made.reason { none } else { records.get(reason) }
}

fn is_held(made: Call, reason: Str) -> Bool { told(made, reason)?.status == :on_hold }

fn is_shown(made: Call, reason: Str) -> Bool {
  if told(made, reason) is none { return false }
  if is_held(made, reason) { return true }
  if made.task == :read {
    not reasons.any(other => is_held(made, other))
  } else {
    reason == made.reason
  }
}

// What the call counts as, for this reason.
fn role(made: Call, reason: Str) -> Task {
  if reason != made.reason or made.end?.outcome is some(:refused(_)) { :read } else { made.task }
}

fn rank(record: Record) -> (Size, Bool, Size) {
  (record.version, record.status == :on_hold, record.write.number)
}

fn is_accounted_for(calls: [Call], number: Size, reason: Str) -> Bool {
  made = calls[number]
  answer = told(made, reason) else return true
  if role(made, reason) == :read and answer == blank { return true }

  write = calls[answer.write.number]
  (role(write, reason), answer.status) is (:hold, :on_hold) | (:release, :released)
    and write.reel == made.reel
    and made.end is some(end)
    and write.began < end.at
    and (role(made, reason) == :read or answer.write.number == number)
    and calls.filter_map(other => told(other, reason)).all(other => {
      other == answer or other == blank or other.write != answer.write
    })
}

// The record that a call answered with, or else the one that it was seen to have written.
fn known_record(calls: [Call], number: Size, reason: Str) -> Record? {
  told(calls[number], reason)
    else calls
      .filter_map(other => told(other, reason))
      .first_where(answer => { answer != blank and answer.write.number == number })
}

fn model_verdict(calls: [Call]) -> Verdict {
  for number in 0..calls.size {
    if not reasons.all(reason => is_accounted_for(calls, number, reason)) { return :not_written }
  }

  if not reasons.all(reason => is_in_order(calls, reason)) { return :out_of_order }
  if calls.any(made => misses_a_hold(calls, made)) { return :missed_hold }
  :fine
}

fn misses_a_hold(calls: [Call], made: Call) -> Bool {
  for lifted in reasons {
    shown = told(made, lifted) else continue
    if shown.status != :released or not is_shown(made, lifted) { continue }

    for witness in calls {
      end = witness.end else continue
      if witness.reel != made.reel or end.at > calls[shown.write.number].began { continue }
      for held in reasons {
        if is_held(witness, held)
            and told(witness, held) is some(seen)
            and rank(told(made, held) else blank) < rank(seen) {
          return true
        }
      }
    }
  }

  false
}

fn is_in_order(calls: [Call], reason: Str) -> Bool {
  for first, a in calls {
    for second, b in calls {
      if a.reel != b.reel or a.began >= b.began { continue }
      earlier = known_record(calls, first, reason) else continue
      later = known_record(calls, second, reason) else continue
      had_ended = a.end is some(end) and end.at < b.began
      was_seen = had_ended and is_shown(a, reason)
      is_out_of_order = match role(b, reason) {
        :read => was_seen and rank(later) < rank(earlier)
        :release => was_seen and rank(later) <= rank(earlier)
        :hold => (had_ended or role(a, reason) == :release) and rank(later) <= rank(earlier)
      }

      if is_out_of_order { return false }
    }
  }

  true
}

// A few calls, in any order and overlap. Most answers are the record of some write to that reel.
fn made_up_calls(edit rng: random.Rng, reason_count: Size) -> List<Call> {
  count = rng.between(2, 6)
  var moments = List.filled_by(2 * count, moment => moment)
  rng.shuffle(edit moments)
  tasks = List.filled_by(count, _ => Task.all[rng.below(3)])
  reels = List.filled_by(count, _ => if rng.below(4) == 0 { "R1" } else { "R2" })
  own_reasons = tasks.map(task => reasons[if task == :read { 0 } else { rng.below(reason_count) }])
  records = List.filled_by(count, number => {
    status = tasks[number].writes else return blank
    Record { version: rng.between(1, 3), status, write: id(number) }
  })

  List.filled_by(count, number => {
    is_refused = tasks[number] == :release and rng.below(4) == 0
    var answer = Records.new()
    for reason in reasons[..reason_count] {
      is_own = reason == own_reasons[number]
      if tasks[number] == :hold and not is_own { continue }

      source = if is_own and tasks[number] != :read and not is_refused {
        number
      } else {
        rng.below(count)
      }

      is_related = reels[source] == reels[number] and own_reasons[source] == reason
      answer.keep(reason, match rng.below(40) {
        0 => blank
        1 => records[rng.below(count)]
        2 => Record { version: 1, status: Status.all[rng.below(3)], write: id(rng.below(count)) }
        else => if is_related { records[source] } else { blank }
      })
    }

    answered: Outcome = if is_refused { :refused(answer) } else { :succeeded(answer) }
    outcome: Outcome = if rng.below(4) == 0 { :crashed } else { answered }
    (a, b) = (moments[2 * number], moments[2 * number + 1])
    made = Call {
      ..call(tasks[number], min(a, b), max(a, b), outcome),
      reel: reels[number],
      reason: own_reasons[number],
    }

    if rng.below(10) == 0 { Call { ..made, end: none } } else { made }
  })
}

fn audit_verdict(calls: [Call]) -> Verdict {
  check_calls(calls) catch violation {
    return match violation {
      :not_written(_, _, _) => :not_written
      :missed_hold(_, _, _, _) => :missed_hold
      else => :out_of_order
    }
  }

  :fine
}

test "the audit agrees with a model that compares every two calls" {
  reason_count = each(1, 2, 3)
  var rng = random.new(1), counts = Map<Verdict, Int>()
  for _ in 0..40_000 {
    calls = made_up_calls(edit rng, reason_count)
    verdict = model_verdict(calls)
    expect audit_verdict(calls) == verdict
    counts.increment(verdict)
  }

  common: List<Verdict> = [:fine, :not_written, :out_of_order]
  expect common.all(verdict => (counts.get(verdict) else 0) > 3000)
}

// A hold, three unconfirmed releases and a read, in any order. One slow read overlaps them all.
fn calls_around_a_slow_read(edit rng: random.Rng) -> List<Call> {
  var moments = List.filled_by(10, moment => moment + 1)
  rng.shuffle(edit moments)
  writes: List<(Text, Record)> = [
    ("Q1", release),
    ("Q2", hold),
    ("Q2", Record { ..high_release, write: id(2) }),
    ("", Record { ..release, write: id(3) }),
  ]

  var calls = List.filled_by(5, number => {
    (a, b) = (moments[2 * number], moments[2 * number + 1])
    (began, ended) = (min(a, b), max(a, b))
    if number == 4 {
      return call_for(plain, :read, began, ended, writes.filter(_ => rng.chance(0.4)))
    }

    task: Task = if number == 1 { :hold } else { :release }
    reason = writes[number].0
    if task == :hold and rng.chance(0.8) {
      return call_for(reason, task, began, ended, [writes[1]])
    }

    Call { ..call(task, began, ended, :crashed), reason }
  })

  calls.push(call_for(plain, :read, 0, 11, writes.filter(_ => rng.chance(0.4))))
  calls
}

// The histories above seldom miss a hold, which takes three calls in just the right order.
test "the audit agrees with the model on which holds a slow read may miss" {
  var rng = random.new(1), counts = Map<Verdict, Int>()
  for _ in 0..20_000 {
    calls = calls_around_a_slow_read(edit rng)
    verdict = model_verdict(calls)
    expect audit_verdict(calls) == verdict
    counts.increment(verdict)
  }

  expect counts[:fine] > 1000 and counts[:missed_hold] > 500
}
