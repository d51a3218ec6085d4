import ./audit
import ./history { Call, End }
import ./record { Record }
import ./records { Records }

type FewServers = Int where 1 <= it <= 7
type FewReasons = Int where 0 <= it <= 3

fn quiet_run(settings: Settings, seed: u64) -> Run {
  run(settings, seed, :nothing, _ => {})
}

fn success_count(history: History) -> Int { history.count((_, call) => call.has_succeeded()) }

test "every call ends and no rule is broken, whatever the faults" (
  seed: u64,
  servers: FewServers,
  reasons: FewReasons,
  loss: Percent,
  repeats: Percent,
  late: Percent,
  crashes: Percent,
  quick_reads: Bool,
) {
  settings = Settings { servers, reasons, calls: 20, loss, repeats, late, crashes, quick_reads }
  history = quiet_run(settings, seed).history
  expect history.size == 20 and history.all((_, call) => call.end is not none)
  audit.check(history, servers)
}

test "the default faults all occur, and most calls succeed anyway" {
  result = quiet_run(Settings {}, u64(each(1..=10)))
  audit.check(result.history, 5)
  expect result.tally.lost > 100 and result.tally.repeated > 100 and result.tally.crashes > 10
  expect 100 < success_count(result.history) < 200
}

test "every call succeeds, or is a refused release, if messages are only repeated and reordered" (
  seed: u64,
  servers: FewServers,
  reasons: FewReasons,
  repeats: Percent,
) {
  settings = Settings { servers, reasons, calls: 20, loss: 0, repeats, late: 0, crashes: 0 }
  history = quiet_run(settings, seed).history
  refusal_count = history.count((_, call) => call.task == :release and call.is_refused())
  expect success_count(history) + refusal_count == 20
}

test "a write is plain or for one of the reasons, all about equally often, and a read is plain" {
  var counts = Map<Reason, Int>()
  for _, call in quiet_run(Settings { servers: 1, reasons: 2, calls: 3000 }, 1).history {
    if call.task == :read { expect call.reason == plain } else { counts.increment(call.reason) }
  }

  expect counts.keys().sorted() == ["", "Q1", "Q2"]
  expect counts.all((_, count) => 430 < count < 570)
}

test "a call times out if its messages are too late, though none is lost" {
  result = quiet_run(Settings { calls: 20, loss: 0, late: 100, crashes: 0 }, 1)
  expect result.tally.lost == 0
  expect result.history.all((_, call) => call.end?.outcome == :timed_out)
}

test "no call is answered if every message is lost" {
  expect quiet_run(Settings { loss: 100 }, 1).history.all((_, call) => call.answer() is none)
}

fn visible_calls(history: History) -> List<(CallId, Text, Text, Task, Size, End?)> {
  history.map((id, call) => (id, call.reel, call.reason, call.task, call.began, call.end))
}

test "a seed repeats its run, and the fingerprint is that of the transcript" (
  seed: u64,
  reasons: FewReasons,
) {
  settings = Settings { reasons, calls: 10 }
  var printed = ""
  first = run(settings, seed, :messages, line => printed.add(line))
  expect first.fingerprint == fnv.hash_64(printed)

  again = quiet_run(settings, seed)
  expect again.fingerprint == first.fingerprint and again.tally == first.tally
  expect visible_calls(again.history) == visible_calls(first.history)
  expect quiet_run(settings, seed +% 1).fingerprint != first.fingerprint
}

// A slow model that knows nothing of versions: the cluster has to look like a single card in a
// single drawer. It tries every order of the calls that's left, given the write that's on the card.
fn fits_one_card(history: History, left: [CallId], on_card: CallId?) -> Bool {
  // Calls that didn't answer may never have taken effect.
  if left.all(id => history[id].answer() is none) { return true }

  for id in left {
    call = history[id]
    if left.any(other => must_come_first(history[other], call)) { continue }

    // An unconfirmed write that's earlier than this hold has now lost its chance.
    rest = left.filter(other => {
      other != id and not (call.task == :hold and is_earlier(history[other], call))
    })

    if writes(call) {
      if fits_one_card(history, rest, id) { return true }
    } else if call.answer_for(call.reason) is some(answer) and shows(history, on_card, answer) {
      if fits_one_card(history, rest, on_card) { return true }
    }
  }

  false
}

fn writes(call: Call) -> Bool {
  call.task != :read and call.end?.outcome is not some(:refused(_))
}

fn is_earlier(first: Call, second: Call) -> Bool {
  if first.task == :release and writes(first) and second.task == :hold {
    return first.began < second.began
  }

  first.end is some(end) and end.at < second.began
}

fn must_come_first(first: Call, second: Call) -> Bool {
  first.answer() is not none and is_earlier(first, second)
}

fn shows(history: History, on_card: CallId?, answer: Record) -> Bool {
  write = on_card else return answer.status == :ungraded
  answer.write == write
    and answer.status == if history[write].task == :hold { :on_hold } else { :released }
}

// A call that didn't answer, and that nobody read, may as well never have taken effect.
fn calls_with_effect(history: History) -> List<CallId> {
  history.keys().filter(id => {
    history.any(
      (other, call) => call.answer_for(call.reason) is some(answer)
        and (other == id or answer.write == id)
    )
  })
}

test "the cluster looks like a single card" {
  settings = Settings {
    servers: each(3, 4),
    reels: 1,
    calls: 60,
    loss: 30,
    crashes: 40,
    quick_reads: each(false, true),
  }

  for seed in 0..300 {
    history = quiet_run(settings, u64(seed)).history
    expect fits_one_card(history, calls_with_effect(history), none)
  }
}

// The calls as one reason's card sees them. A release for another reason just reads it.
fn history_of_card(history: History, reason: Str) -> History {
  var calls: History = Map()
  for id, call in history {
    if call.reason == reason {
      calls[id] = call
    } else if call.task != :hold {
      calls[id] = Call { ..call, task: :read, reason }
    }
  }

  calls
}

test "each reason looks like a single card of its own" {
  settings = Settings {
    servers: each(3, 4),
    reels: 1,
    reasons: 2,
    calls: 60,
    loss: 30,
    crashes: 40,
    quick_reads: each(false, true),
  }

  for seed in 0..150 {
    whole = quiet_run(settings, u64(seed)).history
    for reason in ["", "Q1", "Q2"] {
      history = history_of_card(whole, reason)
      expect fits_one_card(history, calls_with_effect(history), none)
    }
  }
}

test "the single card refuses a read that has gone back" {
  var history = quiet_run(Settings { reels: 1, calls: 10, crashes: 0 }, 1).history
  expect fits_one_card(history, history.keys(), none)
  end = End { at: 101, outcome: :succeeded(Records.new()) }
  history[CallId { server: 0, number: 99 }] = Call { reel: "R1", task: :read, began: 100, end }
  expect not fits_one_card(history, history.keys(), none)
}

test "a server resends every 150 ms, ten times, and then gives up" {
  var lines = List<Text>()
  settings = Settings { servers: 1, reels: 1, calls: 1, loss: 100, late: 0, crashes: 0 }
  _ = run(settings, u64(each(1..=5)), :messages, line => lines.push(line.trim()))
  times = lines.filter(line => line.contains(" lost ")).filter_map(line => line.cut(' ').0.to_int())
  expect times.size == 11
  for attempt, time in times { expect 0 < time - 150 * attempt <= 50 }
  expect lines.last() is some(last)
    and last.starts_with("1650 ms")
    and last.ends_with("as no majority replied in time")
}
