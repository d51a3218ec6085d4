import ./audit

type FewServers = Int where 1 <= it <= 7

fn quiet_run(settings: Settings, seed: u64) -> Run {
  run(settings, seed, :nothing, _ => {})
}

fn success_count(history: History) -> Int { history.count((_, call) => call.answer() is not none) }

test "every call ends and no rule is broken, whatever the faults" (
  seed: u64,
  servers: FewServers,
  loss: Percent,
  repeats: Percent,
  late: Percent,
  crashes: Percent,
) {
  history = quiet_run(Settings { servers, calls: 20, loss, repeats, late, crashes }, seed).history
  expect history.size == 20 and history.all((_, call) => call.end is not none)
  audit.check(history)
}

test "the default faults all occur, and most calls succeed anyway" {
  result = quiet_run(Settings {}, u64(each(1..=10)))
  audit.check(result.history)
  expect result.tally.lost > 100 and result.tally.repeated > 100 and result.tally.crashes > 10
  expect 100 < success_count(result.history) < 200
}

test "every call succeeds if messages are only repeated and reordered" (
  seed: u64,
  servers: FewServers,
  repeats: Percent,
) {
  settings = Settings { servers, calls: 20, loss: 0, repeats, late: 0, crashes: 0 }
  expect success_count(quiet_run(settings, seed).history) == 20
}

test "no call succeeds if every message is lost" {
  expect success_count(quiet_run(Settings { loss: 100 }, 1).history) == 0
}

test "a seed repeats its run, and the fingerprint is that of the transcript" (seed: u64) {
  settings = Settings { calls: 10 }
  var printed = ""
  first = run(settings, seed, :messages, line => printed.add(line))
  expect first.fingerprint == fnv.hash_64(printed)
  expect quiet_run(settings, seed) == first
  expect quiet_run(settings, seed +% 1).fingerprint != first.fingerprint
}
