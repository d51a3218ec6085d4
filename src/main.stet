import cli
import io
import system
import ./audit
import ./cluster { ServerCount }
import ./history { History }
import ./script
import ./simulation { Run, Settings }
import ./transcript { Detail }

// Runs a simulated cluster of mill servers, which store reel quality records on a majority.
type Command =
  | play(Play)                    // play a script of calls, deliveries and faults
  | simulate(Simulate, Settings)  // make random calls under random faults, and check the rules

type RunCount = Int where it >= 1

data Simulate {
  seed: u64 = 1,       // the first run's seed
  runs: RunCount = 1,  // how many runs to make, each with the next seed
  trace: Bool,         // print each call, crash and restart
  messages: Bool,      // print those, and what becomes of each message
}

data Play {
  file: cli.File?,           // the script, or else standard input
  servers: ServerCount = 3,  // how many servers there are
  quick_reads: Bool,         // skip a read's second round if its majority has the same records
  messages: Bool,            // print what becomes of each message
}

Command is cli.Cli
Play is cli.Cli { file as "SCRIPT" }

fn play(options: Play) -> u8 {
  // Success means that the script was played, and that its own history passed the audit.
  claim if result == 0 {
    any script.play(_, given, _) returned played {
      any audit.check(history, server_count) returned _ {
        identical(history, played.history) and server_count == given.servers
      }
    }
  }

  bytes = io.reader_or_stdin(options.file?.path()).read_all() catch e {
    return io.report(2, "reels: {e}")
  }

  text = bytes.utf8() else return io.report(2, "reels: the script isn't UTF-8")
  script_options = script.Options {
    servers: options.servers,
    quick_reads: options.quick_reads,
    detail: if options.messages { :messages } else { :calls },
  }

  played = script.play(text, script_options, line => Console.print(line)) catch e {
    return io.report(2, "reels: line {e.line_number}: {system.unquoted_line(e.problem)}")
  }

  if passes_audit(played.history, options.servers) { 0 } else { 1 }
}

fn simulate(options: Simulate, settings: Settings) -> u8 {
  // Success means that every run was made, and that each one's own history passed the audit.
  claim if result == 0 { simulation.run.calls.size == options.runs }
  claim if result == 0 {
    after simulation.run(given, _, _, _) returned made {
      any audit.check(history, server_count) returned _ {
        identical(history, made.history) and server_count == given.servers
      }
    }
  }

  // Each run has the settings that were asked for, and the next seed.
  claim before simulation.run(given, run_seed, _, _) {
    given == settings and run_seed == options.seed + simulation.run.calls.size
  }

  // After a broken rule, it starts no other run, and doesn't say that none was broken.
  claim before simulation.run(_, _, _, _) { audit.check never failed }
  claim before Console.print(_) { audit.check never failed }

  last_seed = options.seed.checked_add(u64(options.runs - 1))
    else return cli.report(cli.invalid("reels", "--runs goes past the last seed"))

  detail: Detail = if options.messages {
    :messages
  } else if options.trace {
    :calls
  } else {
    :nothing
  }

  for seed in options.seed..=last_seed {
    run = simulation.run(settings, seed, detail, line => Console.print(line))
    Console.print("seed {seed}: {summary(run)}")
    if not passes_audit(run.history, settings.servers) { return 1 }
  }

  Console.print("No rule was broken in {options.runs.with_noun("run", "runs")}.")
  0
}

fn summary(run: Run) -> Text {
  succeeded = run.history.count((_, call) => call.has_succeeded())
  refused = run.history.count((_, call) => call.is_refused())
  tally = run.tally
  "{succeeded} of {run.history.size} calls succeeded; refused {refused}; crashes {tally.crashes}; "
    + "messages delivered {tally.delivered}, lost {tally.lost}, repeated {tally.repeated}; "
    + "fingerprint {run.fingerprint.hex(16)}"
}

// Says what's wrong if it doesn't.
fn passes_audit(history: History, servers: ServerCount) -> Bool {
  audit.check(history, servers) catch violation {
    io.print_error("reels: a rule was broken: {violation}")
    return false
  }

  true
}

fn main() -> u8 {
  // The exit code is 1 if a rule was broken, and for no other reason.
  claim (result == 1) == audit.check failed _

  // Apart from --help, success is that of `play` or `simulate`, whose claims say what it means.
  claim if result == 0 { cli.read failed _ or play returned 0 or simulate returned 0 }

  command = cli.read<Command>("reels") catch e { return cli.report(e) }
  match command {
    :play(options) => play(options)
    :simulate(options, settings) => simulate(options, settings)
  }
}
