// The helpers that run the real main on a simulated machine, and the tests of the command line. The
// other tests that run main are in end_to_end/, which has a file for each subject.
import server/scenarios { CommandResult, run_command }
import ./history { Call, End }
import ./record { CallId }
import ./records { Records }

pub fn with_tool(scene: fn()) { scenarios.run(main, autostart: false, scene) }

// Plays a script, and returns the lines that say more than that a call begins.
pub fn played(script: [u8], options: Str = "") -> List<Text> {
  result = run_command("play {options}".trim(), input: script.utf8_lossy())
  expect result.exit_code == 0 and result.stderr == ""
  result.stdout.lines().filter(line => not line.ends_with(": begins")).map(line => "{line}")
}

// ## Options and exit codes

test "a missing or unreadable script, or a wrong option, exits with 2" with scenarios {
  with_tool(() => {
    expect run_command("play x")
      == CommandResult { exit_code: 2, stderr: "reels: \"x\": no such file or folder\n" }
    expect run_command("play", input: [0xff])
      == CommandResult { exit_code: 2, stderr: "reels: the script isn't UTF-8\n" }
    expect run_command("play --servers 0").exit_code == 2
  })
}

test "simulate refuses numbers that are out of range" with scenarios {
  with_tool(() => {
    last_seed = "--seed 18446744073709551615"
    expect run_command("simulate --calls 0 {last_seed}").exit_code == 0
    for options in [
      "--servers 0",
      "--reels 0",
      "--reasons -1",
      "--runs 0",
      "--loss 101",
      "{last_seed} --runs 2",
    ] {
      result = run_command("simulate {options}")
      expect result.exit_code == 2 and result.stdout == ""
    }
  })
}

test "each command's --help lists --quick-reads" with scenarios {
  command = each("play", "simulate")
  with_tool(() => {
    expect run_command("{command} --help").stdout.contains("--quick-reads")
  })
}

// No input can make the servers break a rule, so main's claims cover the exit code.
test "a broken rule fails the audit, and is reported" {
  var history: History = Map()
  end = End { at: 1, outcome: :succeeded(Records.new()) }
  history[CallId { server: 0, number: 1 }] = Call { reel: "R1", task: :read, began: 0, end }
  Stderr.write.answer_next(:done)
  expect not passes_audit(history, 3)
  expect Stderr.write.calls.map(call => call.args.bytes.utf8_lossy()) == [
    "reels: a rule was broken: s1#1 succeeded without a majority: "
      + "0 of 3 servers had acknowledged its record, and 0 had it saved\n",
  ]
}

// ## What --messages and --trace print

test "--messages prints what becomes of each message" with scenarios {
  script = "hold R at s1\nsettle\nread R at s1\nround\nrepeat s1 to s1\nlose all to all"
  with_tool(() => {
    expect played(script, "--servers 1 --messages") == [
      "  delivered s1 > s1 for s1#1 R: ask for version",
      "  delivered s1 > s1 for s1#1 R: has v0",
      "  delivered s1 > s1 for s1#1 R: reserve v1",
      "  delivered s1 > s1 for s1#1 R: reserved v1",
      "  delivered s1 > s1 for s1#1 R: store on hold (v1 by s1#1)",
      "  delivered s1 > s1 for s1#1 R: stored on hold (v1 by s1#1)",
      "s1#1 hold R: ok, on hold (v1 by s1#1)",
      "  delivered s1 > s1 for s1#2 R: ask for record",
      "  delivered s1 > s1 for s1#2 R: has on hold (v1 by s1#1)",
      "  repeated  s1 > s1 for s1#2 R: store on hold (v1 by s1#1)",
      "  lost      s1 > s1 for s1#2 R: store on hold (v1 by s1#1)",
      "  lost      s1 > s1 for s1#2 R: store on hold (v1 by s1#1)",
      "s1#2 read R: still waiting for a majority",
    ]
  })
}

test "a release's first round asks for records" with scenarios {
  with_tool(() => {
    expect played("release R7 at s1\nsettle\n", "--servers 1 --messages") == [
      "  delivered s1 > s1 for s1#1 R7: ask for record",
      "  delivered s1 > s1 for s1#1 R7: has ungraded",
      "  delivered s1 > s1 for s1#1 R7: reserve v1",
      "  delivered s1 > s1 for s1#1 R7: reserved v1",
      "  delivered s1 > s1 for s1#1 R7: store released (v1 by s1#1)",
      "  delivered s1 > s1 for s1#1 R7: stored released (v1 by s1#1)",
      "s1#1 release R7: ok, released (v1 by s1#1)",
    ]
  })
}

test "--messages names the reasons" with scenarios {
  script = "hold R for a at s1\nsettle\nrelease R for b at s1\nsettle"
  both = "on hold for a (v1 by s1#1); released for b (v1 by s1#2)"
  with_tool(() => {
    expect played(script, "--servers 1 --messages")
        .map(line => line.replace("  delivered s1 > s1 ", ""))
      == [
        "for s1#1 R for a: ask for version",
        "for s1#1 R for a: has v0",
        "for s1#1 R for a: reserve v1",
        "for s1#1 R for a: reserved v1",
        "for s1#1 R for a: store on hold for a (v1 by s1#1)",
        "for s1#1 R for a: stored on hold for a (v1 by s1#1)",
        "s1#1 hold R for a: ok, on hold for a (v1 by s1#1)",
        "for s1#2 R for b: ask for record",
        "for s1#2 R for b: has on hold for a (v1 by s1#1)",
        "for s1#2 R for b: reserve v1",
        "for s1#2 R for b: reserved v1",
        "for s1#2 R for b: store {both}",
        "for s1#2 R for b: stored {both}",
        "s1#2 release R for b: ok, released for b (v1 by s1#2); still on hold for a (v1 by s1#1)",
      ]
  })
}

test "--messages shows that each repeat adds one copy" with scenarios {
  script = """
    hold R7 for wet at s1
    settle
    release R7 at s1
    round
    round
    repeat s1 to s1
    repeat s1 to s1
    lose all to all
    timeout s1
    show R7
    """

  with_tool(() => {
    expect played(script, "--servers 1 --messages") == [
      "  delivered s1 > s1 for s1#1 R7 for wet: ask for version",
      "  delivered s1 > s1 for s1#1 R7 for wet: has v0",
      "  delivered s1 > s1 for s1#1 R7 for wet: reserve v1",
      "  delivered s1 > s1 for s1#1 R7 for wet: reserved v1",
      "  delivered s1 > s1 for s1#1 R7 for wet: store on hold for wet (v1 by s1#1)",
      "  delivered s1 > s1 for s1#1 R7 for wet: stored on hold for wet (v1 by s1#1)",
      "s1#1 hold R7 for wet: ok, on hold for wet (v1 by s1#1)",
      "  delivered s1 > s1 for s1#2 R7: ask for record",
      "  delivered s1 > s1 for s1#2 R7: has on hold for wet (v1 by s1#1)",
      "  delivered s1 > s1 for s1#2 R7: reserve v1",
      "  delivered s1 > s1 for s1#2 R7: reserved v1",
      "  repeated  s1 > s1 for s1#2 R7: store released (v1 by s1#2); on hold for wet (v1 by s1#1)",
      "  repeated  s1 > s1 for s1#2 R7: store released (v1 by s1#2); on hold for wet (v1 by s1#1)",
      "  lost      s1 > s1 for s1#2 R7: store released (v1 by s1#2); on hold for wet (v1 by s1#1)",
      "  lost      s1 > s1 for s1#2 R7: store released (v1 by s1#2); on hold for wet (v1 by s1#1)",
      "  lost      s1 > s1 for s1#2 R7: store released (v1 by s1#2); on hold for wet (v1 by s1#1)",
      "s1#2 release R7: unconfirmed, as no majority replied in time",
      "s1 has R7 saved as ungraded; on hold for wet (v1 by s1#1)",
    ]
  })
}

test "--trace prints the calls, and --messages adds the messages" with scenarios {
  with_tool(() => {
    traced = run_command("simulate --calls 8 --trace").stdout
    expect traced.lines()[..3] == [
      "      0 ms  s4#1 hold R2: begins",
      "    118 ms  s5#1 read R2: begins",
      "    197 ms  s4#1 hold R2: ok, on hold (v1 by s4#1)",
    ]

    detailed = run_command("simulate --calls 8 --messages").stdout
    expect detailed.lines().filter(line => not line.contains(" > ")) == traced.lines()
    expect detailed.count(" > ") == 242 + 36 + 24
  })
}

// ## A seed repeats its run (rule 7 of NOTES.md)

// The fingerprints pin the runs, so that a seed in a bug report still means the same run later.
// Only a deliberate change to the rules, the simulation or the transcript should alter them.
test "simulate sums up each run, and a run doesn't depend on those before it" with scenarios {
  first = "seed 1: 162 of 200 calls succeeded; refused 2; crashes 36; "
    + "messages delivered 4621, lost 1151, repeated 449; fingerprint e6bd5886c11d9b9b\n"
  second = "seed 2: 152 of 200 calls succeeded; refused 13; crashes 32; "
    + "messages delivered 4773, lost 1190, repeated 461; fingerprint 76a9fd396ec53ff1\n"
  with_tool(() => {
    expect run_command("simulate --runs 2")
      == CommandResult { stdout: "{first}{second}No rule was broken in 2 runs.\n" }
    expect run_command("simulate --seed 2")
      == CommandResult { stdout: "{second}No rule was broken in 1 run.\n" }
  })
}

test "with --reasons 0, a seed gives its pinned run" with scenarios {
  with_tool(() => {
    expect run_command("simulate --seed 7 --runs 2 --reasons 0") == CommandResult {
      stdout: "seed 7: 161 of 200 calls succeeded; refused 4; crashes 44; "
        + "messages delivered 4710, lost 1211, repeated 456; fingerprint 38e37460b2950dd4\n"
        + "seed 8: 158 of 200 calls succeeded; refused 7; crashes 41; "
        + "messages delivered 4920, lost 1236, repeated 514; fingerprint 75bb58a61e1a5e20\n"
        + "No rule was broken in 2 runs.\n",
    }
  })
}

test "with reasons and quick reads, a seed gives its pinned run" with scenarios {
  command = "simulate --seed 3 --runs 2 --servers 3 --reels 1 --reasons 2 --quick-reads"
  with_tool(() => {
    expect run_command(command) == CommandResult {
      stdout: "seed 3: 159 of 200 calls succeeded; refused 3; crashes 36; "
        + "messages delivered 2421, lost 727, repeated 244; fingerprint 105197fab7b08c25\n"
        + "seed 4: 167 of 200 calls succeeded; refused 2; crashes 30; "
        + "messages delivered 2538, lost 656, repeated 268; fingerprint 871cb67ce3834d3e\n"
        + "No rule was broken in 2 runs.\n",
    }
  })
}
