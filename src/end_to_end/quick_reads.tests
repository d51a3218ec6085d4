// Reads with --quick-reads. The numbers are those of NOTES.md.
import server/scenarios { run_command }
import /src/main { played, with_tool }

const quick_read: [u8] = embed "../../examples/quick-read.txt"
const two_different_holds: [u8] = embed "../../examples/two-different-holds.txt"

// ## When a read takes one round (rules 5 and 11)

test "with --quick-reads, a read of a settled reel answers after one round" with scenarios {
  script = """
    release R7 at s1
    settle
    read R7 at s2
    read R8 at s3
    round
    hold R7 for moisture at s1
    hold R7 for caliper at s2
    settle
    read R7 at s3
    round
    release R7 for moisture at s1
    release R7 for caliper at s2
    settle
    read R7 at s3
    round
    """

  with_tool(() => {
    expect played(script, "--quick-reads") == [
      "s1#1 release R7: ok, released (v1 by s1#1)",
      "s2#1 read R7: ok, released (v1 by s1#1)",
      "s3#1 read R8: ok, ungraded",
      "s1#2 hold R7 for moisture: ok, on hold for moisture (v1 by s1#2)",
      "s2#2 hold R7 for caliper: ok, on hold for caliper (v1 by s2#2)",
      "s3#2 read R7: ok, on hold for caliper (v1 by s2#2); on hold for moisture (v1 by s1#2)",
      "s1#3 release R7 for moisture: ok, released for moisture (v2 by s1#3); "
        + "still on hold for caliper (v1 by s2#2)",
      "s2#3 release R7 for caliper: ok, released for caliper (v2 by s2#3); "
        + "still on hold for moisture (v1 by s1#2)",
      "s3#3 read R7: ok, released (v1 by s1#1); released for caliper (v2 by s2#3); "
        + "released for moisture (v2 by s1#3)",
    ]
  })
}

test "without --quick-reads, one round isn't enough for a read" with scenarios {
  script = """
    release R7 at s1
    settle
    read R7 at s2
    round   # Without the option, one round isn't enough.
    """

  with_tool(() => {
    expect played(script) == [
      "s1#1 release R7: ok, released (v1 by s1#1)",
      "s2#1 read R7: still waiting for a majority",
    ]
  })
}

test "a quick read needs a majority, however often replies are repeated" with scenarios {
  script = """
    hold R7 at s1
    settle
    read R7 at s1
    read R8 at s2
    repeat s1 to s2
    repeat s2 to s1
    round s1 s2
    timeout s2
    round s1 s3
    """

  with_tool(() => {
    expect played(script, "--quick-reads --servers 5") == [
      "s1#1 hold R7: ok, on hold (v1 by s1#1)",
      "s2#1 read R8: no answer, as no majority replied in time",
      "s1#2 read R7: ok, on hold (v1 by s1#1)",
    ]
  })
}

test "with --quick-reads, holds and releases keep all of their rounds" with scenarios {
  script = """
    hold R7 at s1
    round
    round
    show R7
    round
    release R7 at s2
    round
    round
    show R7
    round
    """

  with_tool(() => {
    expect played(script, "--quick-reads") == [
      "s1 has R7 saved as ungraded",
      "s2 has R7 saved as ungraded",
      "s3 has R7 saved as ungraded",
      "s1#1 hold R7: ok, on hold (v1 by s1#1)",
      "s1 has R7 saved as on hold (v1 by s1#1)",
      "s2 has R7 saved as on hold (v1 by s1#1)",
      "s3 has R7 saved as on hold (v1 by s1#1)",
      "s2#1 release R7: ok, released (v2 by s2#1)",
    ]
  })
}

// ## A quick read stores nothing

test "a quick read sends nothing after its answer" with scenarios {
  script = """
    read R7 at s1
    settle   # The third reply comes after the answer, and nothing is stored.
    """

  with_tool(() => {
    expect played(script, "--quick-reads --messages") == [
      "  delivered s1 > s1 for s1#1 R7: ask for record",
      "  delivered s1 > s2 for s1#1 R7: ask for record",
      "  delivered s1 > s3 for s1#1 R7: ask for record",
      "  delivered s1 > s1 for s1#1 R7: has ungraded",
      "  delivered s2 > s1 for s1#1 R7: has ungraded",
      "s1#1 read R7: ok, ungraded",
      "  delivered s3 > s1 for s1#1 R7: has ungraded",
    ]
  })
}

test "simulate stores nothing for a quick read" with scenarios {
  (option, is_stored) = each(("", true), (" --quick-reads", false))
  with_tool(() => {
    result = run_command("simulate --servers 1 --calls 20 --messages{option}")
    expect result.exit_code == 0
    reads = result.stdout.lines().filter_map(line => {
      [_, "ms", call, "read", _, "ok,", ..] = line.words().list() else return none
      "{call}"
    })

    expect not reads.is_empty()
    stores = result.stdout.lines().filter(line => line.contains(": store "))
    for call in reads {
      expect stores.any(line => line.contains(" for {call} ")) == is_stored
    }
  })
}

test "a quick read doesn't catch up its own server, but a refusal's write-back does"
    with scenarios {
  hold = "on hold for moisture (v1 by s1#1)"
  answered: List<Text> = [
    "s3 crashes",
    "s1#1 hold R7 for moisture: ok, {hold}",
    "s3 restarts",
    "s3#1 read R7: ok, {hold}",
  ]

  caught_up = List.filled_by(3, i => "s{i + 1} has R7 saved as ungraded; {hold}")
  behind = caught_up[..2] + ["s3 has R7 saved as ungraded"]
  refused: List<Text> = ["s3#2 release R7 for moisture: refused, as the newest record is {hold}"]

  // This delivers all that the read left in flight, and then takes the release a round at a time.
  (until_release, _) = quick_read.cut_bytes("release R7")
  slowly = "settle\nshow R7\nrelease R7 for moisture at s3\nround\nshow R7\nround\nshow R7"
  with_tool(() => {
    expect played(quick_read, "--quick-reads") == answered + behind + refused
    expect played(concat([until_release, slowly]), "--quick-reads")
      == answered + behind + behind + behind + refused + caught_up
  })
}

// ## A read whose replies differ writes back (rule 1)

test "a quick read whose first majority disagrees writes back, and waits for no more replies"
    with scenarios {
  script = """
    release R7 at s1
    settle
    hold R7 at s1
    round
    round
    deliver s1 to s1
    lose all to all
    timeout s1
    read R7 at s2
    round   # s1 and s2 reply first, and disagree. s3's reply changes nothing.
    show R7
    round
    show R7
    """

  with_tool(() => {
    expect played(script, "--quick-reads") == [
      "s1#1 release R7: ok, released (v1 by s1#1)",
      "s1#2 hold R7: unconfirmed, as no majority replied in time",
      "s1 has R7 saved as on hold (v2 by s1#2)",
      "s2 has R7 saved as released (v1 by s1#1)",
      "s3 has R7 saved as released (v1 by s1#1)",
      "s2#1 read R7: ok, on hold (v2 by s1#2)",
      "s1 has R7 saved as on hold (v2 by s1#2)",
      "s2 has R7 saved as on hold (v2 by s1#2)",
      "s3 has R7 saved as on hold (v2 by s1#2)",
    ]
  })
}

test "a hold that was seen stays, though its quick read's majority agreed on the status"
    with scenarios {
  with_tool(() => {
    expect played(two_different_holds, "--quick-reads") == [
      "s1#1 hold R7: ok, on hold (v1 by s1#1)",
      "s2#1 release R7: ok, released (v2 by s2#1)",
      "s2#2 hold R7: unconfirmed, as no majority replied in time",
      "s1 has R7 saved as on hold (v1 by s1#1)",
      "s2 has R7 saved as on hold (v3 by s2#2)",
      "s3 has R7 saved as released (v2 by s2#1)",
      "s1#2 read R7: ok, on hold (v3 by s2#2)",
      "s3#1 read R7: ok, on hold (v3 by s2#2)",
    ]
  })
}

test "a read that has stopped being quick waits for a majority's write-back" with scenarios {
  script = """
    hold R7 at s1
    settle
    release R7 at s2
    settle s2 s3
    lose all to all
    hold R7 at s2
    round
    round
    deliver s2 to s2
    lose all to all
    timeout s2
    read R7 at s1
    round s1 s2
    show R7
    lose all to all
    retry s1
    round s2 s3
    round s1 s2
    read R7 at s3
    settle s1 s3
    show R7
    """

  with_tool(() => {
    expect played(script, "--quick-reads") == [
      "s1#1 hold R7: ok, on hold (v1 by s1#1)",
      "s2#1 release R7: ok, released (v2 by s2#1)",
      "s2#2 hold R7: unconfirmed, as no majority replied in time",
      "s1 has R7 saved as on hold (v1 by s1#1)",
      "s2 has R7 saved as on hold (v3 by s2#2)",
      "s3 has R7 saved as released (v2 by s2#1)",
      "s1#2 read R7: ok, on hold (v3 by s2#2)",
      "s3#1 read R7: ok, on hold (v3 by s2#2)",
      "s1 has R7 saved as on hold (v3 by s2#2)",
      "s2 has R7 saved as on hold (v3 by s2#2)",
      "s3 has R7 saved as on hold (v3 by s2#2)",
    ]
  })
}

test "a hold that a quick read found lifted isn't back in the next read" with scenarios {
  script = """
    hold R7 for moisture at s1
    settle
    hold R7 for caliper at s1
    settle s1 s3       # s2 misses the caliper hold,
    lose all to all
    release R7 for caliper at s1
    round
    round
    deliver s1 to s1   # and only s1 stores its release.
    lose all to all
    timeout s1
    read R7 at s2
    settle s1 s2       # Each of these has just the moisture hold to show.
    read R7 at s3
    settle s2 s3
    """

  with_tool(() => {
    expect played(script, "--quick-reads") == [
      "s1#1 hold R7 for moisture: ok, on hold for moisture (v1 by s1#1)",
      "s1#2 hold R7 for caliper: ok, on hold for caliper (v1 by s1#2)",
      "s1#3 release R7 for caliper: unconfirmed, as no majority replied in time",
      "s2#1 read R7: ok, on hold for moisture (v1 by s1#1)",
      "s3#1 read R7: ok, on hold for moisture (v1 by s1#1)",
    ]
  })
}
