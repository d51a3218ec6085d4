// Holds for separate reasons. The numbers are those of NOTES.md.
import server/scenarios { CommandResult, run_command }
import /src/main { played, with_tool }

const two_labs: [u8] = embed "../../examples/two-labs.txt"

// ## Each reason has its own record (rules 1, 8 and 9)

test "a reel that two labs hold is released only once both have lifted their holds" with scenarios {
  with_tool(() => {
    expect played(two_labs) == [
      "s1#1 release R7: ok, released (v1 by s1#1)",
      "s1#2 hold R7 for moisture: ok, on hold for moisture (v1 by s1#2)",
      "s2#1 hold R7 for caliper: ok, on hold for caliper (v1 by s2#1)",
      "s3#1 read R7: ok, on hold for caliper (v1 by s2#1); on hold for moisture (v1 by s1#2)",
      "s1#3 release R7 for moisture: ok, released for moisture (v2 by s1#3); "
        + "still on hold for caliper (v1 by s2#1)",
      "s3#2 read R7: ok, on hold for caliper (v1 by s2#1)",
      "s2#2 release R7 for caliper: ok, released for caliper (v2 by s2#2)",
      "s3#3 read R7: ok, released (v1 by s1#1); released for caliper (v2 by s2#2); "
        + "released for moisture (v2 by s1#3)",
    ]
  })
}

test "reasons are compared exactly, and a plain release lifts only a plain hold" with scenarios {
  script = """
    hold R7 for moisture at s1
    settle
    release R7 for moisture at s1
    settle
    read R7 at s2
    settle
    hold R7 for caliper at s2
    settle
    hold R7 for Tear at s3
    settle
    hold R7 at s3
    settle
    release R7 for tear at s1   # Not the same reason as Tear.
    settle
    release R7 at s1            # This lifts only the plain hold.
    settle
    read R7 at s2
    read R8 at s2
    settle
    show R7
    """

  with_tool(() => {
    expect played(script) == [
      "s1#1 hold R7 for moisture: ok, on hold for moisture (v1 by s1#1)",
      "s1#2 release R7 for moisture: ok, released for moisture (v2 by s1#2)",
      "s2#1 read R7: ok, ungraded; released for moisture (v2 by s1#2)",
      "s2#2 hold R7 for caliper: ok, on hold for caliper (v1 by s2#2)",
      "s3#1 hold R7 for Tear: ok, on hold for Tear (v1 by s3#1)",
      "s3#2 hold R7: ok, on hold (v1 by s3#2)",
      "s1#3 release R7 for tear: ok, released for tear (v1 by s1#3); "
        + "still on hold (v1 by s3#2); still on hold for Tear (v1 by s3#1); "
        + "still on hold for caliper (v1 by s2#2)",
      "s1#4 release R7: ok, released (v2 by s1#4); still on hold for Tear (v1 by s3#1); "
        + "still on hold for caliper (v1 by s2#2)",
      "s2#3 read R7: ok, on hold for Tear (v1 by s3#1); on hold for caliper (v1 by s2#2)",
      "s2#4 read R8: ok, ungraded",
      "s1 has R7 saved as released (v2 by s1#4); on hold for Tear (v1 by s3#1); "
        + "on hold for caliper (v1 by s2#2); released for moisture (v2 by s1#2); "
        + "released for tear (v1 by s1#3)",
      "s2 has R7 saved as released (v2 by s1#4); on hold for Tear (v1 by s3#1); "
        + "on hold for caliper (v1 by s2#2); released for moisture (v2 by s1#2); "
        + "released for tear (v1 by s1#3)",
      "s3 has R7 saved as released (v2 by s1#4); on hold for Tear (v1 by s3#1); "
        + "on hold for caliper (v1 by s2#2); released for moisture (v2 by s1#2); "
        + "released for tear (v1 by s1#3)",
    ]
  })
}

test "only a newer record for its own reason refuses a release" with scenarios {
  script = """
    hold R7 for moisture at s1
    settle
    crash s3
    hold R7 for caliper at s2
    hold R8 for caliper at s2
    hold R8 for moisture at s1
    settle
    restart s3
    release R7 for moisture at s3   # s3 missed only another reason's hold.
    settle
    release R8 for moisture at s3   # Here it missed this reason's too.
    settle
    release R8 for caliper at s3    # The refusal brought it up to date on both.
    settle
    """

  with_tool(() => {
    expect played(script) == [
      "s1#1 hold R7 for moisture: ok, on hold for moisture (v1 by s1#1)",
      "s3 crashes",
      "s2#1 hold R7 for caliper: ok, on hold for caliper (v1 by s2#1)",
      "s2#2 hold R8 for caliper: ok, on hold for caliper (v1 by s2#2)",
      "s1#2 hold R8 for moisture: ok, on hold for moisture (v1 by s1#2)",
      "s3 restarts",
      "s3#1 release R7 for moisture: ok, released for moisture (v2 by s3#1); "
        + "still on hold for caliper (v1 by s2#1)",
      "s3#2 release R8 for moisture: "
        + "refused, as the newest record is on hold for moisture (v1 by s1#2); "
        + "still on hold for caliper (v1 by s2#2)",
      "s3#3 release R8 for caliper: ok, released for caliper (v2 by s3#3); "
        + "still on hold for moisture (v1 by s1#2)",
    ]
  })
}

test "a release that began before a hold for its reason doesn't overturn it" with scenarios {
  script = """
    release R7 for moisture at s3
    hold R7 for moisture at s1
    round s1 s2
    round s1 s2                 # The hold reserves v1, but isn't stored yet.
    lose s1 to all
    round s2 s3
    round s2 s3
    deliver s3 to s3            # Only s3 stores the release, which began first.
    lose s3 to all
    crash s3
    retry s1
    settle
    release R7 at s2
    settle
    restart s3
    show R7
    read R7 at s3
    settle s1 s3
    hold R7 for caliper at s2
    """

  with_tool(() => {
    expect played(script) == [
      "s3 crashes",
      "s3#1 release R7 for moisture: unconfirmed, as its server crashed",
      "s1#1 hold R7 for moisture: ok, on hold for moisture (v1 by s1#1)",
      "s2#1 release R7: ok, released (v1 by s2#1); still on hold for moisture (v1 by s1#1)",
      "s3 restarts",
      "s1 has R7 saved as released (v1 by s2#1); on hold for moisture (v1 by s1#1)",
      "s2 has R7 saved as released (v1 by s2#1); on hold for moisture (v1 by s1#1)",
      "s3 has R7 saved as ungraded; released for moisture (v1 by s3#1)",
      "s3#2 read R7: ok, on hold for moisture (v1 by s1#1)",
      "s2#2 hold R7 for caliper: still waiting for a majority",
    ]
  })
}

test "a read can't name a reason" with scenarios {
  script = "hold R7 for moisture at s1\nsettle\nread R7 for moisture at s2\nsettle\n"
  with_tool(() => {
    expect run_command("play", input: script) == CommandResult {
      exit_code: 2,
      stdout: "s1#1 hold R7 for moisture: begins\n"
        + "s1#1 hold R7 for moisture: ok, on hold for moisture (v1 by s1#1)\n",
      stderr: "reels: line 3: a read covers the whole reel, and takes no reason\n",
    }
  })
}

// ## A release carries the holds that it found (rule 10)

test "a slow read that finds a release also finds the hold that was placed before it"
    with scenarios {
  script = """
    release R7 at s1
    settle
    hold R7 for moisture at s1
    settle
    read R7 at s2
    deliver s2 to s3
    deliver s3 to s2            # The read hears from s3 before the caliper hold,
    hold R7 for caliper at s1
    settle s1 s3
    lose s1 to s2               # which never reaches s2.
    release R7 for moisture at s1
    settle s1 s3
    deliver s1 to s2            # The release does.
    show R7
    settle s2                   # The read's second reply is from s2.
    settle
    """

  with_tool(() => {
    expect played(script) == [
      "s1#1 release R7: ok, released (v1 by s1#1)",
      "s1#2 hold R7 for moisture: ok, on hold for moisture (v1 by s1#2)",
      "s1#3 hold R7 for caliper: ok, on hold for caliper (v1 by s1#3)",
      "s1#4 release R7 for moisture: ok, released for moisture (v2 by s1#4); "
        + "still on hold for caliper (v1 by s1#3)",
      "s1 has R7 saved as released (v1 by s1#1); on hold for caliper (v1 by s1#3); "
        + "released for moisture (v2 by s1#4)",
      "s2 has R7 saved as released (v1 by s1#1); on hold for caliper (v1 by s1#3); "
        + "released for moisture (v2 by s1#4)",
      "s3 has R7 saved as released (v1 by s1#1); on hold for caliper (v1 by s1#3); "
        + "released for moisture (v2 by s1#4)",
      "s2#1 read R7: ok, on hold for caliper (v1 by s1#3)",
    ]
  })
}

test "a release passes on a half-written hold for another reason, and a hold doesn't"
    with scenarios {
  script = """
    hold R7 for caliper at s1
    round
    round
    deliver s1 to s2            # Only s2 stores it.
    lose s1 to all
    crash s1
    hold R7 for moisture at s2  # A hold doesn't pass it on,
    settle
    show R7
    release R7 for moisture at s3   # but a release does.
    settle
    crash s2
    restart s1
    read R7 at s1
    settle
    """

  with_tool(() => {
    expect played(script) == [
      "s1 crashes",
      "s1#1 hold R7 for caliper: unconfirmed, as its server crashed",
      "s2#1 hold R7 for moisture: ok, on hold for moisture (v1 by s2#1)",
      "s1 has R7 saved as ungraded",
      "s2 has R7 saved as ungraded; on hold for caliper (v1 by s1#1); "
        + "on hold for moisture (v1 by s2#1)",
      "s3 has R7 saved as ungraded; on hold for moisture (v1 by s2#1)",
      "s3#1 release R7 for moisture: ok, released for moisture (v2 by s3#1); "
        + "still on hold for caliper (v1 by s1#1)",
      "s2 crashes",
      "s1 restarts",
      "s1#2 read R7: ok, on hold for caliper (v1 by s1#1)",
    ]
  })
}
