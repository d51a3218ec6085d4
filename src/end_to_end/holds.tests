// The servers' rules for a reel's holds and releases. The numbers are those of NOTES.md.
import server/scenarios { write_file }
import /src/main { played, with_tool }

const half_written_hold: [u8] = embed "../../examples/half-written-hold.txt"
const abandoned_release: [u8] = embed "../../examples/abandoned-release.txt"
const overlapping_release: [u8] = embed "../../examples/overlapping-release.txt"
const taken_back_release: [u8] = embed "../../examples/taken-back-release.txt"
const no_majority: [u8] = embed "../../examples/no-majority.txt"
const late_ok: [u8] = embed "../../examples/late-ok.txt"
const unfound_hold: [u8] = embed "../../examples/unfound-hold.txt"

// ## A hold never reverts to an earlier release (rule 1)

test "a hold that was seen stays, though its writer crashed halfway" with scenarios {
  with_tool(() => {
    expect played(half_written_hold) == [
      "s1#1 release R7: ok, released (v1 by s1#1)",
      "s1 crashes",
      "s1#2 hold R7: unconfirmed, as its server crashed",
      "s1 has R7 saved as released (v1 by s1#1)",
      "s2 has R7 saved as on hold (v2 by s1#2)",
      "s3 has R7 saved as released (v1 by s1#1)",
      "s2#1 read R7: ok, on hold (v2 by s1#2)",
      "s2 crashes",
      "s1 restarts",
      "s1#3 read R7: ok, on hold (v2 by s1#2)",
    ]
  })
}

test "a release whose writer crashed halfway doesn't overturn a later hold" with scenarios {
  with_tool(() => {
    expect played(abandoned_release) == [
      "s3 crashes",
      "s3#1 release R7: unconfirmed, as its server crashed",
      "s1#1 hold R7: ok, on hold (v2 by s1#1)",
      "s2#1 read R7: ok, on hold (v2 by s1#1)",
      "s3 restarts",
      "s1 has R7 saved as on hold (v2 by s1#1)",
      "s2 has R7 saved as on hold (v2 by s1#1)",
      "s3 has R7 saved as released (v1 by s3#1)",
      "s3#2 read R7: ok, on hold (v2 by s1#1)",
      "s1 has R7 saved as on hold (v2 by s1#1)",
      "s2 has R7 saved as on hold (v2 by s1#1)",
      "s3 has R7 saved as on hold (v2 by s1#1)",
    ]
  })
}

test "a release that began before a hold doesn't overturn it after a crash" with scenarios {
  with_tool(() => {
    expect played(overlapping_release) == [
      "s3 crashes",
      "s3#1 release R7: unconfirmed, as its server crashed",
      "s1#1 hold R7: ok, on hold (v1 by s1#1)",
      "s2#1 read R7: ok, on hold (v1 by s1#1)",
      "s3 restarts",
      "s3#2 read R7: ok, on hold (v1 by s1#1)",
    ]
  })
}

// ## The two gaps that rule 1 leaves

test "a slow release may say ok after a hold was read, and the hold stays" with scenarios {
  with_tool(() => {
    expect played(late_ok) == [
      "s1#1 hold R7: ok, on hold (v2 by s1#1)",
      "s2#1 read R7: ok, on hold (v2 by s1#1)",
      "s3#1 release R7: ok, released (v1 by s3#1)",
      "s2#2 read R7: ok, on hold (v2 by s1#1)",
    ]
  })
}

test "a release that began while a hold was being written may lift it unfound" with scenarios {
  with_tool(() => {
    expect played(unfound_hold) == [
      "s1#1 hold R7: ok, on hold (v1 by s1#1)",
      "s1 crashes",
      "s1#2 release R7: unconfirmed, as its server crashed",
      "s3#1 hold R7: ok, on hold (v1 by s3#1)",
      "s2#1 read R7: ok, on hold (v1 by s3#1)",
      "s1 restarts",
      "s1#3 read R7: ok, released (v2 by s1#2)",
    ]
  })
}

// ## Concurrent writes and majorities (rules 4 and 5)

test "concurrent writes settle on the hold everywhere" with scenarios {
  writes = each("hold R at s1\nrelease R at s2", "release R at s2\nhold R at s1")
  with_tool(() => {
    expect played("{writes}\nsettle\nshow R", "--servers 2")[2..]
      == ["s1 has R saved as on hold (v1 by s1#1)", "s2 has R saved as on hold (v1 by s1#1)"]
  })
}

test "a tie goes to the hold, and then to the higher server by number" with scenarios {
  script = """
    hold R7 at s9
    hold R7 at s10
    release R8 at s65
    release R8 at s64
    hold R9 at s2
    release R9 at s66
    settle
    read R7 at s65
    read R8 at s1
    read R9 at s66
    settle
    """

  with_tool(() => {
    expect played(script, "--servers 66") == [
      "s9#1 hold R7: ok, on hold (v1 by s9#1)",
      "s10#1 hold R7: ok, on hold (v1 by s10#1)",
      "s65#1 release R8: ok, released (v1 by s65#1)",
      "s64#1 release R8: ok, released (v1 by s64#1)",
      "s2#1 hold R9: ok, on hold (v1 by s2#1)",
      "s66#1 release R9: ok, released (v1 by s66#1)",
      "s65#2 read R7: ok, on hold (v1 by s10#1)",
      "s1#1 read R8: ok, released (v1 by s65#1)",
      "s66#2 read R9: ok, on hold (v1 by s2#1)",
    ]
  })
}

test "repeated replies don't make a majority" with scenarios {
  with_tool(() => {
    expect played(no_majority) == [
      "s2 crashes",
      "s3 crashes",
      "s1#1 hold R7: unconfirmed, as no majority replied in time",
      "s2 restarts",
      "s1#2 hold R7: ok, on hold (v1 by s1#2)",
    ]
  })
}

test "half of the servers are no majority" with scenarios {
  lines = [
    "\u{feff}# Half of four is no majority.",
    "crash s3",
    "crash s4",
    "hold PM#2 at s1",
    "read PM#2 at s1",
    "repeat s1 to all",
    "settle",
    "timeout s1",
    "restart s4",
    "hold PM#2 at s2",
    "settle s1 s2",
    "retry s2",
    "settle",
    "read PM#2 at s4",
  ]

  with_tool(() => {
    write_file("shift.txt", lines.join("\r\n") + "\r\n")
    expect played("", "--servers 4 shift.txt") == [
      "s3 crashes",
      "s4 crashes",
      "s1#1 hold PM#2: unconfirmed, as no majority replied in time",
      "s1#2 read PM#2: no answer, as no majority replied in time",
      "s4 restarts",
      "s2#1 hold PM#2: ok, on hold (v1 by s2#1)",
      "s4#1 read PM#2: still waiting for a majority",
    ]
  })
}

// ## Refused releases (rules 2 and 8)

test "a delayed release is refused, though its server has since saved the hold" with scenarios {
  script = """
    release R7 at s1
    hold R7 at s2
    settle s2 s3
    read R7 at s3
    settle s2 s3
    deliver s2 to s1
    settle
    read R7 at s3
    settle
    show R7
    """

  with_tool(() => {
    expect played(script) == [
      "s2#1 hold R7: ok, on hold (v1 by s2#1)",
      "s3#1 read R7: ok, on hold (v1 by s2#1)",
      "s1#1 release R7: refused, as the newest record is on hold (v1 by s2#1)",
      "s3#2 read R7: ok, on hold (v1 by s2#1)",
      "s1 has R7 saved as on hold (v1 by s2#1)",
      "s2 has R7 saved as on hold (v1 by s2#1)",
      "s3 has R7 saved as on hold (v1 by s2#1)",
    ]
  })
}

test "a server that missed a hold refuses a release, and takes it once it has caught up"
    with scenarios {
  script = """
    crash s3
    hold R7 at s1
    settle
    restart s3
    release R7 at s3
    settle
    show R7
    release R7 at s3
    settle
    read R7 at s1
    settle
    """

  with_tool(() => {
    expect played(script) == [
      "s3 crashes",
      "s1#1 hold R7: ok, on hold (v1 by s1#1)",
      "s3 restarts",
      "s3#1 release R7: refused, as the newest record is on hold (v1 by s1#1)",
      "s1 has R7 saved as on hold (v1 by s1#1)",
      "s2 has R7 saved as on hold (v1 by s1#1)",
      "s3 has R7 saved as on hold (v1 by s1#1)",
      "s3#2 release R7: ok, released (v2 by s3#2)",
      "s1#2 read R7: ok, released (v2 by s3#2)",
    ]
  })
}

test "a newer release refuses one too, and a hold wins a tie with a release that succeeds"
    with scenarios {
  script = """
    crash s3
    release R7 at s1
    settle
    restart s3
    release R7 at s3
    settle
    hold R7 at s2
    release R7 at s1
    settle
    read R7 at s3
    settle
    """

  with_tool(() => {
    expect played(script) == [
      "s3 crashes",
      "s1#1 release R7: ok, released (v1 by s1#1)",
      "s3 restarts",
      "s3#1 release R7: refused, as the newest record is released (v1 by s1#1)",
      "s2#1 hold R7: ok, on hold (v2 by s2#1)",
      "s1#2 release R7: ok, released (v2 by s1#2)",
      "s3#2 read R7: ok, on hold (v2 by s2#1)",
    ]
  })
}

test "a refusal that's cut short is unconfirmed, and one that's answered was written back"
    with scenarios {
  script = """
    hold R7 at s1
    round
    round
    deliver s1 to s2
    lose all to all
    crash s1
    release R7 at s3
    round
    timeout s3
    lose all to all
    show R7
    release R7 at s3
    settle
    crash s2
    restart s1
    read R7 at s1
    settle
    """

  with_tool(() => {
    expect played(script) == [
      "s1 crashes",
      "s1#1 hold R7: unconfirmed, as its server crashed",
      "s3#1 release R7: unconfirmed, as no majority replied in time",
      "s1 has R7 saved as ungraded",
      "s2 has R7 saved as on hold (v1 by s1#1)",
      "s3 has R7 saved as ungraded",
      "s3#2 release R7: refused, as the newest record is on hold (v1 by s1#1)",
      "s2 crashes",
      "s1 restarts",
      "s1#2 read R7: ok, on hold (v1 by s1#1)",
    ]
  })
}

// ## Unconfirmed writes

test "an unconfirmed hold that nobody had seen may come to light after a release, and win"
    with scenarios {
  script = """
    hold R7 at s1
    round
    round
    deliver s1 to s1
    lose all to all
    crash s1
    release R7 at s2
    settle
    restart s1
    read R7 at s1
    settle
    release R7 at s2
    settle
    show R7
    """

  with_tool(() => {
    expect played(script) == [
      "s1 crashes",
      "s1#1 hold R7: unconfirmed, as its server crashed",
      "s2#1 release R7: ok, released (v1 by s2#1)",
      "s1 restarts",
      "s1#2 read R7: ok, on hold (v1 by s1#1)",
      "s2#2 release R7: ok, released (v2 by s2#2)",
      "s1 has R7 saved as released (v2 by s2#2)",
      "s2 has R7 saved as released (v2 by s2#2)",
      "s3 has R7 saved as released (v2 by s2#2)",
    ]
  })
}

test "an unconfirmed release may take effect after a read has shown the hold" with scenarios {
  (before, _) = taken_back_release.cut_bytes("hold R7 for moisture at s2")
  with_tool(() => {
    expect played(concat([before, "restart s1\nread R7 at s1\nsettle s1 s3"]))[2..] == [
      "s1#2 release R7 for moisture: unconfirmed, as its server crashed",
      "s2#1 read R7: ok, on hold for moisture (v1 by s1#1)",
      "s1 restarts",
      "s1#3 read R7: ok, ungraded; released for moisture (v2 by s1#2)",
    ]
  })
}

test "a lab takes back an unconfirmed release by holding the reel again" with scenarios {
  with_tool(() => {
    expect played(taken_back_release) == [
      "s1#1 hold R7 for moisture: ok, on hold for moisture (v1 by s1#1)",
      "s1 crashes",
      "s1#2 release R7 for moisture: unconfirmed, as its server crashed",
      "s2#1 read R7: ok, on hold for moisture (v1 by s1#1)",
      "s2#2 hold R7 for moisture: ok, on hold for moisture (v3 by s2#2)",
      "s1 restarts",
      "s1#3 read R7: ok, on hold for moisture (v3 by s2#2)",
    ]
  })
}

test "a crash and a timeout both list their calls in the order of their numbers" with scenarios {
  (command, why) = each(("crash", "its server crashed"), ("timeout", "no majority replied in time"))

  // The first call succeeds, and leaves the three writes after it still waiting.
  script = "read R at s1\n" + "hold R at s1\n".repeat(3) + "round\nround\n{command} s1"
  with_tool(() => {
    expect played(script).filter(line => line.contains(" hold R: "))
      == List.filled_by(3, i => "s1#{i + 2} hold R: unconfirmed, as {why}")
  })
}
