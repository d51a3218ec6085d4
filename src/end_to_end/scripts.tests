// How a script's text is read. The numbers are those of NOTES.md.
import server/scenarios { CommandResult, run_command }
import /src/main { played, with_tool }

// ## Mistakes

test "a mistake in a script names its line, and exits with 2" with scenarios {
  (script, problem) = each(
    ("\n# note\nship R at s1", "line 3: can't understand 'ship R at s1'"),
    ("read R at s4", "line 1: 's4' isn't a server from s1 to s3"),
    ("crash s1\nread R at s1", "line 2: s1 is down"),
    ("hold R for at s1", "line 1: can't understand 'hold R for at s1'"),
    ("hold R for a\u{a0} at s1", "line 1: a reason can't contain U+00A0, which doesn't show"),
    ("hold R\u{a0} for a at s1", "line 1: a reel's name can't contain U+00A0, which doesn't show"),
    ("restart s2", "line 1: s2 is already up"),
    ("deliver s1 to all", "line 1: no message is in flight from s1 to all"),
    ("timeout s3", "line 1: s3 has no call waiting"),
  )

  with_tool(() => {
    result = run_command("play", input: script)
    expect result.exit_code == 2 and result.stderr == "reels: {problem}\n"
  })
}

// ## Line ends and comments (rule 13)

test "a script whose lines end in a carriage return alone is played" with scenarios {
  script = "# Grade one reel.\rhold R7 at s1\rsettle # and then read it\rread R7 at s2\rsettle\r"
  with_tool(() => {
    expect run_command("play", input: script) == CommandResult {
      stdout: "s1#1 hold R7: begins\ns1#1 hold R7: ok, on hold (v1 by s1#1)\n"
        + "s2#1 read R7: begins\ns2#1 read R7: ok, on hold (v1 by s1#1)\n",
    }
  })
}

test "a comment can't swallow the hold after an unusual line break" with scenarios {
  script = "release R7 at s1\nsettle\n# wet\u{2028}hold R7 at s1\nsettle\nread R7 at s2\nsettle\n"
  with_tool(() => {
    expect run_command("play", input: script) == CommandResult {
      exit_code: 2,
      stdout: "s1#1 release R7: begins\ns1#1 release R7: ok, released (v1 by s1#1)\n",
      stderr: "reels: line 3: a comment can't contain U+2028, which may look like a line break\n",
    }
  })
}

test "the command before a comment with an unusual line break doesn't run" with scenarios {
  script = "hold R7 at s1\nsettle   # and then\u{c}hold R8 at s1\nsettle\n"
  with_tool(() => {
    expect run_command("play", input: script) == CommandResult {
      exit_code: 2,
      stdout: "s1#1 hold R7: begins\n",
      stderr: "reels: line 2: a comment can't contain U+000C, which may look like a line break\n",
    }
  })
}

test "a mistake in a comment is reported before those in its command" with scenarios {
  script = "hold R7 at s1\nhold R7\u{2800} at s4   # wet\u{2029}settle\n"
  with_tool(() => {
    expect run_command("play", input: script) == CommandResult {
      exit_code: 2,
      stdout: "s1#1 hold R7: begins\n",
      stderr: "reels: line 2: a comment can't contain U+2029, which may look like a line break\n",
    }
  })
}

// ## Hidden characters in names

test "a reel's name can't pass for another's by a hidden character, or erase a line"
    with scenarios {
  (name, code) = each(("R7\u{a0}", "00A0"), ("R\u{200b}7", "200B"), ("R7\u{1b}[2K", "001B"))
  with_tool(() => {
    expect run_command("play", input: "hold R7 at s1\nsettle\nread {name} at s2\nsettle")
      == CommandResult {
        exit_code: 2,
        stdout: "s1#1 hold R7: begins\ns1#1 hold R7: ok, on hold (v1 by s1#1)\n",
        stderr: "reels: line 3: a reel's name can't contain U+{code}, which doesn't show\n",
      }
  })
}

test "a reel's name or a reason can't hide a blank" with scenarios {
  (line, problem) = each(
    ("hold R7\u{2800} at s1", "a reel's name can't contain U+2800"),
    ("hold R7 for wet\u{1d159} at s1", "a reason can't contain U+1D159"),
  )

  script = "release R7 at s1\nsettle\n{line}\nsettle\nread R7 at s2\nsettle\n"
  with_tool(() => {
    expect run_command("play", input: script) == CommandResult {
      exit_code: 2,
      stdout: "s1#1 release R7: begins\ns1#1 release R7: ok, released (v1 by s1#1)\n",
      stderr: "reels: line 3: {problem}, which doesn't show\n",
    }
  })
}

// ## Spellings of a name (rule 12)

test "two spellings of a name are one reel, which is printed in composed form" with scenarios {
  script = """
    release R\u{c4} at s1
    settle
    hold RA\u{308} at s1
    settle
    read R\u{c4} at s2
    settle
    show RA\u{308}
    """

  with_tool(() => {
    expect played(script) == [
      "s1#1 release R\u{c4}: ok, released (v1 by s1#1)",
      "s1#2 hold R\u{c4}: ok, on hold (v2 by s1#2)",
      "s2#1 read R\u{c4}: ok, on hold (v2 by s1#2)",
      "s1 has R\u{c4} saved as on hold (v2 by s1#2)",
      "s2 has R\u{c4} saved as on hold (v2 by s1#2)",
      "s3 has R\u{c4} saved as on hold (v2 by s1#2)",
    ]
  })
}

test "two spellings of a reason are one reason, which is ordered by its composed form"
    with scenarios {
  script = """
    hold R7 for a\u{308}rr at s1
    hold R7 for tear at s2
    settle
    read R7 at s3
    settle
    release R7 for \u{e4}rr at s3
    settle
    """

  with_tool(() => {
    expect played(script) == [
      "s1#1 hold R7 for \u{e4}rr: ok, on hold for \u{e4}rr (v1 by s1#1)",
      "s2#1 hold R7 for tear: ok, on hold for tear (v1 by s2#1)",
      "s3#1 read R7: ok, on hold for tear (v1 by s2#1); on hold for \u{e4}rr (v1 by s1#1)",
      "s3#2 release R7 for \u{e4}rr: ok, released for \u{e4}rr (v2 by s3#2); "
        + "still on hold for tear (v1 by s2#1)",
    ]
  })
}

test "names that differ in case, or only look alike, are different reels" with scenarios {
  script = """
    hold A1 at s1   # A comment may have\u{a0}these:\t\u{2800}
    \u{c}
    settle
    read a1 at s2
    read \u{410}1 at s2
    read A\u{b9} at s2
    read A1\u{2801} at s2
    read A1 at s2
    settle
    """

  with_tool(() => {
    expect played(script) == [
      "s1#1 hold A1: ok, on hold (v1 by s1#1)",
      "s2#1 read a1: ok, ungraded",
      "s2#2 read \u{410}1: ok, ungraded",
      "s2#3 read A\u{b9}: ok, ungraded",
      "s2#4 read A1\u{2801}: ok, ungraded",
      "s2#5 read A1: ok, on hold (v1 by s1#1)",
    ]
  })
}
