import unicode
import ./audit

type Name = s1 | s2 | s3

type Line =
  | call(Task, Name)
  | call_for_reason(Task, Name)
  | round(Name, Name)
  | settle(Name, Name)
  | deliver(Name, Name)
  | lose(Name, Name)
  | repeat(Name, Name)
  | retry(Name)
  | timeout(Name)
  | crash(Name)
  | restart(Name)

fn text_of(line: Line) -> Text {
  match line {
    :call(task, server) => "{task.name} R1 at {server.name}"
    :call_for_reason(task, server) => "{task.name} R1 for Q1 at {server.name}"
    :round(a, b) => "round {a.name} {b.name}"
    :settle(a, b) => "settle {a.name} {b.name}"
    :deliver(from, to) => "deliver {from.name} to {to.name}"
    :lose(from, to) => "lose {from.name} to {to.name}"
    :repeat(from, to) => "repeat {from.name} to {to.name}"
    :retry(server) => "retry {server.name}"
    :timeout(server) => "timeout {server.name}"
    :crash(server) => "crash {server.name}"
    :restart(server) => "restart {server.name}"
  }
}

test "after any script, a majority that can talk finishes its calls and agrees" (
  lines: List<Line>,
  last_task: Task,
) {
  var cluster = Cluster.new(3)
  for line in lines {
    // A line that's refused, such as one that crashes a server that's down, changes nothing.
    text = text_of(line)
    obey(edit cluster, text.words().list(), _ => {}) catch _ { expect cluster.take_events() == [] }
    _ = cluster.take_events()
  }

  majority: List<ServerId> = [0, 2]
  for server in majority { cluster.restart(server) }
  waiting = majority.flat_map(server => cluster.servers[server].running.keys())
  for call in waiting { cluster.send_requests(call) }
  last = cluster.begin(0, "R1", last_task)
  cluster.settle(majority)
  for id in waiting + [last] {
    call = cluster.history[id]
    expect call.has_succeeded() or (call.task == :release and call.is_refused())
  }

  reads = majority.map(server => cluster.begin(server, "R1", :read))
  cluster.settle(majority)
  answer = cluster.history[reads[0]].answer()
  expect answer is not none and cluster.history[reads[1]].answer() == answer
  audit.check(cluster.history, 3)
}

fn play_quietly(script: Str, servers: ServerCount) -> Cluster {
  play(script, Options { servers }, _ => {})
}

test "each repeat adds one copy of a message" {
  script = "hold R1 at s1\nread R1 at s1\n" + "repeat s1 to s1\n".repeat(100)
  expect play_quietly(script, servers: 1).in_flight.size == 2 * 101
}

test "repeat tells apart two replies that differ only in one reason's record" {
  script = """
    read R at s1
    deliver s1 to s2
    hold R for a at s2
    settle s2 s3
    retry s1
    deliver s1 to s2
    """

  in_flight = play_quietly(script, servers: 3).routes.between([1], [0]).size
  repeated = play_quietly(script + "\nrepeat s2 to s1", servers: 3).routes.between([1], [0]).size
  expect repeated == 2 * in_flight
}

fn transcript_of(script: Str) -> List<Text> {
  var lines = List<Text>()
  _ = play(script, Options { servers: 3, detail: :messages }, line => lines.push(line.trim()))
  lines
}

test "round delivers only among the servers that it names" {
  expect transcript_of("read R at s1\nround s1 s3") == [
    "s1#1 read R: begins",
    "delivered s1 > s1 for s1#1 R: ask for record",
    "delivered s1 > s3 for s1#1 R: ask for record",
    "delivered s1 > s1 for s1#1 R: has ungraded",
    "delivered s3 > s1 for s1#1 R: has ungraded",
    "s1#1 read R: still waiting for a majority",
  ]
}

expect transcript_of("read R at s1\ntimeout s1")[1]
  == "s1#1 read R: no answer, as no majority replied in time"

fn is_hidden(char: Char) -> Bool {
  // Categories that begin with C are controls and the like, and those with Z are blank. No property
  // picks out the blanks in other categories, so those are the owner's list.
  unicode.category(char).label[0] is 'C' | 'Z'
    or unicode.is_default_ignorable(char)
    or Int(char) is 0x2800 | 0xfffc | 0x13441 | 0x13442 | 0x16fe4 | 0x1d159
}

test "a reel's name is printed in composed form if all of it shows, and is refused otherwise" {
  set_time_limit(120s)
  (before, after) = each(("hold ", " at s1"), ("show ", ""))
  for code in 0..=0x10ffff {
    char = Char.of(u32(code)) else continue
    if char is ' ' | '\t' | '\n' | '\r' | '\u{c}' { continue }  // These end a word.

    name = "R{char}7"
    var printed = List<Text>()
    _ = play(before + name + after, Options { servers: 1 }, line => printed.push(line)) catch _ {}
    expect printed.is_empty() == is_hidden(char)
    expect printed.all(line => line.contains(unicode.nfc(name)))
  }
}

test "every command refuses a hidden character anywhere in a name, and says which it is" {
  command = each(
    "hold NAME at s1",
    "release NAME at s1",
    "read NAME at s1",
    "show NAME",
    "hold NAME for wet at s1",
    "release NAME for wet at s1",
    "hold R7 for NAME at s1",
    "release R7 for NAME at s1",
  )

  what = if command.contains("for NAME") { "a reason" } else { "a reel's name" }

  // Composing would turn U+2000 into U+2002.
  for code in [0xa0, 0x2000, 0x200b, 0x2800, 0xfffc, 0x13441, 0x13442, 0x16fe4, 0x1d159] {
    char = Char.of(u32(code)) else panic("these are all characters")
    problem = "{what} can't contain U+{code.hex(4).upper_ascii()}, which doesn't show"
    for name in ["{char}", "{char}R7", "R{char}7", "R7{char}"] {
      expect transcript_of(command.replace("NAME", name)) fails Mistake { line_number: 1, problem }
    }
  }
}

test "a reason can be any word that a reel's name can" {
  word = each("for", "at", "s1", "all", "PM#2", "é")
  expect transcript_of("hold {word} for {word} at s1")[0] == "s1#1 hold {word} for {word}: begins"
}

// The spellings are written out, so that they don't depend on the library that the code uses.
// Devanagari qa is one of the few letters that Unicode's composed form keeps in two parts.
table Letter | composed: Str    | second: Str                | third: Str {
  a_ring     | "\u{c5}"         | "A\u{30a}"                 | "\u{212b}"
  e_two_mark | "\u{1ec7}"       | "e\u{323}\u{302}"          | "e\u{302}\u{323}"
  hangul_han | "\u{d55c}"       | "\u{1112}\u{1161}\u{11ab}" | "\u{d558}\u{11ab}"
  qa         | "\u{915}\u{93c}" | "\u{958}"                  | "\u{958}"
}

type Spelling = composed | second | third

data Word { letter: Letter, spelling: Spelling }

fn Word.written(self) -> Str {
  match @spelling {
    :composed => @letter.composed
    :second => @letter.second
    :third => @letter.third
  }
}

type NamingLine = call(Task, Word) | hold_for(Word, Word) | release_for(Word, Word) | show(Word)

fn script_of(lines: [NamingLine], spell: fn(Word) -> Text) -> Text {
  commands = lines.map(line => match line {
    :call(task, reel) => "{task.name} {spell(reel)} at s1"
    :hold_for(reel, reason) => "hold {spell(reel)} for {spell(reason)} at s2"
    :release_for(reel, reason) => "release {spell(reel)} for {spell(reason)} at s3"
    :show(reel) => "show {spell(reel)}"
  })

  commands.join("\nsettle\n")
}

test "however its names are spelled, a script prints the same transcript, in composed form" (
  lines: List<NamingLine>,
) {
  // Plain stand-ins, which sort as the composed forms do, show what the transcript should be.
  letters = Letter.all.sorted_by(letter => letter.composed)
  stand_ins = script_of(lines, word => "<{letters.find(word.letter) else panic("it's listed")}>")
  var expected = transcript_of(stand_ins).join("\n")
  for at, letter in letters { expected = expected.replace("<{at}>", letter.composed) }

  expect transcript_of(script_of(lines, word => word.written())).join("\n") == expected
}

test "a comment begins at the start of a word, so a reel's name can have a # in it" {
  expect transcript_of("#a note\nhold PM#2 at s1 #another\n  # crash s1")
    == ["s1#1 hold PM#2: begins", "s1#1 hold PM#2: still waiting for a majority"]
  expect transcript_of("settle#note") fails Mistake { line_number: 1, .. }
}

table Content | text: Str             | reads: Bool {
  empty       | ""                    | false
  comment     | "# note"              | false
  command     | "read R at s1"        | true
  both        | "read R at s1 # note" | true
}

table LineEnd | text: Str {
  lf          | "\n"
  crlf        | "\r\n"
  cr          | "\r"
}

test "each line is played and counted once, whatever mix of line ends a script has" (
  lines: List<(Content, LineEnd)>,
  has_byte_order_mark: Bool,
) {
  var script = if has_byte_order_mark { "\u{feff}" } else { "" }, line_count = 0
  for (content, end) in lines {
    // An LF straight after a CR isn't an empty line, but the rest of a CRLF.
    if not (script.ends_with("\r") and content == :empty and end == :lf) { line_count += 1 }
    script.add(content.text + end.text)
  }

  expect play_quietly(script, servers: 1).history.size == lines.count(line => line.0.reads)
  expect transcript_of(script + "ship") fails Mistake {
    line_number: line_count + 1,
    problem: "can't understand 'ship'",
  }
}

// These are all the characters that have to end a line, by Unicode's rules for wrapping text.
table Break           | text: Str {
  lf                  | "\n"
  cr                  | "\r"
  vertical_tab        | "\u{b}"
  form_feed           | "\u{c}"
  next_line           | "\u{85}"
  line_separator      | "\u{2028}"
  paragraph_separator | "\u{2029}"
}

test "a comment may contain any character but a line break, which ends it or is a mistake" {
  for code in 0..0x10000 {
    char = Char.of(u32(code)) else continue
    var begun = 0, problem = ""
    _ = play("read R at s1 # note{char}read R at s1", Options { servers: 1 }, line => {
      if line.ends_with(": begins") { begun += 1 }
    }) catch mistake {
      problem = mistake.problem
    }

    if char is '\n' | '\r' {
      expect begun == 2 and problem == ""
    } else if Break.all.any(line_break => line_break.text == "{char}") {
      expect begun == 0 and problem.contains("U+{code.hex(4).upper_ascii()}")
    } else {
      expect begun == 1 and problem == ""
    }
  }
}

test "no command is skipped without warning, whatever line break comes before it" (
  lines: List<(Content, Break)>,
) {
  script = lines.map(line => line.0.text + line.1.text).join("")
  cluster = play_quietly(script, servers: 1) catch _ {
    expect lines.any(line => line.1 is not (:lf | :cr))
    return
  }

  expect cluster.history.size == lines.count(line => line.0.reads)
}

test "a form feed is a space before a comment, and a mistake even at the end of one" {
  expect transcript_of("\u{c}read\u{c}PM#2\u{c}at s1\u{c}# note")[0] == "s1#1 read PM#2: begins"
  expect transcript_of("\n#\u{c}\n") fails Mistake { line_number: 2, .. }
}
