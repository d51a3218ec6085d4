// Plays a script, in which a person chooses every call, delivery and fault. README.md lists the
// commands.
import unicode
import unicode/forms
import ./cluster { Cluster, ServerCount }
import ./message { MessageId }
import ./operation { Task }
import ./record { CallId, ServerId, server_name }
import ./records { joined }
import ./transcript { Detail }

pub data Mistake { line_number: Int, problem: Text }

// A mistake in a line, before its number is known.
type Problem { text: Text }

pub data Options { servers: ServerCount, quick_reads: Bool = false, detail: Detail = :calls }

// Passes each line of the transcript to `print`, and returns the cluster as the script left it.
pub fn play(script: Str, options: Options, print: fn(Str)) -> Cluster {
  var cluster = Cluster.new(options.servers, options.quick_reads)

  // `lines` doesn't take a carriage return alone for a line end.
  with_line_feeds = script.replace("\r\n", "\n").replace("\r", "\n")
  for index, line in with_line_feeds.lines() {
    obey(edit cluster, without_comment(line).words().list(), print) catch problem {
      fail Mistake { line_number: index + 1, problem: problem.text }
    }

    for event in cluster.take_events() {
      if not options.detail.includes(event) { continue }
      if transcript.describe(cluster, event) is some(text) { print(text) }
    }
  }

  for id, call in cluster.history {
    if call.end is none { print(transcript.describe_call(id, call)) }
  }

  cluster
}

// A comment begins with a word that begins with `#`.
fn without_comment(line: Str) -> Str {
  for at, byte in line.bytes {
    if byte == '#' and (at == 0 or line[at - 1].is_space()) {
      check_comment(line[at..])
      return line[..at]
    }
  }

  line
}

// An editor may show what follows one of these as a command on a line of its own.
fn check_comment(comment: Str) {
  for char in comment.chars {
    if char is '\u{b}' | '\u{c}' | '\u{85}' | '\u{2028}' | '\u{2029}' {
      fail Problem {
        text: "a comment can't contain {code_point(char)}, which may look like a line break",
      }
    }
  }
}

fn obey(edit cluster: Cluster, words: [Str], print: fn(Str)) {
  // The servers compare names exactly, so they may only be given one spelling of each.
  claim before Cluster.begin(_, _, reel, _, reason) { is_composed(reel) and is_composed(reason) }

  match words {
    [] => {}
    [verb, reel_word, "at", name] if Task.from_name(verb) is some(task) => {
      reel = parse_name("a reel's name", reel_word)
      cluster.begin(running_server(cluster, name), reel, task)
    }
    [verb, reel_word, "for", reason_word, "at", name] if Task.from_name(verb) is some(task) => {
      if task == :read {
        fail Problem { text: "a read covers the whole reel, and takes no reason" }
      }

      reel = parse_name("a reel's name", reel_word)
      reason = parse_name("a reason", reason_word)
      cluster.begin(running_server(cluster, name), reel, task, reason)
    }
    ["settle", ..] => cluster.settle(group(cluster, words[1..]))
    ["round", ..] => deliver_round(edit cluster, group(cluster, words[1..]))
    ["deliver", from, "to", to] => for id in messages(cluster, from, to) { cluster.deliver(id) }
    ["lose", from, "to", to] => for id in messages(cluster, from, to) { cluster.lose(id) }
    ["repeat", from, "to", to] => repeat_once_each(edit cluster, messages(cluster, from, to))
    ["retry", name] => for call in waiting_calls(cluster, name) { cluster.send_requests(call) }
    ["timeout", name] => for call in waiting_calls(cluster, name) { cluster.time_out(call) }
    ["crash", name] => cluster.crash(running_server(cluster, name))
    ["restart", name] => {
      server = find_server(cluster, name)
      if cluster.is_up[server] { fail Problem { text: "{name} is already up" } }
      cluster.restart(server)
    }
    ["show", reel_word] => {
      reel = parse_name("a reel's name", reel_word)
      for server in cluster.servers {
        saved = joined(server.disk.entry(reel).records.list())
        print("{server_name(server.id)} has {reel} saved as {saved}")
      }
    }
    else => fail Problem { text: "can't understand '{words.join(" ")}'" }
  }
}

// Delivers the requests between these servers, and then the replies.
fn deliver_round(edit cluster: Cluster, group: [ServerId]) {
  for wants_requests in [true, false] {
    for id in cluster.routes.between(group, group) {
      if (cluster.in_flight[id].body is :request(_)) == wants_requests { cluster.deliver(id) }
    }
  }
}

// Copies that are already in flight aren't copied again, or each `repeat` would double them.
fn repeat_once_each(edit cluster: Cluster, ids: [MessageId]) {
  var repeated = Set<Text>()
  for id in ids {
    if repeated.add(transcript.describe_message(cluster.in_flight[id])) { cluster.repeat(id) }
  }
}

// These show as nothing or as a space, though Unicode counts them as symbols, letters or marks.
const blanks: List<Char> = [
  '\u{2800}',   // Braille pattern blank
  '\u{fffc}',   // Object replacement character
  '\u{13441}',  // Egyptian hieroglyph full blank
  '\u{13442}',  // Egyptian hieroglyph half blank
  '\u{16fe4}',  // Khitan small script filler
  '\u{1d159}',  // Musical symbol null notehead
]

// Returns the composed form of a reel's name or a reason, which all of its spellings share.
fn parse_name(what: Str, word: Str) -> Text {
  claim if succeeds { is_composed(result) }

  // A hidden character would let one name pass for another in a transcript, or control a terminal.
  // This looks at the word as it's written, since composing turns some spaces into others.
  for char in word.chars {
    if not unicode.is_printable(char) or unicode.is_default_ignorable(char) or blanks.has(char) {
      fail Problem { text: "{what} can't contain {code_point(char)}, which doesn't show" }
    }
  }

  proof forms.form_matches_spec(:nfc, word)
  proof forms.form_is_idempotent(:nfc, word)
  unicode.nfc(word)
}

spec fn is_composed(name: Str) -> Bool {
  forms.normalize_spec(:nfc, utf8_chars(name)) == utf8_chars(name)
}

fn code_point(char: Char) -> Text { "U+{Int(char).hex(4).upper_ascii()}" }

fn find_server(cluster: Cluster, name: Str) -> ServerId {
  server = cluster.servers.first_where(server => server_name(server.id) == name)
    else fail Problem { text: "'{name}' isn't a server from s1 to s{cluster.servers.size}" }

  server.id
}

fn running_server(cluster: Cluster, name: Str) -> ServerId {
  server = find_server(cluster, name)
  if not cluster.is_up[server] { fail Problem { text: "{name} is down" } }
  server
}

fn group(cluster: Cluster, names: [Str]) -> List<ServerId> {
  if names is [] | ["all"] { return cluster.servers.map(server => server.id) }
  names.map(name => find_server(cluster, name))
}

fn messages(cluster: Cluster, from: Str, to: Str) -> List<MessageId> {
  ids = cluster.routes.between(group(cluster, [from]), group(cluster, [to]))
  if ids.is_empty() {
    fail Problem { text: "no message is in flight from {from} to {to}" }
  }

  ids
}

fn waiting_calls(cluster: Cluster, name: Str) -> List<CallId> {
  calls = cluster.servers[running_server(cluster, name)].waiting_calls()
  if calls.is_empty() { fail Problem { text: "{name} has no call waiting" } }
  calls
}
