// Plays a script, in which a person chooses every call, delivery and fault. README.md lists the
// commands, and script_text.stet has the rules for lines, comments and names.
import ./cluster { Cluster, ServerCount }
import ./message { MessageId }
import ./operation { Task }
import ./record { CallId, ServerId, server_name }
import ./records { Reason, joined, plain }
import ./script_text { Problem, is_composed, parse_name }
import ./transcript { Detail }

pub data Mistake { line_number: Int, problem: Text }

pub data Options { servers: ServerCount, quick_reads: Bool = false, detail: Detail = :calls }

// Passes each line of the transcript to `print`, and returns the cluster as the script left it.
pub fn play(script: Str, options: Options, print: fn(Str)) -> Cluster {
  var cluster = Cluster.new(options.servers, options.quick_reads)
  for index, line in script_text.with_line_feeds(script).lines() {
    obey(edit cluster, script_text.command_words(line), print) catch problem {
      fail Mistake { line_number: index + 1, problem: problem.text }
    }

    for event in cluster.take_events() {
      if not options.detail.includes(event) { continue }
      if transcript.describe(cluster, event) is some(text) { print(text) }
    }
  }

  for id, call in cluster.history {
    if call.end is none { print(transcript.describe_call(id, call)) }
  }

  cluster
}

fn obey(edit cluster: Cluster, words: [Str], print: fn(Str)) {
  // The servers compare names exactly, so they may only be given one spelling of each.
  claim before Cluster.begin(_, _, reel, _, reason) { is_composed(reel) and is_composed(reason) }

  match words {
    [] => {}
    [verb, reel, "at", name] if Task.from_name(verb) is some(task) =>
      begin_call(edit cluster, task, reel, none, name)
    [verb, reel, "for", reason, "at", name] if Task.from_name(verb) is some(task) =>
      begin_call(edit cluster, task, reel, reason, name)
    ["settle", ..] => cluster.settle(group(cluster, words[1..]))
    ["round", ..] => deliver_round(edit cluster, group(cluster, words[1..]))
    ["deliver", from, "to", to] => for id in messages(cluster, from, to) { cluster.deliver(id) }
    ["lose", from, "to", to] => for id in messages(cluster, from, to) { cluster.lose(id) }
    ["repeat", from, "to", to] => repeat_once_each(edit cluster, messages(cluster, from, to))
    ["retry", name] => for call in waiting_calls(cluster, name) { cluster.send_requests(call) }
    ["timeout", name] => for call in waiting_calls(cluster, name) { cluster.time_out(call) }
    ["crash", name] => cluster.crash(running_server(cluster, name))
    ["restart", name] => {
      server = find_server(cluster, name)
      if cluster.is_up[server] { fail Problem { text: "{name} is already up" } }
      cluster.restart(server)
    }
    ["show", reel_word] => {
      reel = parse_name("a reel's name", reel_word)
      for server in cluster.servers {
        saved = joined(server.disk.entry(reel).records.list())
        print("{server_name(server.id)} has {reel} saved as {saved}")
      }
    }
    else => fail Problem { text: "can't understand '{words.join(" ")}'" }
  }
}

fn begin_call(edit cluster: Cluster, task: Task, reel_word: Str, reason_word: Str?, name: Str) {
  if task == :read and reason_word is not none {
    fail Problem { text: "a read covers the whole reel, and takes no reason" }
  }

  reel = parse_name("a reel's name", reel_word)
  reason: Reason = if reason_word is some(word) { parse_name("a reason", word) } else { plain }
  cluster.begin(running_server(cluster, name), reel, task, reason)
}

// Delivers the requests between these servers, and then the replies.
fn deliver_round(edit cluster: Cluster, group: [ServerId]) {
  for wants_requests in [true, false] {
    for id in cluster.routes.between(group, group) {
      if (cluster.in_flight[id].body is :request(_)) == wants_requests { cluster.deliver(id) }
    }
  }
}

// Copies that are already in flight aren't copied again, or each `repeat` would double them.
fn repeat_once_each(edit cluster: Cluster, ids: [MessageId]) {
  // A Message can't be a Set's key, since its records are in a Map, and comparing every two would
  // be slow with many in flight. Its text can be, and no two different messages have the same text.
  var repeated = Set<Text>()
  for id in ids {
    if repeated.add(transcript.describe_message(cluster.in_flight[id])) { cluster.repeat(id) }
  }
}

fn find_server(cluster: Cluster, name: Str) -> ServerId {
  server = cluster.servers.first_where(server => server_name(server.id) == name)
    else fail Problem { text: "'{name}' isn't a server from s1 to s{cluster.servers.size}" }

  server.id
}

fn running_server(cluster: Cluster, name: Str) -> ServerId {
  server = find_server(cluster, name)
  if not cluster.is_up[server] { fail Problem { text: "{name} is down" } }
  server
}

fn group(cluster: Cluster, names: [Str]) -> List<ServerId> {
  if names is [] | ["all"] { return cluster.servers.map(server => server.id) }
  names.map(name => find_server(cluster, name))
}

fn messages(cluster: Cluster, from: Str, to: Str) -> List<MessageId> {
  ids = cluster.routes.between(group(cluster, [from]), group(cluster, [to]))
  if ids.is_empty() {
    fail Problem { text: "no message is in flight from {from} to {to}" }
  }

  ids
}

fn waiting_calls(cluster: Cluster, name: Str) -> List<CallId> {
  calls = cluster.servers[running_server(cluster, name)].waiting_calls()
  if calls.is_empty() { fail Problem { text: "{name} has no call waiting" } }
  calls
}
