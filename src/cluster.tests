import random
import ./audit
import ./samples { printed }

fn Cluster.outcome(self, call: CallId) -> Outcome? { @history[call].end?.outcome }

// Returns the messages in flight that match, oldest first.
fn Cluster.find_messages(self, matches: fn(Message) -> Bool) -> List<MessageId> {
  @in_flight.filter_map((id, message) => if matches(message) { id } else { none }).sorted()
}

// Begins a call at the group's first server, and lets only the group talk.
fn Cluster.run(edit self, group: [ServerId], reel: Str, task: Task) -> Text {
  call = @begin(group[0], reel, task)
  @settle(group)
  record = @history[call].answer_for(plain) else return "no answer"
  printed(record)
}

test "a write to one majority is read from another, after every server has crashed" {
  var cluster = Cluster.new(3)
  expect cluster.run([0, 1], "R1", :release) == "released (v1 by s1#1)"
  expect cluster.run([1, 2], "R1", :hold) == "on hold (v2 by s2#1)"
  for server in 0..3 {
    cluster.crash(server)
    cluster.restart(server)
  }

  for id in cluster.in_flight.keys() { cluster.lose(id) }
  expect cluster.run([0, 2], "R1", :read) == "on hold (v2 by s2#1)"
  expect cluster.run([0, 2], "R2", :read) == "ungraded"
}

test "each reason has its own record, and a release lifts only its own reason's hold" {
  (held, other) = each(("moisture", "caliper"), ("moisture", ""), ("", "moisture"))
  var cluster = Cluster.new(3)
  hold = cluster.begin(0, "R1", :hold, held)
  cluster.settle([0, 1])

  // s3 has missed the hold, which is no cause to refuse a release for another reason.
  release = cluster.begin(2, "R1", :release, other)
  cluster.settle([1, 2])
  expect cluster.history[release].has_succeeded()

  disk = cluster.servers[1].disk
  expect disk.entry("R1").records.get(held) == Record { version: 1, status: :on_hold, write: hold }
  expect disk.entry("R1").records.get(other)
    == Record { version: 1, status: :released, write: release }
}

test "half of the servers can't succeed, even if every message is repeated" {
  var cluster = Cluster.new(4)
  cluster.crash(2)
  cluster.crash(3)
  call = cluster.begin(0, "R1", each(Task.all))
  for _ in 0..3 {
    for id in cluster.in_flight.keys() { cluster.repeat(id) }
    cluster.settle([0, 1, 2, 3])
    cluster.send_requests(call)
  }

  expect cluster.outcome(call) is none
  cluster.time_out(call)
  expect cluster.outcome(call) == :timed_out
}

test "a retry succeeds once a majority is back" {
  var cluster = Cluster.new(2)
  cluster.crash(1)
  call = cluster.begin(0, "R1", :hold)
  cluster.settle([0, 1])
  cluster.restart(1)
  cluster.send_requests(call)
  cluster.settle([0, 1])
  cluster.time_out(call)
  expect cluster.outcome(call) is some(:succeeded(_))
}

test "a crash ends the calls of that server alone" {
  var cluster = Cluster.new(3)
  calls = [0, 0, 1].map(server => cluster.begin(server, "R1", :hold))
  cluster.crash(0)
  expect calls.map(call => cluster.outcome(call)) == [:crashed, :crashed, none]
}

test "a crash ends its calls in the order of their numbers, whichever has left before" {
  var cluster = Cluster.new(3)
  var calls = List.filled_by(4, _ => cluster.begin(0, "R1", :read))
  cluster.time_out(calls.remove(each(0..4)))
  _ = cluster.take_events()
  cluster.crash(0)
  expect cluster.take_events() == [Event.crashed(0)] + calls.map(call => Event.ended(call))
}

test "a success's support counts each acknowledgment once, and the disks at that moment" {
  var cluster = Cluster.new(5)
  write = cluster.begin(0, "R1", :hold)

  // Every reply arrives twice. s5 hears nothing, and s4 saves the hold but its reply is delayed.
  while cluster.is_running(write) {
    ids = cluster.find_messages(message => {
      message.peer != 4 and not (message.peer == 3 and message.body is :reply(:stored(_)))
    })

    for id in ids {
      if cluster.in_flight[id].body is :reply(_) { cluster.deliver(cluster.repeat(id)) }
      cluster.deliver(id)
    }
  }

  cluster.settle([0, 1, 2, 3, 4])
  expect cluster.history[write].end?.support == Support { acknowledged: 3, saved: 4 }
  expect cluster.acknowledgments == Acknowledgments.new()
}

test "a read's support counts the acknowledgments of its write-back, and not the first replies" {
  var cluster = Cluster.new(3)
  reader = cluster.begin(0, "R1", :read)
  for _ in 0..2 {
    for id in cluster.find_messages(message => message.peer != 2) { cluster.deliver(id) }
  }

  cluster.settle([0, 2])
  expect cluster.history[reader].end?.support == Support { acknowledged: 2, saved: 3 }
}

test "a quick read's support counts each server's reply once" {
  var cluster = Cluster.new(5, quick_reads: true)
  reader = cluster.begin(0, "R1", :read)
  for id in cluster.in_flight.keys() { cluster.repeat(id) }
  cluster.settle([0, 1])
  expect cluster.is_running(reader)
  cluster.settle([0, 1, 2, 3, 4])
  expect cluster.history[reader].end?.support == Support { acknowledged: 3, saved: 5 }
  expect cluster.acknowledgments == Acknowledgments.new()
}

test "the first replies don't count as support for a quick read that has to write back" {
  var cluster = Cluster.new(3, quick_reads: true)
  _ = cluster.run([1, 2], "R1", :hold)
  for id in cluster.in_flight.keys() { cluster.lose(id) }
  reader = cluster.begin(0, "R1", :read)
  for _ in 0..2 {
    for id in cluster.find_messages(message => message.peer != 2) { cluster.deliver(id) }
  }

  cluster.settle([0, 2])
  expect cluster.history[reader].end?.support == Support { acknowledged: 2, saved: 3 }
}

type FewServers = Int where 1 <= it <= 5

const reasons: List<Text> = ["", "Q1"]

// Each number picks one of the servers, messages or calls that there are by then.
type Step =
  | begin(u8, Task, is_other_reel: Bool, has_reason: Bool)
  | deliver(u8)
  | deliver_avoiding(u8)
  | lose(u8)
  | repeat(u8)
  | retry(u8)
  | time_out(u8)
  | crash(u8)
  | restart(u8)

fn pick<T: Copy>(items: [T], choice: u8) -> T? {
  if items.is_empty() { none } else { items[Int(choice) % items.size] }
}

// A step does nothing if there's nothing for it to pick.
fn Cluster.try_step(edit self, step: Step) -> ignorable Bool? {
  servers = @servers.map(server => server.id)
  up = servers.filter(server => @is_up[server])
  messages = @find_messages(_ => true)
  match step {
    :begin(n, task, is_other_reel, has_reason) => {
      reason = reasons[Int(has_reason and task != :read)]
      @begin(try pick(up, n), if is_other_reel { "R2" } else { "R1" }, task, reason)
    }
    :deliver(n) => @deliver(try pick(messages, n))
    :deliver_avoiding(n) => {
      avoided = Int(n) % (servers.size + 1)
      for _ in 0..2 {
        for id in @find_messages(message => message.peer != avoided) { @deliver(id) }
      }
    }
    :lose(n) => @lose(try pick(messages, n))
    :repeat(n) => { @repeat(try pick(messages, n)) }
    :retry(n) => @send_requests(try pick(@history.keys(), n))
    :time_out(n) => @time_out(try pick(@history.keys(), n))
    :crash(n) => @crash(try pick(up, n))
    :restart(n) => @restart(try pick(servers.filter(server => not @is_up[server]), n))
  }

  true
}

test "a read that begins right after a hold is confirmed is later than it" {
  var cluster = Cluster.new(3)
  hold = cluster.begin(0, "R1", :hold)
  cluster.settle([0, 1])
  reader = cluster.begin(2, "R1", :read)
  expect cluster.history[hold].end is some(end) and end.at < cluster.history[reader].began
}

fn newest_of(records: [Record]) -> Record {
  newest = records.max_by(record => {
    (record.version, record.status == :on_hold, record.write.server, record.write.number)
  })

  newest else blank
}

test "each server has the newest record that has reached it" (
  servers: FewServers,
  quick_reads: Bool,
  steps: List<Step>,
) {
  var cluster = Cluster.new(servers, quick_reads)
  for step in steps { cluster.try_step(step) }

  events = cluster.take_events()
  for server in cluster.servers {
    for reel in ["R1", "R2"] {
      received = events.filter_map(event => {
        :delivered(message) = event else return none
        :request(:store(records)) = message.body else return none
        if message.peer == server.id and message.reel == reel { records } else { none }
      })

      for reason in reasons {
        newest = newest_of(received.map(records => records.get(reason)))
        expect server.disk.entry(reel).records.get(reason) == newest
      }
    }
  }
}

test "three writes of one version settle alike, though each server gets them in another order" {
  var cluster = Cluster.new(3)
  tasks: [Task; 3] = [each(:hold, :release), each(:hold, :release), each(:hold, :release)]
  writes = List.filled_by(3, server => cluster.begin(server, "R1", tasks[server]))
  for _ in 0..4 {
    for id in cluster.find_messages(_ => true) { cluster.deliver(id) }
  }

  stride = each(1, 2)
  for server in 0..3 {
    for turn in 0..3 {
      write = writes[(server + stride * turn) % 3]
      ids = cluster.find_messages(message => {
        message.call == write and message.peer == server and message.body is :request(:store(_))
      })

      expect ids.size == 1
      cluster.deliver(ids[0])
    }
  }

  winner = writes[tasks.find_last_where(task => task == :hold) else 2]
  expect cluster.servers.all(server => server.disk.entry("R1").records.get(plain).write == winner)
}

test "the history's moments are in the order of the events" (
  servers: FewServers,
  quick_reads: Bool,
  steps: List<Step>,
) {
  var cluster = Cluster.new(servers, quick_reads)
  for step in steps { cluster.try_step(step) }

  var moments = List<(Size, Event)>()
  for id, call in cluster.history {
    expect (call.end is none) == cluster.is_running(id)
    moments.push((call.began, :began(id)))
    if call.end is some(end) { moments.push((end.at, :ended(id))) }
  }

  expect Set.of(moments.map(moment => moment.0)).size == moments.size
  expect moments.sorted_by(moment => moment.0).map(moment => moment.1)
    == cluster.take_events().filter(event => event is :began(_) | :ended(_))
}

test "the routes give the same messages as a search of all those in flight" (
  servers: FewServers,
  quick_reads: Bool,
  steps: List<Step>,
  from: List<u8>,
  to: List<u8>,
) {
  senders = from.map(n => ServerId(Int(n) % servers))
  receivers = to.map(n => ServerId(Int(n) % servers))
  var cluster = Cluster.new(servers, quick_reads)
  for step in steps {
    cluster.try_step(step)
    expect cluster.routes.between(senders, receivers) == cluster.find_messages(message => {
      senders.has(message.sender()) and receivers.has(message.receiver())
    })
  }
}

// Returns just over half of the servers, in any order.
fn draw_bare_majority(servers: ServerCount, edit rng: random.Rng) -> List<ServerId> {
  var majority = List.filled_by(servers, server => ServerId(server))
  rng.shuffle(edit majority)
  majority.truncate(servers / 2 + 1)
  majority
}

type ManyServers = Int where 1 <= it <= 12

test "after any faults, any bare majority that can talk finishes its calls" (
  servers: ManyServers,
  quick_reads: Bool,
  steps: List<Step>,
  seed: u64,
) {
  var cluster = Cluster.new(servers, quick_reads)
  for step in steps { cluster.try_step(step) }

  var rng = random.new(seed)
  majority = draw_bare_majority(servers, edit rng)
  for id in cluster.in_flight.keys() { cluster.lose(id) }
  for server in 0..servers {
    if majority.has(server) { cluster.restart(server) } else { cluster.crash(server) }
  }

  var calls = majority.flat_map(server => cluster.servers[server].waiting_calls())
  for call in calls { cluster.send_requests(call) }
  for task in Task.all { calls.push(cluster.begin(majority[0], "R1", task)) }
  cluster.settle(majority)
  expect calls.all(call => {
    (cluster.history[call].task, cluster.outcome(call)) is (_, some(:succeeded(_)))
      | (:release, some(:refused(_)))
  })

  // The server has caught up by now, so it has no reason to refuse.
  last = cluster.begin(majority[0], "R1", :release)
  cluster.settle(majority)
  expect cluster.outcome(last) is some(:succeeded(_))
  audit.check(cluster.history, servers)
}

test "each answer comes on the acknowledgment that makes a bare majority, whatever the faults" (
  servers: FewServers,
  quick_reads: Bool,
  steps: List<Step>,
) {
  var cluster = Cluster.new(servers, quick_reads)
  for step in steps { cluster.try_step(step) }
  cluster.settle(cluster.servers.map(server => server.id))

  for _, call in cluster.history {
    end = call.end else continue
    expect end.support.acknowledged == if call.answer() is none { 0 } else { servers / 2 + 1 }
  }
}

fn Cluster.saved(self, server: ServerId, reason: Str) -> Record {
  @servers[server].disk.entry("R1").records.get(reason)
}

test "a release is refused just if its majority has a newer record than its server began with" (
  servers: FewServers,
  quick_reads: Bool,
  steps: List<Step>,
  meanwhile: List<Step>,
  seed: u64,
) {
  (reason, other) = each(("", "Q1"), ("Q1", ""))
  var cluster = Cluster.new(servers, quick_reads), rng = random.new(seed)
  for step in steps { cluster.try_step(step) }

  // Its first requests are lost, so that other writes can overtake it. Its own server may get them.
  own = ServerId(rng.below(servers))
  cluster.restart(own)
  rests_on = cluster.saved(own, reason)
  call = cluster.begin(own, "R1", :release, reason)
  for id in cluster.find_messages(message => message.call == call) { cluster.lose(id) }
  for step in meanwhile {
    if step is not (:retry(_) | :time_out(_) | :crash(_)) { cluster.try_step(step) }
  }

  // Then it alone goes on, with a bare majority that needn't include its own server.
  majority = draw_bare_majority(servers, edit rng)
  for server in majority { cluster.restart(server) }
  newest = newest_of(majority.map(server => cluster.saved(server, reason)) + [rests_on])
  newest_other = newest_of(majority.map(server => cluster.saved(server, other)))
  cluster.send_requests(call)
  for _ in 0..6 {
    ids = cluster.find_messages(message => message.call == call and majority.has(message.peer))
    for id in ids { cluster.deliver(id) }
  }

  release = Record { version: rests_on.version + 1, status: :released, write: call }
  is_refused = newest != rests_on
  var stored = Records.of(reason, if is_refused { newest } else { release })
  stored.keep(other, newest_other)
  expect cluster.outcome(call) == if is_refused { :refused(stored) } else { :succeeded(stored) }
  expect majority.all(server => cluster.servers[server].disk.entry("R1").records == stored)
}

test "a quick read gives a full read's answer, and skips the write-back just if its majority agrees" (
  servers: FewServers,
  steps: List<Step>,
  seed: u64,
) {
  var quick = Cluster.new(servers, quick_reads: true), rng = random.new(seed)
  for step in steps { quick.try_step(step) }
  for server in 0..servers { quick.restart(server) }

  majority = draw_bare_majority(servers, edit rng)
  saved = majority.map(server => quick.servers[server].disk.entry("R1").records)
  is_agreed = saved.all(records => records == saved[0])

  var full = Cluster { ..quick, quick_reads: false }
  (answer, rounds) = full.read_from(majority)
  expect answer is some(:succeeded(_)) and rounds == 2
  expect quick.read_from(majority) == (answer, if is_agreed { 1 } else { 2 })
}

// Reads at s1 until it sends these servers nothing more. Returns its outcome and count of rounds.
fn Cluster.read_from(edit self, peers: [ServerId]) -> (Outcome?, Int) {
  call = @begin(0, "R1", :read)
  var crossings = 0
  loop {
    ids = @find_messages(message => message.call == call and peers.has(message.peer))
    if ids.is_empty() { return (@outcome(call), crossings / 2) }
    for id in ids { @deliver(id) }
    crossings += 1
  }
}

// Hands a released reel from one hold to another, with reads all the while, and returns those.
fn reads_between_holds(
  servers: ServerCount,
  quick_reads: Bool,
  first: Str,
  second: Str,
  seed: u64,
) -> List<Call> {
  var cluster = Cluster.new(servers, quick_reads), rng = random.new(seed)
  everyone = cluster.servers.map(server => server.id)
  _ = cluster.run(everyone, "R1", :release)
  cluster.begin(0, "R1", :hold, first)
  cluster.settle(everyone)

  // Each message draws its place in the queue just once, so some wait until the very end.
  var places = Map<MessageId, u64>()
  var write = cluster.begin(rng.below(servers), "R1", :hold, second)
  loop {
    if cluster.history[write].task == :hold and not cluster.is_running(write) {
      write = cluster.begin(rng.below(servers), "R1", :release, first)
    }

    if cluster.history.size < 12 and rng.below(4) == 0 {
      cluster.begin(rng.below(servers), "R1", :read)
    }

    ids = cluster.in_flight.keys()
    for id in ids { _ = places.get_or_insert(id, rng.next()) }
    cluster.deliver(ids.min_by(id => places[id]) else break)
  }

  cluster.history.values().filter(call => call.task == :read)
}

test "a reel that passes from one hold to another never reads as released in between" {
  (first, second) = each(("Q1", "Q2"), ("", "Q2"), ("Q1", ""))
  quick_reads = each(false, true)
  for seed in 0..500 {
    for call in reads_between_holds(3, quick_reads, first, second, u64(seed)) {
      expect call.has_succeeded() and call.shown().all(item => item.record.status == :on_hold)
    }
  }
}

test "the last bare majority of a large cluster succeeds, and one server fewer doesn't" {
  servers = each(100, 101)
  var cluster = Cluster.new(servers)
  majority = List.filled_by(51, i => ServerId(servers - 1 - i))
  expect cluster.run(majority[..50], "R1", :release) == "no answer"
  expect cluster.run(majority, "R2", :hold) == "on hold (v1 by s{servers}#2)"
}

test "a message is lost if its receiver is down as it arrives, and not if its sender is" {
  var cluster = Cluster.new(2)
  cluster.begin(0, "R1", :read)
  cluster.crash(0)
  _ = cluster.take_events()
  cluster.settle([0, 1])
  fates = cluster.take_events().filter_map(event => match event {
    :delivered(message) => "delivered {message.sender()} > {message.receiver()}"
    :lost(message) => "lost {message.sender()} > {message.receiver()}"
    else => none
  })

  expect fates == ["lost 0 > 0", "delivered 0 > 1", "lost 1 > 0"]
}
