fn Cluster.outcome(self, call: CallId) -> Outcome? { @history[call].end?.outcome }

// Begins a call at the group's first server, and lets only the group talk.
fn Cluster.run(edit self, group: [ServerId], reel: Str, task: Task) -> Text {
  call = @begin(group[0], reel, task)
  @settle(group)
  record = @history[call].answer() else return "no answer"
  "{record}"
}

test "a write to one majority is read from another, after every server has crashed" {
  var cluster = Cluster.new(3)
  expect cluster.run([0, 1], "R1", :release) == "released (v1 by s1#1)"
  expect cluster.run([1, 2], "R1", :hold) == "on hold (v2 by s2#1)"
  for server in 0..3 {
    cluster.crash(server)
    cluster.restart(server)
  }

  for id in cluster.in_flight.keys() { cluster.lose(id) }
  expect cluster.run([0, 2], "R1", :read) == "on hold (v2 by s2#1)"
  expect cluster.run([0, 2], "R2", :read) == "ungraded"
}

test "half of the servers can't succeed, even if every message is repeated" {
  var cluster = Cluster.new(4)
  cluster.crash(2)
  cluster.crash(3)
  call = cluster.begin(0, "R1", each(Task.all))
  for _ in 0..3 {
    for id in cluster.in_flight.keys() { cluster.repeat(id) }
    cluster.settle([0, 1, 2, 3])
    cluster.send_requests(call)
  }

  expect cluster.outcome(call) is none
  cluster.time_out(call)
  expect cluster.outcome(call) == :timed_out
}

test "a retry succeeds once a majority is back" {
  var cluster = Cluster.new(2)
  cluster.crash(1)
  call = cluster.begin(0, "R1", :hold)
  cluster.settle([0, 1])
  cluster.restart(1)
  cluster.send_requests(call)
  cluster.settle([0, 1])
  cluster.time_out(call)
  expect cluster.outcome(call) is some(:succeeded(_))
}

test "a crash ends the calls of that server alone" {
  var cluster = Cluster.new(3)
  calls = [0, 0, 1].map(server => cluster.begin(server, "R1", :hold))
  cluster.crash(0)
  expect calls.map(call => cluster.outcome(call)) == [:crashed, :crashed, none]
}

test "a crash ends its calls in the order of their numbers, whichever has left before" {
  var cluster = Cluster.new(3)
  var calls = List.filled_by(4, _ => cluster.begin(0, "R1", :read))
  cluster.time_out(calls.remove(each(0..4)))
  _ = cluster.take_events()
  cluster.crash(0)
  expect cluster.take_events() == [Event.crashed(0)] + calls.map(call => Event.ended(call))
}

test "a success's support counts each acknowledgment once, and the disks at that moment" {
  var cluster = Cluster.new(5)
  write = cluster.begin(0, "R1", :hold)

  // Every reply arrives twice. s5 hears nothing, and s4 saves the hold but its reply is delayed.
  while cluster.is_running(write) {
    ids = cluster.find_messages(message => {
      message.peer != 4 and not (message.peer == 3 and message.body is :reply(:stored(_)))
    })

    for id in ids {
      if cluster.in_flight[id].body is :reply(_) { cluster.deliver(cluster.repeat(id)) }
      cluster.deliver(id)
    }
  }

  cluster.settle([0, 1, 2, 3, 4])
  expect cluster.history[write].end?.support == Support { acknowledged: 3, saved: 4 }
  expect cluster.acknowledgers.is_empty()
}

test "a read's support counts the acknowledgments of its write-back, and not the first replies" {
  var cluster = Cluster.new(3)
  reader = cluster.begin(0, "R1", :read)
  for _ in 0..2 {
    for id in cluster.find_messages(message => message.peer != 2) { cluster.deliver(id) }
  }

  cluster.settle([0, 2])
  expect cluster.history[reader].end?.support == Support { acknowledged: 2, saved: 3 }
}
