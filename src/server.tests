import ./message { Reply }
import ./record { Record }
import ./samples { printed }

fn reply(call: CallId, peer: ServerId, body: Reply) -> Message {
  Message { call, reel: "R1", reason: plain, peer, body: :reply(body) }
}

// Runs a call on a cluster of one, which sends its requests to itself.
fn run_alone(edit server: Server, task: Task) -> Record {
  call = server.begin("R1", task)
  var messages = server.requests(call)
  loop {
    [message] = messages else panic("one server has one message in flight")
    match server.receive(message) {
      :send(next) => messages = next
      :confirm(records) => return records.get(plain)
      :refuse(_) => panic("a server that's alone can't fall behind")
    }
  }
}

test "a crash keeps what was saved" {
  var server = Server.new(0, 1)
  hold = run_alone(edit server, :hold)
  expect printed(hold) == "on hold (v1 by s1#1)"
  server.crash()
  expect run_alone(edit server, :read) == hold
  expect printed(run_alone(edit server, :release)) == "released (v2 by s1#3)"
}

test "a retry goes only to the servers that haven't replied" {
  var server = Server.new(0, 5)
  call = server.begin("R1", :read)
  expect server.requests(call).map(message => message.receiver()) == [0, 1, 2, 3, 4]
  expect server.receive(reply(call, 3, :has_record(Records.new()))) == :send([])
  expect server.requests(call).map(message => message.receiver()) == [0, 1, 2, 4]
}

test "replies to a call that has ended don't count for it, or for the next one" {
  var server = Server.new(0, 3)
  ended = server.begin("R1", :read)
  if each(true, false) { server.crash() } else { server.give_up(ended) }
  next = server.begin("R1", :read)
  for peer in 0..3 {
    expect server.receive(reply(ended, peer, :has_record(Records.new()))) == :send([])
  }

  expect server.requests(ended) == []
  expect server.requests(next).size == 3
}
