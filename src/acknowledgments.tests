import ./message { Reply }
import ./operation { Task }
import ./records { Records, plain }

fn reply(call: CallId, peer: ServerId, body: Reply) -> Message {
  Message { call, reel: "R1", reason: plain, peer, body: :reply(body) }
}

test "first replies only count for a quick read, and each server's counts once" {
  task = each(Task.all)
  quick_reads = each(false, true)
  var server = Server.new(0, 5), acknowledgments = Acknowledgments.new()
  call = server.begin("R1", task, plain, quick_reads)
  for peer in [1, 2, 1] {
    acknowledgments.note(reply(call, peer, :has_record(Records.new())), server)
  }

  expect acknowledgments.finish(call) == if quick_reads and task == :read { 2 } else { 0 }
  expect acknowledgments == Acknowledgments.new()
}

test "a store round's acknowledgments replace the first replies, even if they're fewer" {
  var server = Server.new(0, 5), acknowledgments = Acknowledgments.new()
  call = server.begin("R1", :read, quick_reads: true)
  for peer in 0..3 {
    acknowledgments.note(reply(call, peer, :has_record(Records.new())), server)
  }

  acknowledgments.note(reply(call, 4, :stored(Records.new())), server)
  expect acknowledgments.finish(call) == 1
  expect acknowledgments == Acknowledgments.new()
}
