// The rules that one server follows. It sees only its own state and the messages that reach it.
import ./disk { Disk }
import ./message { Body, Message, Reply, Request }
import ./operation { Operation, Task, is_majority }
import ./record { CallId, ServerId }
import ./records { Records, plain }

pub type Server {
  pub readonly id: ServerId,
  pub readonly server_count: Size,

  // These two are saved. If the count were lost in a crash, a new call could take an old call's
  // number, and count the stale replies that are still on their way.
  pub readonly disk: Disk,
  pub readonly calls_begun: Size = 0,

  // This is only in memory.
  pub readonly running: Map<CallId, Operation> = Map(),
}

// What a server does about a message: it sends others, maybe none, or answers a caller.
pub type Reaction = send(List<Message>) | confirm(Records) | refuse(Records)

pub fn Server.new(id: ServerId, server_count: Size) -> Server {
  Server { id, server_count, disk: Disk.new() }
}

// Starts a read or a write. `requests` gives the messages to send for it.
pub fn Server.begin(
  edit self,
  reel: Str,
  task: Task,
  reason: Str = plain,
  quick_reads: Bool = false,
) -> CallId {
  @calls_begun += 1
  call = CallId { server: @id, number: @calls_begun }
  saved = @disk.entry(reel).records.get(reason)
  @running[call] = Operation.new(call, reel, reason, task, saved, @server_count, quick_reads)
  call
}

pub spec fn is_request_of(operation: Operation, call: CallId, message: Message) -> Bool {
  message.call == call
    and message.reel == operation.reel
    and message.reason == operation.reason
    and message.peer < operation.heard.size
    and identical(message.body, :request(operation.request()))
}

// Returns this round's request for each server that hasn't replied yet, this one included.
pub fn Server.requests(self, call: CallId) -> List<Message> {
  claim every message in result {
    @running.get(call) is some(running) and is_request_of(running, call, message)
  }

  claim if @running.get(call) is some(running) {
    every peer in 0..running.heard.size {
      running.heard[peer] or any message in result { message.peer == peer }
    }
  }

  operation = @running.get(call) else return []
  var messages = List<Message>()
  for peer, has_replied in operation.heard {
    if has_replied { continue }
    body = Body.request(operation.request())
    messages.push(Message { call, reel: operation.reel, reason: operation.reason, peer, body })
  }

  messages
}

pub fn Server.receive(edit self, message: Message) -> Reaction {
  claim (old self).reacts(message, result, self)

  // `reacts` would let a server ignore any reply. It has to count each one that it's waiting for,
  // and do nothing about a repeated one.
  claim if message.body is :reply(reply) and (old @running).get(message.call) is some(before) {
    (if before.awaits(message.peer, reply) { @has_counted(before, message, result) })
      and if before.heard[message.peer] {
        identical(@running.get(message.call), some(before)) and result is :send([])
      }
  }

  match message.body {
    :request(request) => {
      reply = @disk.serve(message.reel, message.reason, request)
      :send([Message { ..message, body: :reply(reply) }])
    }
    :reply(reply) => {
      edit operation = @running.get(message.call) else return :send([])
      match operation.hear(message.peer, reply) {
        :waiting => :send([])
        :next_round => :send(@requests(message.call))
        :succeeded(records) => {
          _ = @running.swap_remove(message.call)
          :confirm(records)
        }
        :refused(records) => {
          _ = @running.swap_remove(message.call)
          :refuse(records)
        }
      }
    }
  }
}

// Returns the running calls by number, since the map's own order changes whenever one ends.
pub fn Server.waiting_calls(self) -> List<CallId> {
  claim is_permutation(result, @running.keys())
  claim every i in 1..result.size { result[i - 1].number <= result[i].number }

  @running.keys().sorted_by(call => call.number)
}

// Stops waiting for a call, so that later replies to it are ignored.
pub fn Server.give_up(edit self, call: CallId) { _ = @running.swap_remove(call) }

pub fn Server.crash(edit self) {
  claim identical(@disk, old @disk) and @calls_begun == old @calls_begun

  @running = Map()
}

// Short of a majority, the reply is noted. With one, the call is answered, or its next round begins
// and goes to every server.
spec fn Server.has_counted(self, before: Operation, reply: Message, reaction: Reaction) -> Bool {
  counted = before.heard.with_item_at(reply.peer, true)
  :send(messages) = reaction else return is_majority(counted)
  after = @running.get(reply.call) else return false
  if not is_majority(counted) {
    return after.round == before.round and after.heard == counted
  }

  after.round != before.round and every peer in 0..counted.size {
    any message in messages { message.peer == peer }
  }
}

pub spec fn Server.reacts(self, message: Message, reaction: Reaction, next: Server) -> Bool {
  next.id == @id
    and next.server_count == @server_count
    and next.calls_begun == @calls_begun
    and match message.body {
      :request(request) => @reacts_to_request(message, request, reaction, next)
      :reply(reply) => @reacts_to_reply(message, reply, reaction, next)
    }
}

pub spec fn Server.reacts_to_request(
  self,
  message: Message,
  request: Request,
  reaction: Reaction,
  next: Server,
) -> Bool {
  :send([sent]) = reaction else return false
  :reply(reply) = sent.body else return false
  identical(next.running, @running)
    and sent.call == message.call
    and sent.reel == message.reel
    and sent.reason == message.reason
    and sent.peer == message.peer
    and @disk.serves(message.reel, message.reason, request, reply, next.disk)
}

pub spec fn Server.reacts_to_reply(
  self,
  message: Message,
  reply: Reply,
  reaction: Reaction,
  next: Server,
) -> Bool {
  call = message.call
  before = @running.get(call) else return identical(next, self) and reaction is :send([])
  identical(next.disk, @disk)
    and (every other: CallId {
      other == call or identical(next.running.get(other), @running.get(other))
    })
    and match reaction {
      :send(messages) => next.running.get(call) is some(after)
        and before.continues_as(after, message.peer, reply)
        and every sent in messages { is_request_of(after, call, sent) }
      :confirm(records) =>
        not next.running.has(call) and before.succeeds_with(records, message.peer, reply)
      :refuse(records) =>
        not next.running.has(call) and before.ends_in(:refuse, records, message.peer, reply)
    }
}
