// The rules that one server follows. It sees only its own state and the messages that reach it.
import ./disk { Disk }
import ./message { Message }
import ./operation { Operation, Task }
import ./record { CallId, Record, ServerId }

pub type Server {
  pub readonly id: ServerId,
  pub readonly server_count: Size,

  // These two are saved. If the count were lost in a crash, a new call could take an old call's
  // number, and count the stale replies that are still on their way.
  pub readonly disk: Disk,
  pub readonly calls_begun: Size = 0,

  // This is only in memory.
  pub readonly running: Map<CallId, Operation> = Map(),
}

// What a server does about a message: it sends others, maybe none, or tells a caller of success.
pub type Reaction = send(List<Message>) | confirm(Record)

pub fn Server.new(id: ServerId, server_count: Size) -> Server {
  Server { id, server_count, disk: Disk.new() }
}

// Starts a read or a write. `requests` gives the messages to send for it.
pub fn Server.begin(edit self, reel: Str, task: Task) -> CallId {
  @calls_begun += 1
  call = CallId { server: @id, number: @calls_begun }
  @running[call] = Operation.new(call, reel, task, @server_count)
  call
}

// Returns this round's request for each server that hasn't replied yet, this one included.
pub fn Server.requests(self, call: CallId) -> List<Message> {
  operation = @running.get(call) else return []
  var messages = List<Message>()
  for peer, has_replied in operation.heard {
    if has_replied { continue }
    messages.push(Message { call, reel: operation.reel, peer, body: :request(operation.request()) })
  }

  messages
}

pub fn Server.receive(edit self, message: Message) -> Reaction {
  match message.body {
    :request(request) => {
      reply = @disk.serve(message.reel, request)
      :send([Message { ..message, body: :reply(reply) }])
    }
    :reply(reply) => {
      edit operation = @running.get(message.call) else return :send([])
      match operation.hear(message.peer, reply) {
        :waiting => :send([])
        :next_round => :send(@requests(message.call))
        :succeeded(record) => {
          _ = @running.swap_remove(message.call)
          :confirm(record)
        }
      }
    }
  }
}

// Stops waiting for a call, so that later replies to it are ignored.
pub fn Server.give_up(edit self, call: CallId) { _ = @running.swap_remove(call) }

pub fn Server.crash(edit self) {
  claim identical(@disk, old @disk) and @calls_begun == old @calls_begun

  @running = Map()
}
