// Counts the servers that have acknowledged each running call, for the audit. It goes by the
// replies that the network delivers, and not by the count that the call's own server keeps.
import ./message { Message }
import ./record { CallId, ServerId }
import ./server { Server }

// A call answers in its store round, or in its first if it's a quick read that never gets that far.
// So each of those rounds has its own count, and the answer has that of the call's last.
pub type Acknowledgments {
  quick_round: Map<CallId, Set<ServerId>> = Map(),
  store_round: Map<CallId, Set<ServerId>> = Map(),
}

pub fn Acknowledgments.new() -> Acknowledgments { Acknowledgments {} }

// Notes a message that has reached `receiver`, before that server acts on it.
pub fn Acknowledgments.note(edit self, message: Message, receiver: Server) {
  call = message.call
  match message.body {
    :reply(:has_record(_)) if receiver.running.get(call)?.is_quick == true =>
      @quick_round.get_or_insert(call, Set()).add(message.peer)
    :reply(:stored(_)) if receiver.running.has(call) =>
      @store_round.get_or_insert(call, Set()).add(message.peer)
    else => {}
  }
}

// Forgets a call that has ended, and returns how many different servers had acknowledged it.
pub fn Acknowledgments.finish(edit self, call: CallId) -> Size {
  quick = @quick_round.swap_remove(call)
  stored = @store_round.swap_remove(call)
  (stored else quick)?.size else 0
}
