// The servers, and the messages in flight between them. Nothing happens here by itself: a driver
// chooses each delivery, loss, repeat, timeout and crash, so it can play out any order of them.
part guarantees, steps, invariants, guarantee_lemmas, invariant_lemmas, majority_lemmas

import ./acknowledgments { Acknowledgments }
import ./disk { Entry }
import ./history { Call, End, Evidence, History, Outcome, Support }
import ./message { Message, MessageId, Reply }
import ./operation { Operation, Task, is_majority }
import ./record { CallId, Record, Reel, ServerId, blank }
import ./records { Reason, ReasonRecord, Records, equal_records_agree, plain }
import ./routes { Routes }
import ./server { Reaction, Server }

pub type ServerCount = Int where it >= 1

pub type Event =
  | began(CallId)
  | ended(CallId)
  | sent(MessageId)
  | delivered(Message)
  | lost(Message)
  | repeated(Message)
  | crashed(ServerId)
  | restarted(ServerId)

// A request to store these records has reached this server while it was up.
data Arrival { server: ServerId, reel: Reel, records: Records }

pub type Cluster {
  pub readonly servers: List<Server>,
  pub readonly is_up: List<Bool>,
  pub readonly quick_reads: Bool,
  pub readonly in_flight: Map<MessageId, Message> = Map(),
  pub readonly routes: Routes,  // An index of `in_flight`.
  pub readonly history: History = Map(),
  sent_count: Size = 0,
  clock: Size = 0,  // Only the history uses this. The servers have no clocks.
  events: List<Event> = [],
  acknowledgments: Acknowledgments,  // For the Support of each running call.
  arrivals: ProofOnly<[Arrival]> = proof_only([]),
}
  claim servers_are_sound(@servers, @history)
  claim history_is_sound(@servers, @history, @clock)
  claim every _, message in @in_flight { message_is_sound(@servers, @history, message) }
  claim moments_are_in_order(@history, @clock)
  claim beginnings_are_sound(@history)
  claim disks_hold_the_newest(@servers, @arrivals)
  claim every arrival in @arrivals { records_are_sound(@history, arrival.reel, arrival.records) }
  claim settled_reads_are_quick(@servers, @history, @quick_reads)
  claim every method { (old self).leads_to(self) }
  claim every method { @quick_reads == old @quick_reads }
  claim every pub method { (old self).notes_each_end(self) }
  claim every method except [deliver, settle, hand_over] { identical(@arrivals, old @arrivals) }
  claim every method except [crash, restart] { @is_up == old @is_up }

pub fn Cluster.new(server_count: ServerCount, quick_reads: Bool = false) -> Cluster {
  claim result.servers.size == server_count and result.history.is_empty()
  claim result.arrivals.is_empty()
  claim result.quick_reads == quick_reads

  Cluster {
    servers: List.filled_by(server_count, id => Server.new(id, server_count)),
    is_up: List.filled(server_count, true),
    quick_reads,
    routes: Routes.new(server_count),
    acknowledgments: Acknowledgments.new(),
  }
}

// Returns what has happened since the last call of this.
pub fn Cluster.take_events(edit self) -> List<Event> { replace(edit @events, []) }

pub fn Cluster.is_running(self, call: CallId) -> Bool { @servers[call.server].running.has(call) }

pub fn Cluster.begin(
  edit self,
  server: ServerId,
  reel: Str,
  task: Task,
  reason: Str = plain,
) -> ignorable CallId {
  require server < @is_up.size and @is_up[server]
  claim not (old @history).has(result) and result.server == server and @is_running(result)
  claim @history.get(result) is some(call)
    and call.reel == reel
    and call.reason == reason
    and call.task == task
  claim every saved: Record {
    @rests_on(result, saved) == (old self).has_saved(server, reel, reason, saved)
  }

  claim identical(@history[result].evidence.before, entries(@servers, reel))

  // It begins after all the calls so far, and is later than just those that had ended.
  claim every other: CallId { @began_before(other, result) == (old @history).has(other) }
  claim every other: CallId { @came_before(other, result) == (old self).has_ended(other) }

  spec before = @state()
  call = @servers[server].begin(reel, task, reason, @quick_reads)
  spec saved = @servers[server].disk.entry(reel).records.get(reason)
  proof written_is_reserved(before, reel, reason, saved)
  spec now = entries(@servers, reel)
  spec evidence = Evidence { saved, before: now, after: now }
  @history[call] = Call { reel, reason, task, began: @clock, evidence: proof_only(evidence) }
  @clock += 1
  spec after = @state()
  prove not before.history.has(call)
  proof other_calls_stay_sound(before, call, after)
  prove operation_is_sound(now, @history, call, @servers[server].running[call])
  @events.push(:began(call))
  @send_requests(call)
  call
}

// Sends a call's requests, or sends them again to the servers that haven't replied.
pub fn Cluster.send_requests(edit self, call: CallId) {
  @send_all(@servers[call.server].requests(call))
}

// A message that reaches a server while it's down is lost.
pub fn Cluster.deliver(edit self, id: MessageId) {
  claim (old @in_flight).get(id) is some(delivered)
    and if (old @is_up)[delivered.receiver()] {
      identical(@arrivals, arrivals_after(old @arrivals, delivered))
    } else {
      identical(@arrivals, old @arrivals)
    }

  // A server that's down can't be reached: it saves nothing, sends nothing and ends no call.
  claim if (old @in_flight).get(id) is some(delivered) and not (old @is_up)[delivered.receiver()] {
    identical(@servers, old @servers)
      and identical(@history, old @history)
      and every other, message in @in_flight {
        identical((old @in_flight).get(other), some(message))
      }
  }

  message = @take_from_flight(id)
  if not @is_up[message.receiver()] {
    @events.push(:lost(message))
    return
  }

  @acknowledgments.note(message, @servers[message.receiver()])
  reaction = @hand_over(message)
  @events.push(:delivered(message))
  match take reaction {
    :send(messages) => @send_all(messages)
    :confirm(records) => @end(message.call, :succeeded(records))
    :refuse(records) => @end(message.call, :refused(records))
  }
}

pub fn Cluster.lose(edit self, id: MessageId) {
  message = @take_from_flight(id)
  @events.push(:lost(message))
}

// Puts a second copy of a message in flight, and returns the copy's id.
pub fn Cluster.repeat(edit self, id: MessageId) -> ignorable MessageId {
  message = @in_flight.get(id) else panic("only a message in flight can be repeated")
  @events.push(:repeated(message))
  @put_in_flight(message)
}

// This does nothing to a call that has already ended.
pub fn Cluster.time_out(edit self, call: CallId) {
  claim if (old self).is_waiting(call) { @ended_as(call, :timed_out) }

  if not @is_running(call) { return }
  @servers[call.server].give_up(call)
  proof entries_are_unchanged(old @servers, @servers)
  @end(call, :timed_out)
}

// The messages that the server has already sent stay in flight.
pub fn Cluster.crash(edit self, server: ServerId) {
  claim @is_up == (old @is_up).with_item_at(server, false)
  claim every call: CallId {
    if call.server == server and (old self).is_waiting(call) { @ended_as(call, :crashed) }
  }

  calls = @servers[server].waiting_calls()
  @servers[server].crash()
  proof entries_are_unchanged(old @servers, @servers)
  @is_up[server] = false
  @events.push(:crashed(server))
  for at, call in calls {
    invariant every i in at..calls.size { may_end(@servers, @history, calls[i], :crashed) }
    invariant every i in 0..at { @ended_as(calls[i], :crashed) }
    invariant (old self).leads_to(self)

    @end(call, :crashed)
  }
}

pub fn Cluster.restart(edit self, server: ServerId) {
  claim @is_up == (old @is_up).with_item_at(server, true)

  @is_up[server] = true
  @events.push(:restarted(server))
}

// Gives a message to its receiver, and notes the evidence if that starts a call's last round.
fn Cluster.hand_over(edit self, message: Message) -> Reaction {
  proved require message_is_sound(@servers, @history, message)
  claim reaction_is_sound(@servers, @history, message.call, result)
  claim identical(@arrivals, arrivals_after(old @arrivals, message))
  claim every id: CallId {
    if (old self).is_waiting(id) {
      @is_waiting(id) or (id == message.call and result is not :send(_))
    }
  }

  spec before = @state()
  reaction = @servers[message.receiver()].receive(message)
  @arrivals = proof_only(arrivals_after(@arrivals, message))
  spec evidence = evidence_now(@servers, message.call, @history[message.call], reaction)
  @history[message.call].evidence = proof_only(evidence)
  spec after = @state()
  proof after_receiving(before, message, reaction, after)
  proof newest_is_kept(before, message, reaction, after, old @arrivals)
  proof settled_reads_stay_quick(before, message, reaction, after, @quick_reads)
  reaction
}

fn Cluster.send_all(edit self, take messages: List<Message>) {
  proved require every message in messages { message_is_sound(@servers, @history, message) }

  for message in take messages {
    id = @put_in_flight(message)
    @events.push(:sent(id))
  }
}

fn Cluster.put_in_flight(edit self, take message: Message) -> MessageId {
  proved require message_is_sound(@servers, @history, message)

  id = @sent_count
  @sent_count += 1
  @routes.add(id, message)
  @in_flight[id] = message
  id
}

fn Cluster.take_from_flight(edit self, id: MessageId) -> Message {
  claim identical((old @in_flight).get(id), some(result))
  claim every other, message in @in_flight { identical((old @in_flight).get(other), some(message)) }

  message = @in_flight.swap_remove(id) else panic("only a message in flight can leave it")
  @routes.remove(id, message)
  message
}

fn Cluster.end(edit self, id: CallId, outcome: Outcome) {
  proved require may_end(@servers, @history, id, outcome)
  claim @ended_as(id, outcome)
  claim identical(@servers, old @servers)
  claim every other: CallId {
    other == id or identical(@history.get(other), (old @history).get(other))
  }

  spec before = @state()
  call = @history[id]
  spec evidence = evidence_at_end(@servers, call, outcome)
  acknowledged = @acknowledgments.finish(id)
  end = End { at: @clock, outcome, support: @support(call.reel, outcome, acknowledged) }
  @history[id] = Call { ..call, end, evidence: proof_only(evidence) }
  @clock += 1
  proof after_ending(before, id, outcome, @state())
  @events.push(:ended(id))
}

fn Cluster.support(self, reel: Str, outcome: Outcome, acknowledged: Size) -> Support {
  claim if outcome.answer() is some(answer) { result.saved == @holder_count(reel, answer) }

  records = outcome.answer() else return Support {}
  Support {
    acknowledged,
    saved: @servers.count(server => server.disk.entry(reel).records.reason_behind(records) is none),
  }
}

// Delivers the messages between these servers, and all that those lead to. The others are delayed.
pub fn Cluster.settle(edit self, group: [ServerId]) {
  loop {
    invariant (old self).leads_to(self) and (old self).notes_each_end(self)

    ids = @routes.between(group, group)
    if ids.is_empty() { return }
    for id in ids {
      invariant (old self).leads_to(self) and (old self).notes_each_end(self)

      @deliver(id)
    }
  }
}
