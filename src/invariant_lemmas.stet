// Why each step of a cluster keeps its invariants.
part of cluster

// ## For any step

// Everything about a cluster that the invariants read, apart from the messages in flight.
spec data State { servers: [Server], history: History, clock: Int }

// This is inline so that it can be used in the middle of a step, before the invariants hold again.
inline spec fn Cluster.state(self) -> State {
  State { servers: @servers, history: @history, clock: @clock }
}

spec fn State.is_sound(self) -> Bool {
  servers_are_sound(@servers, @history) and history_is_sound(@servers, @history, @clock)
}

// No disk goes back, and no write is forgotten.
spec fn State.grows_into(self, next: State) -> Bool {
  (every reel: Reel {
    all_reached(entries(next.servers, reel), entries(@servers, reel))
  }) and keeps_writes(@history, next.history)
}

spec fn keeps_writes(history: History, next: History) -> Bool {
  every id, call in history {
    if call.evidence.storing is not none {
      next.get(id) is some(kept)
        and (kept.reel, kept.reason, kept.task) == (call.reel, call.reason, call.task)
        and kept.evidence.is_refusing == call.evidence.is_refusing
        and identical(kept.evidence.storing, call.evidence.storing)
    }
  }
}

proof fn call_stays_sound(history: History, next: History, id: CallId, call: Call) {
  require keeps_writes(history, next), call_is_sound(history, id, call)
  claim call_is_sound(next, id, call)
}

proof fn reaching_adds_up(first: [Entry], second: [Entry], third: [Entry]) {
  require all_reached(second, first), all_reached(third, second)
  claim all_reached(third, first)
}

proof fn operation_stays_sound(state: State, next: State, id: CallId, operation: Operation) {
  require state.grows_into(next), identical(next.history.get(id), state.history.get(id))
  require operation_is_sound(entries(state.servers, operation.reel), state.history, id, operation)
  claim operation_is_sound(entries(next.servers, operation.reel), next.history, id, operation)
}

// A merge takes each release from one side, along with all that it has on that side.
proof fn a_merge_is_sound(history: History, reel: Reel, a: Records, b: Records, merged: Records) {
  require records_are_sound(history, reel, a), records_are_sound(history, reel, b)
  require merged.is_merge_of(a, b)
  claim records_are_sound(history, reel, merged)
}

proof fn records_stay_sound(history: History, next: History, reel: Reel, records: Records) {
  require keeps_writes(history, next), records_are_sound(history, reel, records)
  claim records_are_sound(next, reel, records)
}

// ## Receiving a message

// One server has reacted to a sound message, and the call's evidence has been brought up to date.
spec fn State.receives(self, message: Message, reaction: Reaction, next: State) -> Bool {
  receiver = message.receiver()
  call = @history.get(message.call) else return false
  next_call = next.history.get(message.call) else return false
  @is_sound()
    and message_is_sound(@servers, @history, message)
    and receiver < @servers.size
    and next.servers.size == @servers.size
    and next.clock == @clock
    and (every i in 0..@servers.size { i == receiver or identical(next.servers[i], @servers[i]) })
    and @servers[receiver].reacts(message, reaction, next.servers[receiver])
    and (every id: CallId {
      id == message.call or identical(next.history.get(id), @history.get(id))
    })
    and (next_call.reel, next_call.reason, next_call.task, next_call.began)
      == (call.reel, call.reason, call.task, call.began)
    and identical(next_call.end, call.end)
    and identical(next_call.evidence, evidence_now(next.servers, message.call, call, reaction))
}

proof fn nothing_goes_back(state: State, message: Message, reaction: Reaction, next: State) {
  require state.receives(message, reaction, next)
  claim state.grows_into(next)
}

// A reply that's counted keeps its operation sound, in the same round or the next.
proof fn reply_is_counted(
  state: State,
  message: Message,
  reaction: Reaction,
  next: State,
  reply: Reply,
  operation: Operation,
  continued: Operation,
  next_call: Call,
) {
  require state.receives(message, reaction, next), identical(message.body, :reply(reply))
  require identical(state.servers[message.call.server].running.get(message.call), some(operation))
  require identical(next.servers[message.call.server].running.get(message.call), some(continued))
  require identical(next.history.get(message.call), some(next_call))
  claim operation_is_sound(
    entries(next.servers, continued.reel),
    next.history,
    message.call,
    continued,
  )
  claim call_is_sound(next.history, message.call, next_call)

  nothing_goes_back(state, message, reaction, next)
  heard = operation.heard.with_item_at(message.peer, true)
  now = entries(state.servers, message.reel)
  before = next_call.evidence.before
  prove operation_is_sound(now, state.history, message.call, operation)
  prove operation.continues_as(continued, message.peer, reply)
  prove identical(entries(next.servers, message.reel), now)
  Operation { reason, records, .. } = continued
  if not identical(continued, operation) {
    match operation.round {
      :ask_version =>
        majority_was_heard(heard, before, :had_lower_version(reason, continued.record()))
      :reserve => majority_was_heard(heard, now, :has_reserved(reason, continued.record()))
      :ask_record => {
        prove heard_show(heard, before, :had_nothing_newer(records))
        majority_was_heard(heard, before, :had_nothing_newer(records))
        if continued.round == :reserve {
          saved = next_call.evidence.saved
          prove heard_show(heard, before, :had_nothing_newer_for(reason, saved))
          majority_was_heard(heard, before, :had_nothing_newer_for(reason, saved))
        }
      }
      :store | :refuse => {
        if reply is :stored(stored) { equal_records_agree(stored, records) }
      }
    }
  }
}

// A quick read's majority had nothing newer than its answer, and has that answer saved.
proof fn quick_answer_is_sound(
  state: State,
  message: Message,
  next: State,
  operation: Operation,
  records: Records,
) {
  require state.receives(message, :confirm(records), next), operation.is_quick
  require identical(state.servers[message.call.server].running.get(message.call), some(operation))
  claim next.history.get(message.call) is some(call)
    and call_is_sound(next.history, message.call, call)
  claim may_end(next.servers, next.history, message.call, :succeeded(records))

  :reply(:has_record(last)) = message.body else return
  heard = operation.heard.with_item_at(message.peer, true)
  now = entries(state.servers, message.reel)
  before = state.history[message.call].evidence.before
  prove operation_is_sound(now, state.history, message.call, operation)
  prove identical(entries(next.servers, message.reel), now)
  a_merge_is_sound(state.history, message.reel, operation.records, last, records)
  records_stay_sound(state.history, next.history, message.reel, records)
  majority_was_heard(heard, before, :had_nothing_newer(records))
  prove heard_show(heard, now, :has_stored(records))
  majority_was_heard(heard, now, :has_stored(records))
}

// The call's own operation and evidence stay sound, whatever the message is.
proof fn own_call_stays_sound(state: State, message: Message, reaction: Reaction, next: State) {
  require state.receives(message, reaction, next)
  claim next.history.get(message.call) is some(call)
    and call_is_sound(next.history, message.call, call)
  claim if next.servers[message.call.server].running.get(message.call) is some(operation) {
    operation_is_sound(entries(next.servers, operation.reel), next.history, message.call, operation)
  }

  nothing_goes_back(state, message, reaction, next)
  id = message.call
  next_call = next.history.get(id) else return
  if state.servers[id.server].running.get(id) is some(operation)
      and next.servers[id.server].running.get(id) is some(continued) {
    if message.body is :reply(reply) {
      reply_is_counted(state, message, reaction, next, reply, operation, continued, next_call)
    } else {
      operation_stays_sound(state, next, id, operation)
    }
  }

  if reaction is :confirm(records)
      and state.servers[id.server].running.get(id) is some(operation)
      and operation.is_quick {
    quick_answer_is_sound(state, message, next, operation, records)
  }
}

proof fn disks_stay_sound(
  state: State,
  message: Message,
  reaction: Reaction,
  next: State,
  reel: Reel,
) {
  require state.receives(message, reaction, next)
  claim every i, server in next.servers {
    records_are_sound(next.history, reel, server.disk.entry(reel).records)
  } by {
    had = state.servers[i].disk.entry(reel).records
    has = server.disk.entry(reel).records
    if i == message.peer and reel == message.reel and message.body is :request(:store(given)) {
      a_merge_is_sound(state.history, reel, had, given, has)
    }

    records_stay_sound(state.history, next.history, reel, has)
  }
}

proof fn servers_stay_sound(state: State, message: Message, reaction: Reaction, next: State) {
  require state.receives(message, reaction, next)
  claim servers_are_sound(next.servers, next.history)

  nothing_goes_back(state, message, reaction, next)
  own_call_stays_sound(state, message, reaction, next)

  // A disk only changes by merging in records that were written.
  prove every reel: Reel {
    every server in next.servers {
      records_are_sound(next.history, reel, server.disk.entry(reel).records)
    }
  } by {
    disks_stay_sound(state, message, reaction, next, reel)
  }

  prove every i, server in next.servers {
    every id, operation in server.running {
      if id != message.call {
        id.server == i
          and operation_is_sound(entries(next.servers, operation.reel), next.history, id, operation)
      }
    }
  } by {
    prove identical(state.servers[i].running.get(id), some(operation))
    operation_stays_sound(state, next, id, operation)
  }
}

proof fn history_stays_sound(state: State, message: Message, reaction: Reaction, next: State) {
  require state.receives(message, reaction, next)
  claim history_is_sound(next.servers, next.history, next.clock)

  nothing_goes_back(state, message, reaction, next)
  own_call_stays_sound(state, message, reaction, next)
  prove every id, call in next.history {
    state.history.get(id) is some(was)
      and (was.reel, was.began) == (call.reel, call.began)
      and identical(was.end, call.end)
      and identical(was.evidence.before, call.evidence.before)
      and (identical(was.evidence.after, call.evidence.after)
        or (call.end is none and identical(call.evidence.after, entries(next.servers, call.reel))))
  }

  prove every id, call in next.history { call_is_sound(next.history, id, call) } by {
    if id != message.call { call_stays_sound(state.history, next.history, id, call) }
  }

  // The disks only go forward, so they stay ahead of both moments that a call's evidence keeps.
  prove every id, call in next.history {
    all_reached(entries(next.servers, call.reel), call.evidence.before)
      and all_reached(entries(next.servers, call.reel), call.evidence.after)
  } by {
    was = state.history[id].evidence
    reaching_adds_up(
      was.before,
      entries(state.servers, call.reel),
      entries(next.servers, call.reel),
    )
  }
}

proof fn sent_is_sound(
  state: State,
  message: Message,
  reaction: Reaction,
  next: State,
  sent: Message,
) {
  require state.receives(message, reaction, next)
  require reaction is :send(messages) and any one in messages { identical(one, sent) }
  claim message_is_sound(next.servers, next.history, sent)

  servers_stay_sound(state, message, reaction, next)
  history_stays_sound(state, message, reaction, next)
  call = next.history[message.call]
  if message.body is :request(_) {
    entry = next.servers[message.peer].disk.entry(message.reel)
    prove identical(entries(next.servers, message.reel)[message.peer], entry)
    prove entry.has_reached(call.evidence.before[message.peer])
    prove records_are_sound(next.history, message.reel, entry.records)
  } else {
    own_call_stays_sound(state, message, reaction, next)
  }
}

proof fn reaction_follows(state: State, message: Message, reaction: Reaction, next: State) {
  require state.receives(message, reaction, next)
  claim reaction_is_sound(next.servers, next.history, message.call, reaction)

  nothing_goes_back(state, message, reaction, next)
  own_call_stays_sound(state, message, reaction, next)
  if reaction is :send(messages) {
    prove every sent in messages { message_is_sound(next.servers, next.history, sent) } by {
      sent_is_sound(state, message, reaction, next, sent)
    }
  }

  if reaction is :confirm(records) | :refuse(records)
      and state.servers[message.call.server].running.get(message.call) is some(operation) {
    if operation.is_quick {
      quick_answer_is_sound(state, message, next, operation, records)
      return
    }

    heard = operation.heard.with_item_at(message.peer, true)
    now = entries(next.servers, message.reel)
    prove operation_is_sound(now, state.history, message.call, operation)
    prove identical(next.history[message.call].evidence, state.history[message.call].evidence)
    if message.body is :reply(:stored(stored)) { equal_records_agree(stored, records) }
    majority_was_heard(heard, now, :has_stored(records))
  }
}

proof fn after_receiving(state: State, message: Message, reaction: Reaction, next: State) {
  require state.receives(message, reaction, next)
  claim next.is_sound()
  claim reaction_is_sound(next.servers, next.history, message.call, reaction)
  claim every other: Message {
    if message_is_sound(state.servers, state.history, other) {
      message_is_sound(next.servers, next.history, other)
    }
  }

  servers_stay_sound(state, message, reaction, next)
  history_stays_sound(state, message, reaction, next)
  reaction_follows(state, message, reaction, next)
}

proof fn newest_is_kept(
  state: State,
  message: Message,
  reaction: Reaction,
  next: State,
  arrivals: [Arrival],
) {
  require state.receives(message, reaction, next), disks_hold_the_newest(state.servers, arrivals)
  claim disks_hold_the_newest(next.servers, arrivals_after(arrivals, message))
}

// ## A read of a settled reel stays quick

// Each reply lies between what its server had when the read began, and what it has now.
proof fn settled_replies_agree(
  servers: [Server],
  history: History,
  message: Message,
  operation: Operation,
  found: Records,
) {
  spec now = entries(servers, operation.reel)

  require operation_is_sound(now, history, message.call, operation), operation.is_quick
  require message_is_sound(servers, history, message)
  require identical(message.body, :reply(:has_record(found)))
  require is_settled(history[message.call].evidence.before, now)

  claim operation.stays_quick(:has_record(found))

  before = history[message.call].evidence.before
  if operation.heard.find(true) is some(earlier) {
    // Each of the two servers began with all that the other has now.
    prove before[message.peer].records.covers(now[earlier].records)
    prove before[earlier].records.covers(now[message.peer].records)
  }
}

proof fn was_settled_all_along(first: [Entry], second: [Entry], third: [Entry]) {
  require is_settled(first, third), all_reached(third, second)
  claim is_settled(first, second)
}

proof fn settled_reads_stay_quick(
  state: State,
  message: Message,
  reaction: Reaction,
  next: State,
  quick_reads: Bool,
) {
  require state.receives(message, reaction, next)
  require settled_reads_are_quick(state.servers, state.history, quick_reads)
  claim settled_reads_are_quick(next.servers, next.history, quick_reads)

  nothing_goes_back(state, message, reaction, next)
  prove every i, server in next.servers {
    every id, operation in server.running {
      next.history.get(id) is some(call)
        and if quick_reads and call.task == :read {
          operation.is_quick
            or not is_settled(call.evidence.before, entries(next.servers, call.reel))
        } else {
          not operation.is_quick
        }
    }
  } by {
    was = state.servers[i].running[id]
    call = state.history[id]
    now = entries(next.servers, call.reel)
    if quick_reads and call.task == :read and is_settled(call.evidence.before, now) {
      was_settled_all_along(call.evidence.before, entries(state.servers, call.reel), now)
      if id == message.call and message.body is :reply(:has_record(found)) {
        settled_replies_agree(state.servers, state.history, message, was, found)
      }
    }
  }
}

// ## Beginning and ending a call

// No record is sent out until a majority knows its version number.
proof fn written_is_reserved(state: State, reel: Reel, reason: Reason, record: Record) {
  require state.is_sound(), state.servers.size > 0, was_written(state.history, reel, reason, record)
  claim majority_shows(entries(state.servers, reel), :has_reserved(reason, record))

  if record != blank {
    reserved = state.history[record.write].evidence.after
    majority_lasts(reserved, entries(state.servers, reel), :has_reserved(reason, record))
  }
}

// A timeout or a crash changes no disk. Saying so spares the prover a long search.
proof fn entries_are_unchanged(servers: [Server], next: [Server]) {
  require next.size == servers.size
  require every i, server in servers { identical(next[i].disk, server.disk) }
  claim every reel: Reel { identical(entries(next, reel), entries(servers, reel)) }
}

// The history differs in just this call, and no write is forgotten.
spec fn State.changes_call(self, id: CallId, next: State) -> Bool {
  keeps_writes(@history, next.history)
    and (every reel: Reel {
      identical(entries(next.servers, reel), entries(@servers, reel))
    })
    and every other: CallId {
      other == id or identical(next.history.get(other), @history.get(other))
    }
}

proof fn other_calls_stay_sound(state: State, changed: CallId, next: State) {
  require state.is_sound(), state.changes_call(changed, next)
  claim every id, call in next.history {
    id == changed or call_is_sound(next.history, id, call)
  } by {
    if id != changed { call_stays_sound(state.history, next.history, id, call) }
  }

  claim every server in state.servers {
    every id, operation in server.running {
      id == changed
        or operation_is_sound(entries(next.servers, operation.reel), next.history, id, operation)
    }
  } by {
    if id != changed { operation_stays_sound(state, next, id, operation) }
  }
}

// The call's end has been noted, along with its evidence.
spec fn State.ends(self, id: CallId, outcome: Outcome, next: State) -> Bool {
  call = @history.get(id) else return false
  ended = next.history.get(id) else return false
  may_end(@servers, @history, id, outcome)
    and identical(next.servers, @servers)
    and next.clock == @clock + 1
    and @changes_call(id, next)
    and (ended.reel, ended.reason, ended.task, ended.began)
      == (call.reel, call.reason, call.task, call.began)
    and identical(ended.evidence, evidence_at_end(@servers, call, outcome))
    and ended.end is some(end)
    and end.at == @clock
    and identical(end.outcome, outcome)
}

proof fn after_ending(state: State, id: CallId, outcome: Outcome, next: State) {
  require state.is_sound(), state.ends(id, outcome, next)
  claim next.is_sound()

  other_calls_stay_sound(state, id, next)
  call = state.history[id]
  prove call_is_sound(next.history, id, next.history[id]) by {
    call_stays_sound(state.history, next.history, id, call)
    if call.evidence.storing is some(records)
        and call.task != :read
        and not call.evidence.is_refusing {
      reserved: Fact = :has_reserved(call.reason, records.get(call.reason))
      majority_lasts(call.evidence.after, entries(state.servers, call.reel), reserved)
    }
  }
}
