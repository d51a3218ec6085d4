// What's true of a cluster between any two steps. Together, these facts give its guarantees.
part of cluster

spec fn entries(servers: [Server], reel: Reel) -> [Entry] {
  servers.map(server => server.disk.entry(reel))
}

spec fn all_reached(later: [Entry], earlier: [Entry]) -> Bool {
  later.size == earlier.size and every i in 0..later.size { later[i].has_reached(earlier[i]) }
}

// What one server's entry can say about a reason's record, or about all of a reel's.
type Fact =
  | had_lower_version(Reason, Record)
  | has_reserved(Reason, Record)
  | had_nothing_newer_for(Reason, Record)
  | had_nothing_newer(Records)
  | has_stored(Records)

spec fn shows(entry: Entry, fact: Fact) -> Bool {
  match fact {
    :had_lower_version(reason, record) => entry.highest(reason) < record.version
    :has_reserved(reason, record) => entry.highest(reason) >= record.version
    :had_nothing_newer_for(reason, record) => not record.is_older_than(entry.records.get(reason))
    :had_nothing_newer(records) => records.covers(entry.records)
    :has_stored(records) => entry.records.covers(records)
  }
}

spec fn majority_shows(copies: [Entry], fact: Fact) -> Bool {
  opaque
  2 * copies.count(entry => shows(entry, fact)) > copies.size
}

spec fn heard_show(heard: [Bool], copies: [Entry], fact: Fact) -> Bool {
  heard.size == copies.size and every i in 0..heard.size {
    if heard[i] { shows(copies[i], fact) }
  }
}

// The record is blank, or it's the one that a write to this reel and reason sent out.
spec fn was_written(history: History, reel: Reel, reason: Reason, record: Record) -> Bool {
  record == blank
    or (history.get(record.write) is some(write)
      and write.reel == reel
      and write.reason == reason
      and write.task != :read
      and not write.evidence.is_refusing
      and write.evidence.storing is some(sent)
      and sent.get(reason) == record)
}

// This reason's record was written, and if it's a release, all that it was stored with is here too.
spec fn record_is_sound(history: History, reel: Reel, reason: Reason, records: Records) -> Bool {
  record = records.get(reason)
  was_written(history, reel, reason, record)
    and if record.status == :released {
      history.get(record.write) is some(write)
        and write.evidence.storing is some(sent)
        and records.covers(sent)
    }
}

spec fn records_are_sound(history: History, reel: Reel, records: Records) -> Bool {
  every reason: Reason { record_is_sound(history, reel, reason, records) }
}

// A write has its own record. A hold has no other, and a release has those that it found.
spec fn is_own_write(history: History, id: CallId, call: Call, records: Records) -> Bool {
  own = records.get(call.reason)
  own.write == id and call.task.writes == own.status and every reason: Reason {
    reason == call.reason
      or records.get(reason) == blank
      or (call.task == :release and record_is_sound(history, call.reel, reason, records))
  }
}

// What a write's first round has shown of the version that it chose, and of the other records.
spec fn version_is_sound(call: Call, records: Records) -> Bool {
  Evidence { saved, before, .. } = call.evidence
  own = records.get(call.reason)
  if call.task == :release {
    own.version == saved.version + 1
      and majority_shows(before, :had_nothing_newer_for(call.reason, saved))
      and majority_shows(before, :had_nothing_newer(records))
  } else {
    majority_shows(before, :had_lower_version(call.reason, own))
  }
}

// A quick read has nothing but what each server that has replied has saved.
spec fn quick_read_is_sound(now: [Entry], operation: Operation) -> Bool {
  Operation { records, heard, .. } = operation
  heard_show(heard, now, :has_stored(records))
    and (heard.has(true) or every reason: Reason { records.get(reason) == blank })
}

spec fn operation_is_sound(
  now: [Entry],
  history: History,
  id: CallId,
  operation: Operation,
) -> Bool {
  call = history.get(id) else return false
  Operation { reason, records, heard, .. } = operation
  Evidence { saved, before, storing, is_refusing, .. } = call.evidence
  call.end is none
    and id == operation.call
    and call.reel == operation.reel
    and call.reason == reason
    and (if call.task == :release {
      operation.rests_on == saved
    } else {
      operation.rests_on is none
    })
    and is_refusing == (operation.round == :refuse)
    and heard.size == now.size
    and match operation.round {
      :ask_version => storing is none
        and call.task == :hold
        and is_own_write(history, id, call, records)
        and heard_show(heard, before, :had_lower_version(reason, operation.record()))
      :reserve => storing is none
        and is_own_write(history, id, call, records)
        and version_is_sound(call, records)
        and heard_show(heard, now, :has_reserved(reason, operation.record()))
      :ask_record => storing is none
        and call.task != :hold
        and records_are_sound(history, call.reel, records)
        and heard_show(heard, before, :had_nothing_newer(records))
        and if operation.is_quick { quick_read_is_sound(now, operation) }
      :store | :refuse =>
        identical(storing, some(records)) and heard_show(heard, now, :has_stored(records))
    }
}

spec fn servers_are_sound(servers: [Server], history: History) -> Bool {
  every i, server in servers {
    server.id == i
      and server.server_count == servers.size
      and (every reel: Reel {
        records_are_sound(history, reel, server.disk.entry(reel).records)
      })
      and every id, operation in server.running {
        id.server == i
          and operation_is_sound(entries(servers, operation.reel), history, id, operation)
      }
  }
}

// No server has any record that's newer than what every server had earlier.
spec fn is_settled(earlier: [Entry], now: [Entry]) -> Bool {
  opaque
  every had in earlier {
    every has in now { had.records.covers(has.records) }
  }
}

// With the option, a read is quick for as long as its reel stays settled. Without it, none is.
spec fn settled_reads_are_quick(servers: [Server], history: History, quick_reads: Bool) -> Bool {
  every server in servers {
    every id, operation in server.running {
      history.get(id) is some(call)
        and if quick_reads and call.task == :read {
          operation.is_quick or not is_settled(call.evidence.before, entries(servers, call.reel))
        } else {
          not operation.is_quick
        }
    }
  }
}

spec fn message_is_sound(servers: [Server], history: History, message: Message) -> Bool {
  call = history.get(message.call) else return false
  if call.reel != message.reel
      or call.reason != message.reason
      or message.peer >= servers.size
      or message.peer >= call.evidence.before.size {
    return false
  }

  before = call.evidence.before[message.peer]
  now = servers[message.peer].disk.entry(message.reel)
  match message.body {
    :request(:store(records)) => records_are_sound(history, message.reel, records)
    :request(_) => true
    :reply(:has_version(version)) => before.highest(message.reason) <= version
    :reply(:reserved(version)) => now.highest(message.reason) >= version
    :reply(:has_record(records)) => shows(before, :had_nothing_newer(records))
      and shows(now, :has_stored(records))
      and records_are_sound(history, message.reel, records)
    :reply(:stored(records)) => shows(now, :has_stored(records))
  }
}

spec fn call_is_sound(history: History, id: CallId, call: Call) -> Bool {
  Evidence { saved, before, after, storing, is_refusing } = call.evidence
  records = storing else return call.answer() is none
  records_are_sound(history, call.reel, records)
    and (call.answer() is none
      or (call.answer() is some(answer)
        and identical(answer, records)
        and call.is_refused() == is_refusing
        and majority_shows(after, :has_stored(records))))
    and (if is_refusing {
      call.task == :release and saved.is_older_than(records.get(call.reason))
    })
    and if call.task == :read or is_refusing {
      majority_shows(before, :had_nothing_newer(records))
    } else {
      is_own_write(history, id, call, records)
        and version_is_sound(call, records)
        and majority_shows(after, :has_reserved(call.reason, records.get(call.reason)))
    }
}

spec fn history_is_sound(servers: [Server], history: History, clock: Int) -> Bool {
  every id, call in history {
    id.server < servers.size
      and id.number <= servers[id.server].calls_begun
      and call.began < clock
      and all_reached(entries(servers, call.reel), call.evidence.before)
      and all_reached(entries(servers, call.reel), call.evidence.after)
      and call_is_sound(history, id, call)
      and every _, earlier in history {
        if earlier.reel == call.reel and earlier.ended_before(call) {
          all_reached(call.evidence.before, earlier.evidence.after)
        }
      }
  }
}

// When a call began, a majority knew the version that its server had saved. They still did when any
// later call began.
spec fn beginnings_are_sound(history: History) -> Bool {
  every _, call in history {
    majority_shows(call.evidence.before, :has_reserved(call.reason, call.evidence.saved))
      and every _, earlier in history {
        if earlier.reel == call.reel and earlier.began < call.began {
          all_reached(call.evidence.before, earlier.evidence.before)
        }
      }
  }
}

spec fn evidence_now(servers: [Server], id: CallId, call: Call, reaction: Reaction) -> Evidence {
  // Only a quick read answers without having stored.
  if reaction is :confirm(records) and call.evidence.storing is none {
    return Evidence { ..call.evidence, storing: records }
  }

  if id.server < servers.size
      and servers[id.server].running.get(id) is some(operation)
      and operation.round is :store | :refuse
      and call.evidence.storing is none {
    return Evidence {
      ..call.evidence,
      after: entries(servers, call.reel),
      storing: operation.records,
      is_refusing: operation.round == :refuse,
    }
  }

  call.evidence
}

spec fn evidence_at_end(servers: [Server], call: Call, outcome: Outcome) -> Evidence {
  if outcome.answer() is none { return call.evidence }
  Evidence { ..call.evidence, after: entries(servers, call.reel) }
}

spec fn may_end(servers: [Server], history: History, id: CallId, outcome: Outcome) -> Bool {
  call = history.get(id) else return false
  call.end is none
    and id.server < servers.size
    and not servers[id.server].running.has(id)
    and if outcome.answer() is some(records) {
      identical(call.evidence.storing, some(records))
        and call.evidence.is_refusing == (outcome is :refused(_))
        and majority_shows(entries(servers, call.reel), :has_stored(records))
    } else {
      true
    }
}

spec fn reaction_is_sound(
  servers: [Server],
  history: History,
  id: CallId,
  reaction: Reaction,
) -> Bool {
  match reaction {
    :send(messages) => every sent in messages { message_is_sound(servers, history, sent) }
    :confirm(records) => may_end(servers, history, id, :succeeded(records))
    :refuse(records) => may_end(servers, history, id, :refused(records))
  }
}

// Each beginning and each end has a moment of its own, and the clock is past them all.
spec fn moments_are_in_order(history: History, clock: Int) -> Bool {
  every id, call in history {
    call.began < clock
      and (if call.end is some(end) { call.began < end.at < clock })
      and every other_id, other in history {
        (if other_id != id { other.began != call.began })
          and if call.end is some(end) {
            other.began != end.at
              and if other_id != id and other.end is some(other_end) { other_end.at != end.at }
          }
      }
  }
}

// Each server has the newest of the records that have reached it.
spec fn disks_hold_the_newest(servers: [Server], arrivals: [Arrival]) -> Bool {
  (every arrival in arrivals {
    arrival.server < servers.size
      and shows(servers[arrival.server].disk.entry(arrival.reel), :has_stored(arrival.records))
  })
    and every server in servers {
      every reel: Reel {
        every reason: Reason {
          record = server.disk.entry(reel).records.get(reason)
          record == blank
            or any arrival in arrivals { arrival.brings(server.id, reel, reason, record) }
        }
      }
    }
}
