// How a cluster may change. Every method keeps to this, which ties the history that the guarantees
// speak of to the order in which things really happened. Nothing here mentions the clock.
part of cluster

pub spec fn Cluster.is_waiting(self, id: CallId) -> Bool {
  id.server < @servers.size and @servers[id.server].running.has(id)
}

pub spec fn Cluster.has_ended(self, id: CallId) -> Bool {
  @history.get(id) is some(call) and call.end is not none
}

pub spec fn Cluster.ended_as(self, id: CallId, outcome: Outcome) -> Bool {
  @history.get(id) is some(call) and call.end is some(end) and identical(end.outcome, outcome)
}

// `next` can come after this state, by any number of steps.
pub spec fn Cluster.leads_to(self, next: Cluster) -> Bool {
  @keeps_calls(next) and @keeps_order(next) and @keeps_records(next)
}

// No call is forgotten or rewritten, and none ends twice.
pub spec fn Cluster.keeps_calls(self, next: Cluster) -> Bool {
  every id, call in @history {
    next.history.get(id) is some(kept)
      and kept.reel == call.reel
      and kept.reason == call.reason
      and kept.task == call.task
      and kept.evidence.saved == call.evidence.saved
      and identical(kept.evidence.before, call.evidence.before)
      and (call.end is none or identical(kept.end, call.end))
  }
}

// A new call begins after every old one, and is later than every call that had ended. What began or
// came before an old one stays so.
pub spec fn Cluster.keeps_order(self, next: Cluster) -> Bool {
  every second, _ in next.history {
    every first: CallId {
      if @history.has(second) {
        next.came_before(first, second) == @came_before(first, second)
          and next.began_before(first, second) == @began_before(first, second)
      } else {
        (not @has_ended(first) or next.came_before(first, second))
          and (not @history.has(first) or next.began_before(first, second))
      }
    }
  }
}

// No server goes back to an older record, even after a crash.
pub spec fn Cluster.keeps_records(self, next: Cluster) -> Bool {
  next.servers.size == @servers.size and every i, server in @servers {
    every reel: Reel {
      next.servers[i].disk.entry(reel).records.covers(server.disk.entry(reel).records)
    }
  }
}

spec fn Arrival.brings(self, server: ServerId, reel: Reel, reason: Reason, record: Record) -> Bool {
  @server == server and @reel == reel and @records.get(reason) == record
}

spec fn arrivals_after(arrivals: [Arrival], delivered: Message) -> [Arrival] {
  :request(:store(records)) = delivered.body else return arrivals
  arrivals + [Arrival { server: delivered.peer, reel: delivered.reel, records }]
}

// A call never stops running without the history's saying that it has ended.
pub spec fn Cluster.notes_each_end(self, next: Cluster) -> Bool {
  every id: CallId {
    if @is_waiting(id) { next.is_waiting(id) or next.has_ended(id) }
  }
}

pub proof fn steps_add_up(first: Cluster, second: Cluster, third: Cluster) {
  require first.leads_to(second), second.leads_to(third)
  claim first.leads_to(third)
}
