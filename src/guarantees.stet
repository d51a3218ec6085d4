// What callers can rely on. These hold of every Cluster, and so after any calls, deliveries,
// losses, repeats, timeouts and crashes, in any order and with any number of servers.
part of cluster

// ## Answers (rules 1 to 3 of NOTES.md)

// The call is about this reel, and it succeeded or was refused with this record for this reason. A
// read or a release has one for every reason, whether or not its answer shows it.
pub spec fn Cluster.answered(self, id: CallId, reel: Reel, reason: Reason, record: Record) -> Bool {
  @history.get(id) is some(call) and call.reel == reel and call.answer_for(reason) == record
}

// The first call had ended, in success or not, when the second began.
pub spec fn Cluster.came_before(self, first: CallId, second: CallId) -> Bool {
  @history.get(first) is some(a) and @history.get(second) is some(b) and a.ended_before(b)
}

// The first call had begun when the second did, whether or not it had ended.
pub spec fn Cluster.began_before(self, first: CallId, second: CallId) -> Bool {
  @history.get(first) is some(a) and @history.get(second) is some(b) and a.began < b.began
}

// Take any two moments of a run. A call that had answered by the first came before any call that
// hadn't begun by then, so the guarantees below apply to those two.
pub proof fn later_means_later(
  then: Cluster,
  now: Cluster,
  reel: Reel,
  reason: Reason,
  first: CallId,
  seen: Record,
  later: CallId,
) {
  require then.leads_to(now), then.answered(first, reel, reason, seen)
  require not then.history.has(later), now.history.has(later)
  claim now.answered(first, reel, reason, seen) and now.came_before(first, later)
}

// Once a record has been read or confirmed, no later call answers with an older one.
pub proof fn answers_never_go_back(
  cluster: Cluster,
  reel: Reel,
  reason: Reason,
  first: CallId,
  seen: Record,
  later: CallId,
  answer: Record,
) {
  require cluster.answered(first, reel, reason, seen), cluster.answered(later, reel, reason, answer)
  require cluster.came_before(first, later)
  claim not answer.is_older_than(seen)

  a = cluster.history[first]
  b = cluster.history[later]
  stored = a.answer() else return
  found = b.answer() else return
  majority_lasts(a.evidence.after, b.evidence.before, :has_stored(stored))
  majorities_overlap(b.evidence.before, :has_stored(stored), :had_nothing_newer(found))
  majorities_overlap(b.evidence.before, :has_stored(stored), :had_lower_version(reason, answer))
}

// Once anyone has seen a hold, a later call can only answer with a release that isn't an earlier
// one. This says nothing of versions, and the writer of either record may have crashed halfway.
pub proof fn a_seen_hold_never_reverts(
  cluster: Cluster,
  reel: Reel,
  reason: Reason,
  first: CallId,
  hold: Record,
  later: CallId,
  answer: Record,
) {
  require cluster.answered(first, reel, reason, hold), hold.status == :on_hold
  require cluster.answered(later, reel, reason, answer), cluster.came_before(first, later)
  claim answer.status != :ungraded

  // The release's write hadn't ended when the hold's write began, and hadn't even begun.
  claim if answer.status == :released { not cluster.came_before(answer.write, hold.write) }
  claim if answer.status == :released { cluster.began_before(hold.write, answer.write) }

  // Nor had anyone seen that release by then, or before the call that saw the hold.
  claim every witness: CallId {
    if answer.status == :released and cluster.answered(witness, reel, reason, answer) {
      not cluster.came_before(witness, hold.write) and not cluster.came_before(witness, first)
    }
  } by {
    if cluster.came_before(witness, first) {
      answers_never_go_back(cluster, reel, reason, witness, answer, first, hold)
    }

    if cluster.came_before(witness, hold.write) {
      a_later_write_is_newer(cluster, reel, reason, witness, answer, hold)
    }
  }

  answers_never_go_back(cluster, reel, reason, first, hold, later, answer)
  answers_were_written(cluster, reel, reason, later, answer)
  if answer.status == :released {
    an_earlier_release_is_older(cluster, reel, reason, answer, hold)
  }
}

// Whatever "newer" means, a write that's been confirmed or read isn't undone by a record that
// anyone had seen before it began. So a release takes effect too, and a reel isn't stuck on hold.
pub proof fn a_replaced_record_never_returns(
  cluster: Cluster,
  reel: Reel,
  reason: Reason,
  first: CallId,
  seen: Record,
  later: CallId,
  answer: Record,
) {
  require cluster.answered(first, reel, reason, seen), seen.status != :ungraded
  require cluster.answered(later, reel, reason, answer), cluster.came_before(first, later)
  claim answer.status != :ungraded
  claim every witness: CallId {
    if cluster.answered(witness, reel, reason, answer) {
      not cluster.came_before(witness, seen.write)
    }
  } by {
    if cluster.came_before(witness, seen.write) {
      a_later_write_is_newer(cluster, reel, reason, witness, answer, seen)
    }
  }

  // Nor is a hold undone by a write that had ended before it began, even one that nobody had seen.
  claim if seen.status == :on_hold { not cluster.came_before(answer.write, seen.write) }

  answers_never_go_back(cluster, reel, reason, first, seen, later, answer)
  answers_were_written(cluster, reel, reason, later, answer)
  if seen.status == :on_hold and cluster.came_before(answer.write, seen.write) {
    a_later_write_is_newer(cluster, reel, reason, answer.write, answer, seen)
  }
}

// An answer is the blank record, or has the status that a write to the same reel and reason asked
// for. A write is only ever confirmed with its own record.
pub proof fn answers_were_written(
  cluster: Cluster,
  reel: Reel,
  reason: Reason,
  id: CallId,
  answer: Record,
) {
  require cluster.answered(id, reel, reason, answer)
  claim answer == blank
    or (cluster.history.get(answer.write) is some(write)
      and write.reel == reel
      and write.reason == reason
      and write.task.writes == answer.status)
  claim if cluster.history[id].reason == reason and not cluster.history[id].counts_as_read() {
    answer.write == id and answer != blank
  }

  // This spells out `Task.writes`, which the code and the claim above share.
  claim match answer.status {
    :ungraded => answer == blank
    :released => cluster.history[answer.write].task == :release
    :on_hold => cluster.history[answer.write].task == :hold
  }
}

// ## A whole reel (rule 10)

// The call's answer shows this record, so it counts as seen.
pub spec fn Cluster.showed(self, id: CallId, reel: Reel, reason: Reason, record: Record) -> Bool {
  @history.get(id) is some(call)
    and call.reel == reel
    and call.shown() returns _
    and any item in call.shown() { item.reason == reason and item.record == record }
}

// So each guarantee about answers covers every record that a caller is shown.
pub proof fn shown_records_are_answers(
  cluster: Cluster,
  reel: Reel,
  reason: Reason,
  id: CallId,
  record: Record,
) {
  require cluster.showed(id, reel, reason, record)
  claim cluster.answered(id, reel, reason, record)
}

// A read shows a release only if every hold that had been confirmed or seen before that release
// began has been lifted, by a newer release for the hold's own reason that began after the hold
// did.
pub proof fn a_shown_release_means_earlier_holds_are_lifted(
  cluster: Cluster,
  reel: Reel,
  witness: CallId,
  held_for: Reason,
  hold: Record,
  reader: CallId,
  released_for: Reason,
  release: Record,
) {
  require cluster.answered(witness, reel, held_for, hold), hold.status == :on_hold
  require cluster.showed(reader, reel, released_for, release), release.status == :released
  require cluster.history[reader].task == :read, cluster.came_before(witness, release.write)
  claim cluster.history[reader].answer_for(held_for) is some(lifted)
    and cluster.showed(reader, reel, held_for, lifted)
    and lifted.status == :released
    and hold.is_older_than(lifted)
    and cluster.began_before(hold.write, lifted.write)

  answer = cluster.history[reader].answer() else return
  a_release_carries_what_was_seen(cluster, reel, witness, released_for, answer)
  prove not answer.get(held_for).is_older_than(hold)
  prove answer.get(held_for).status == :released
  an_earlier_release_is_older(cluster, reel, held_for, answer.get(held_for), hold)
}

// The call is a release for this reel and reason, however it has ended, or if it hasn't.
pub spec fn Cluster.releases(self, id: CallId, reel: Reel, reason: Reason) -> Bool {
  @history.get(id) is some(call)
    and call.task == :release
    and call.reel == reel
    and call.reason == reason
}

// A reel passes from one hold to another if nobody sets out to lift the first until the second has
// been seen. Until someone sets out to lift the second, each later read shows holds and nothing
// else.
pub proof fn a_reel_between_holds_stays_on_hold(
  cluster: Cluster,
  reel: Reel,
  first_witness: CallId,
  first: ReasonRecord,
  second_witness: CallId,
  second: ReasonRecord,
  reader: CallId,
  shown: ReasonRecord,
) {
  require cluster.answered(first_witness, reel, first.reason, first.record)
  require cluster.answered(second_witness, reel, second.reason, second.record)
  require first.record.status == :on_hold, second.record.status == :on_hold
  require every id: CallId {
    if cluster.releases(id, reel, first.reason) and cluster.began_before(first.record.write, id) {
      cluster.came_before(second_witness, id)
    }
  }

  require every id: CallId {
    if cluster.releases(id, reel, second.reason) {
      not cluster.began_before(second.record.write, id)
    }
  }

  require cluster.showed(reader, reel, shown.reason, shown.record)
  require cluster.history[reader].task == :read, cluster.came_before(first_witness, reader)
  claim shown.record.status == :on_hold

  answer = cluster.history[reader].answer() else return
  for_first = answer.get(first.reason)
  for_second = answer.get(second.reason)
  a_seen_hold_never_reverts(
    cluster, reel, first.reason, first_witness, first.record, reader, for_first,
  )
  if for_first.status == :released {
    answers_were_written(cluster, reel, first.reason, reader, for_first)
    answers_were_written(cluster, reel, second.reason, reader, for_second)

    // Whoever lifted the first hold began after the second was seen, and so passed the second on.
    prove cluster.releases(for_first.write, reel, first.reason)
    a_release_carries_what_was_seen(cluster, reel, second_witness, first.reason, answer)
    if for_second.status == :released {
      an_earlier_release_is_older(cluster, reel, second.reason, for_second, second.record)
    }

    // No release that could lift the second has begun, so the read shows it, and only holds.
    prove for_second.status == :on_hold
  }
}

// ## Majorities (rule 5)

// How many servers have all of these records saved, or newer ones.
pub spec fn Cluster.holder_count(self, reel: Reel, records: Records) -> Int {
  @servers.count(server => server.disk.entry(reel).records.covers(records))
}

// After a success or a refusal, more than half of the servers hold its records, for good.
pub proof fn success_means_a_majority(cluster: Cluster, id: CallId, answer: Records) {
  require cluster.ended_as(id, :succeeded(answer)) or cluster.ended_as(id, :refused(answer))
  claim 2 * cluster.holder_count(cluster.history[id].reel, answer) > cluster.servers.size

  call = cluster.history[id]
  majority_lasts(call.evidence.after, entries(cluster.servers, call.reel), :has_stored(answer))
}

// ## Quick reads (rule 11)

// With quick reads, say that every server had the same records for a reel when a read began, and
// that none has saved a newer one since. Then the read never leaves its first round. Each reply
// agrees with those before it, so `Operation.hear` answers on the one that makes a majority.
pub proof fn a_settled_reel_is_read_in_one_round(cluster: Cluster, id: CallId) {
  spec call = cluster.history[id]
  spec reader = cluster.servers[id.server].running[id]

  require cluster.quick_reads, cluster.is_waiting(id), call.task == :read
  require is_settled(call.evidence.before, entries(cluster.servers, call.reel))

  claim reader.round == :ask_record
  claim every _, message in cluster.in_flight {
    if message.call == id and message.body is :reply(:has_record(found)) {
      reader.stays_quick(:has_record(found))
    }
  } by {
    if message.call == id and message.body is :reply(:has_record(records)) {
      settled_replies_agree(cluster.servers, cluster.history, message, reader, records)
    }
  }
}

// Given the same replies, a quick read answers just as a full one starts to store, and with the
// records that it stores and will answer with.
pub proof fn a_quick_answer_is_the_full_one(
  call: CallId,
  reel: Str,
  server_count: Size,
  replies: [(ServerId, Records)],
) {
  claim if quick_read_matches_full(call, reel, server_count, replies) returns matches { matches }
}

// Gives the replies to both kinds of read, and compares the two once the first round has ended.
// It's ordinary code because a claim can't make a call that edits, but the program never runs it.
fn quick_read_matches_full(
  call: CallId,
  reel: Str,
  server_count: Size,
  replies: [(ServerId, Records)],
) -> Bool {
  claim result

  var quick = Operation.new(call, reel, plain, :read, blank, server_count, quick_reads: true)
  var full = Operation.new(call, reel, plain, :read, blank, server_count)
  for (peer, records) in replies {
    invariant quick.round == :ask_record and quick.rests_on is none
    invariant full.round == :ask_record and full.rests_on is none and not full.is_quick
    invariant quick.heard == full.heard
    invariant every reason: Reason { quick.records.get(reason) == full.records.get(reason) }

    _ = full.hear(peer, :has_record(records))
    match quick.hear(peer, :has_record(records)) {
      :waiting => {}
      :succeeded(answer) => return full.round == :store and answer.agrees_with(full.records)
      :next_round => return full.round == quick.round and quick.records.agrees_with(full.records)
      :refused(_) => return false
    }
  }

  true
}

// Only a read may skip its store round, and only if the cluster has quick reads.
pub proof fn other_calls_keep_their_rounds(cluster: Cluster, id: CallId) {
  require cluster.is_waiting(id), cluster.servers[id.server].running[id].is_quick
  claim cluster.quick_reads and cluster.history[id].task == :read
}

// ## Releases and refusals (rules 1, 8 and 9)

pub spec fn Cluster.has_saved(
  self,
  server: ServerId,
  reel: Reel,
  reason: Reason,
  record: Record,
) -> Bool {
  server < @servers.size and @servers[server].disk.entry(reel).records.get(reason) == record
}

// A request to store the record has reached the server, from its write or from another call.
pub spec fn Cluster.has_received(
  self,
  server: ServerId,
  reel: Reel,
  reason: Reason,
  record: Record,
) -> Bool {
  any arrival in @arrivals { arrival.brings(server, reel, reason, record) }
}

// A server that a hold has reached never has an earlier release saved, whichever of the two reached
// it first, and whether or not anyone has seen them.
pub proof fn a_release_never_overturns_a_later_hold(
  cluster: Cluster,
  reel: Reel,
  reason: Reason,
  server: ServerId,
  hold: Record,
  kept: Record,
) {
  require cluster.has_received(server, reel, reason, hold), hold.status == :on_hold
  require cluster.has_saved(server, reel, reason, kept)
  claim kept.status == :on_hold
    or (kept.status == :released and cluster.began_before(hold.write, kept.write))

  // Only a release for the hold's own reason can lift it.
  claim kept.status == :on_hold or cluster.releases(kept.write, reel, reason)

  if kept.status == :released {
    an_earlier_release_is_older(cluster, reel, reason, kept, hold)
  }
}

// The call's server had this record saved for its reel and reason when the call began.
pub spec fn Cluster.rests_on(self, id: CallId, record: Record) -> Bool {
  @history.get(id) is some(call) and call.evidence.saved == record
}

// A release's version is one above the record that it rests on, whatever numbers are reserved.
pub proof fn a_release_takes_the_next_version(
  cluster: Cluster,
  reel: Reel,
  reason: Reason,
  server: ServerId,
  release: Record,
  saved: Record,
) {
  require cluster.has_received(server, reel, reason, release), release.status == :released
  require cluster.rests_on(release.write, saved)
  claim release.version == saved.version + 1
}

// Only a release is ever refused, and only with a newer record for its own reason than the one it
// rests on. That record is its answer, so every guarantee about answers covers it.
pub proof fn a_refusal_shows_a_newer_record(
  cluster: Cluster,
  id: CallId,
  saved: Record,
  found: Records,
) {
  spec call = cluster.history[id]

  require cluster.ended_as(id, :refused(found)), cluster.rests_on(id, saved)

  claim call.task == :release and saved.is_older_than(found.get(call.reason))
  claim cluster.answered(id, call.reel, call.reason, found.get(call.reason))
}

// No record of a refused release ever reaches a server, is saved or is anyone's answer.
pub proof fn a_refused_release_never_takes_effect(
  cluster: Cluster,
  reel: Reel,
  reason: Reason,
  record: Record,
  found: Records,
) {
  require record != blank, cluster.ended_as(record.write, :refused(found))
  claim every server: ServerId {
    not cluster.has_received(server, reel, reason, record)
      and not cluster.has_saved(server, reel, reason, record)
  }

  claim every id: CallId { not cluster.answered(id, reel, reason, record) }
}

// ## Concurrent writes (rule 4)

// Concurrent writes settle in the same order on every server. If each of two servers has received
// the record that the other has saved, in whatever order, and among whatever others, they agree.
pub proof fn servers_settle_alike(
  cluster: Cluster,
  reel: Reel,
  reason: Reason,
  one: ServerId,
  kept: Record,
  other: ServerId,
  other_kept: Record,
) {
  require cluster.has_saved(one, reel, reason, kept),
    cluster.has_saved(other, reel, reason, other_kept)
  claim if cluster.has_received(one, reel, reason, other_kept)
      and cluster.has_received(other, reel, reason, kept) {
    kept == other_kept
  }

  // So do two that have received the same records, or none.
  claim if (every record: Record {
    record == blank
      or cluster.has_received(one, reel, reason, record)
        == cluster.has_received(other, reel, reason, record)
  }) {
    kept == other_kept
  }

  // A write has the same status and version wherever it's saved.
  claim if kept != blank and other_kept != blank and kept.write == other_kept.write {
    kept == other_kept
  }
}

// If one server has gone from a first record to a second, no server ever goes the other way.
pub proof fn servers_never_cross(
  reel: Reel,
  reason: Reason,
  first: Record,
  second: Record,
  one: ServerId,
  one_then: Cluster,
  one_now: Cluster,
  other: ServerId,
  other_then: Cluster,
  other_now: Cluster,
) {
  require one_then.leads_to(one_now), other_then.leads_to(other_now), first != second
  require one_then.has_saved(one, reel, reason, first), one_now.has_saved(one, reel, reason, second)
  require other_then.has_saved(other, reel, reason, second)
  claim not other_now.has_saved(other, reel, reason, first)
}
