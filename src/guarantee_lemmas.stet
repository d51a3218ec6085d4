// What the invariants say about the order of two writes. Only the guarantees use these.
part of cluster

// A write's version is above that of any record which an earlier call answered with. A hold's is
// also above that of any which an earlier call wrote.
proof fn a_later_write_is_newer(
  cluster: Cluster,
  reel: Reel,
  reason: Reason,
  first: CallId,
  earlier: Record,
  later: Record,
) {
  require cluster.answered(first, reel, reason, earlier)
    or (later.status == :on_hold
      and first == earlier.write
      and earlier != blank
      and was_written(cluster.history, reel, reason, earlier))
  require later != blank,
    was_written(cluster.history, reel, reason, later),
    cluster.came_before(first, later.write)
  claim earlier.version < later.version

  a = cluster.history[first]
  b = cluster.history[later.write]
  known: Fact = if a.answer() is some(records) {
    :has_stored(records)
  } else {
    :has_reserved(reason, earlier)
  }

  found: Fact = if b.task == :hold {
    :had_lower_version(reason, later)
  } else {
    :had_nothing_newer_for(reason, b.evidence.saved)
  }

  prove call_is_sound(cluster.history, first, a)
  prove call_is_sound(cluster.history, later.write, b)
  prove majority_shows(b.evidence.before, found)
  majority_lasts(a.evidence.after, b.evidence.before, known)
  majorities_overlap(b.evidence.before, known, found)
}

// A hold's version is above the one that an earlier release rests on, so it at least ties.
proof fn an_earlier_release_is_older(
  cluster: Cluster,
  reel: Reel,
  reason: Reason,
  release: Record,
  hold: Record,
) {
  require was_written(cluster.history, reel, reason, release), release.status == :released
  require was_written(cluster.history, reel, reason, hold), hold.status == :on_hold
  claim cluster.began_before(hold.write, release.write) or release.is_older_than(hold)

  a = cluster.history[release.write]
  b = cluster.history[hold.write]
  if a.began < b.began {
    majority_lasts(a.evidence.before, b.evidence.before, :has_reserved(reason, a.evidence.saved))
    majorities_overlap(
      b.evidence.before,
      :has_reserved(reason, a.evidence.saved),
      :had_lower_version(reason, hold),
    )
  }
}

// A release's majority had all that was seen before it began, and it's never stored without that.
proof fn a_release_carries_what_was_seen(
  cluster: Cluster,
  reel: Reel,
  witness: CallId,
  reason: Reason,
  records: Records,
) {
  spec release = records.get(reason)

  require record_is_sound(cluster.history, reel, reason, records), release.status == :released
  require cluster.came_before(witness, release.write), cluster.history[witness].reel == reel

  claim if cluster.history[witness].answer() is some(seen) { records.covers(seen) }

  a = cluster.history[witness]
  b = cluster.history[release.write]
  stored = a.answer() else return
  sent = b.evidence.storing else return
  prove call_is_sound(cluster.history, release.write, b)
  majority_lasts(a.evidence.after, b.evidence.before, :has_stored(stored))
  majorities_overlap(b.evidence.before, :has_stored(stored), :had_nothing_newer(sent))
}
