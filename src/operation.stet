// One read or write, as the server that runs it sees it. Each round needs replies from a majority.
//
//     hold:             ask_version, reserve, store
//     release:          ask_record, reserve, store
//     refused release:  ask_record, refuse
//     read:             ask_record, store
//     quick read:       ask_record
//
// Reserving means that no record is stored anywhere until a majority knows its version number. So
// even a write that crashes halfway can't outrank a hold that begins later.
//
// A release rests on the record that its server had saved when it began, and takes the next version
// number. That record's number was already reserved, so a hold that begins later at least ties with
// the release, and a hold wins a tie.
//
// A read or a release asks for all of the reel's records, and stores them all together. So wherever
// a release goes, the holds that it found go with it, and nobody can read it without them.
//
// A quick read needn't store what a majority already has. That takes replies with the very same
// records. If they only had the same status, the newest might be on one server, and be missed
// later.
import ./message { Reply, Request }
import ./record { CallId, Record, Reel, ServerId, Status, newer_of }
import ./records { Reason, Records }

pub table Task | writes: Status? {
  read         | none
  release      | :released
  hold         | :on_hold
}

// In the `refuse` round, a release writes back what it found, and no record of its own.
pub type Round = ask_version | reserve | ask_record | store | refuse
pub type Progress = waiting | next_round | succeeded(Records) | refused(Records)

pub type Operation {
  pub readonly call: CallId,
  pub readonly reel: Reel,
  pub readonly reason: Reason,     // A read's is plain, though it covers them all.
  pub readonly rests_on: Record?,  // Only a release has one.
  pub readonly round: Round,
  pub readonly records: Records,   // What it will store, going by the replies so far.
  pub readonly heard: List<Bool>,  // For each server, whether it has replied in this round.
  pub readonly is_quick: Bool,     // It's a quick read, and no two of its replies have differed.
}
  claim if @is_quick { @round == :ask_record and @rests_on is none }

// `saved` is this reason's record on the call's own server.
pub fn Operation.new(
  call: CallId,
  reel: Str,
  reason: Str,
  task: Task,
  saved: Record,
  server_count: Size,
  quick_reads: Bool = false,
) -> Operation {
  heard = List.filled(server_count, false)
  reading = Operation {
    call,
    reel,
    reason,
    rests_on: none,
    round: :ask_record,
    records: Records.new(),
    heard,
    is_quick: quick_reads and task == :read,
  }

  match task {
    :read => reading
    :release => Operation { ..reading, rests_on: saved }
    :hold => {
      record = Record { version: 1, status: :on_hold, write: call }
      Operation { ..reading, round: :ask_version, records: Records.of(reason, record) }
    }
  }
}

// Returns the record that it has so far for its own reason.
pub fn Operation.record(self) -> Record { @records.get(@reason) }

pub fn Operation.request(self) -> Request {
  match @round {
    :ask_version => :ask_version
    :reserve => :reserve(@record().version)
    :ask_record => :ask_record
    :store | :refuse => :store(@records)
  }
}

// Takes the reply into account, or returns false if it isn't for this round.
fn Operation.take_in(edit self, reply: Reply) -> Bool {
  match (@round, reply) {
    (:ask_version, :has_version(version)) => {
      @records.keep(@reason, Record { ..@record(), version: version + 1 })
    }
    (:reserve, :reserved(version)) if version == @record().version => {}
    (:ask_record, :has_record(records)) => {
      if @is_quick and @heard.has(true) { @is_quick = records.agrees_with(@records) }
      @records.merge(records)
    }
    (:store | :refuse, :stored(records)) if records == @records => {}
    else => return false
  }

  true
}

pub fn Operation.hear(edit self, peer: ServerId, reply: Reply) -> Progress {
  require peer < @heard.size

  // A repeated reply changes nothing.
  claim if (old @heard)[peer] { result == :waiting and identical(self, old self) }

  // A round ends only once more than half of the servers have replied in it.
  claim if result != :waiting {
    2 * (old @heard).with_item_at(peer, true).count(has_replied => has_replied) > @heard.size
  }

  // An awaited reply is always counted, and a bare majority is enough.
  claim if (old self).awaits(peer, reply) {
    counted = (old @heard).with_item_at(peer, true)
    if is_majority(counted) { result != :waiting } else { @heard == counted }
  }

  claim if result == :waiting {
    @heard == old @heard or @heard == (old @heard).with_item_at(peer, true)
  }

  claim if result == :next_round { not @heard.has(true) }
  claim (result == :next_round) == (@round != old @round)

  // Only the store round ends in success, except for a quick read whose replies all agree.
  claim if result is :succeeded(records) {
    (old @round == :store and reply == :stored(records)) or (old self).stays_quick(reply)
  }

  // A quick read answers as soon as a majority has agreed.
  claim if (old self).awaits(peer, reply) and (old self).stays_quick(reply) {
    (result is :succeeded(_)) == is_majority((old @heard).with_item_at(peer, true))
  }

  claim match result {
    :waiting | :next_round => (old self).continues_as(self, peer, reply)
    :succeeded(records) => (old self).succeeds_with(records, peer, reply)
    :refused(records) => (old self).ends_in(:refuse, records, peer, reply)
  }

  if @heard[peer] or not @take_in(reply) { return :waiting }
  @heard[peer] = true
  if 2 * @heard.count(has_replied => has_replied) <= @heard.size { return :waiting }

  match @round {
    :ask_version => @round = :reserve
    :reserve => @round = :store
    :ask_record => match @rests_on {
      none if @is_quick => return :succeeded(@records)
      none => @round = :store
      some(saved) if saved.is_older_than(@record()) => @round = :refuse
      some(saved) => {
        release = Record { version: saved.version + 1, status: :released, write: @call }
        @records.keep(@reason, release)
        @round = :reserve
      }
    }
    :store => return :succeeded(@records)
    :refuse => return :refused(@records)
  }

  @heard = List.filled(@heard.size, false)
  :next_round
}

pub spec fn is_majority(heard: [Bool]) -> Bool {
  2 * heard.count(has_replied => has_replied) > heard.size
}

// The reply answers this round's request, and is the first from that server to do so.
pub spec fn Operation.awaits(self, peer: ServerId, reply: Reply) -> Bool {
  peer < @heard.size and not @heard[peer] and match @request() {
    :ask_version => reply is :has_version(_)
    :reserve(version) => reply == :reserved(version)
    :ask_record => reply is :has_record(_)
    :store(records) => reply == :stored(records)
  }
}

// The reply is for this round, and `records` take it into account.
pub spec fn Operation.accepts(self, reply: Reply, records: Records) -> Bool {
  own = records.get(@reason)
  match (@round, reply) {
    (:ask_version, :has_version(version)) => {
      own.version == max(@record().version, version + 1)
        and own.status == @record().status
        and own.write == @record().write
        and every other: Reason {
          other == @reason or records.get(other) == @records.get(other)
        }
    }
    (:reserve, :reserved(version)) => version == own.version and identical(records, @records)
    (:ask_record, :has_record(other)) => records.is_merge_of(@records, other)
    (:store | :refuse, :stored(other)) => other == @records and identical(records, @records)
    else => false
  }
}

// It's a quick read, and this reply has the same records as all of those before it.
pub spec fn Operation.stays_quick(self, reply: Reply) -> Bool {
  @is_quick
    and reply is :has_record(other)
    and if @heard.has(true) { other.covers(@records) and @records.covers(other) }
}

// The reply is ignored, or it's counted, and then it may complete a majority and end the round.
pub spec fn Operation.continues_as(self, next: Operation, peer: ServerId, reply: Reply) -> Bool {
  if identical(next, self) { return true }
  if peer >= @heard.size
      or next.is_quick != @stays_quick(reply)
      or (next.call, next.reel, next.reason, next.rests_on) != (@call, @reel, @reason, @rests_on) {
    return false
  }

  heard = @heard.with_item_at(peer, true)
  if next.round == @round { return @accepts(reply, next.records) and next.heard == heard }
  is_majority(heard)
    and @moves_on_to(next, reply)
    and next.heard.size == heard.size
    and every has_replied in next.heard { not has_replied }
}

// The round that comes next, and its records, once this reply has completed a majority.
pub spec fn Operation.moves_on_to(self, next: Operation, reply: Reply) -> Bool {
  match (@round, next.round, @rests_on) {
    (:ask_version, :reserve, _) | (:reserve, :store, _) | (:ask_record, :store, none) =>
      @accepts(reply, next.records)
    (:ask_record, :refuse, some(saved)) =>
      @accepts(reply, next.records) and saved.is_older_than(next.record())
    (:ask_record, :reserve, some(saved)) => reply is :has_record(last)
      and not saved.is_older_than(newer_of(@record(), last.get(@reason)))
      and next.record().version == saved.version + 1
      and next.record().status == :released
      and next.record().write == @call
      and every other: Reason {
        other == @reason
          or next.records.get(other) == newer_of(@records.get(other), last.get(other))
      }
    else => false
  }
}

// It's in this round, and the reply completes the round's majority.
pub spec fn Operation.ends_in(
  self,
  round: Round,
  records: Records,
  peer: ServerId,
  reply: Reply,
) -> Bool {
  @round == round
    and @accepts(reply, records)
    and peer < @heard.size
    and is_majority(@heard.with_item_at(peer, true))
}

pub spec fn Operation.succeeds_with(self, records: Records, peer: ServerId, reply: Reply) -> Bool {
  @ends_in(if @stays_quick(reply) { :ask_record } else { :store }, records, peer, reply)
}
