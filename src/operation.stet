// One read or write, as the server that runs it sees it. Each round needs replies from a majority.
//
//     hold:             ask_version, reserve, store
//     release:          ask_record, reserve, store
//     refused release:  ask_record, refuse
//     read:             ask_record, store
//
// Reserving means that no record is stored anywhere until a majority knows its version number. So
// even a write that crashes halfway can't outrank a hold that begins later.
//
// A release rests on the record that its server had saved when it began, and takes the next version
// number. That record's number was already reserved, so a hold that begins later at least ties with
// the release, and a hold wins a tie.
import ./message { Reply, Request }
import ./record { CallId, Record, Reel, ServerId, Status, blank, newer_of }
import ./records { Reason }

pub table Task | writes: Status? {
  read         | none
  release      | :released
  hold         | :on_hold
}

// In the `refuse` round, a release writes back the newer record that it found.
pub type Round = ask_version | reserve | ask_record | store | refuse
pub type Progress = waiting | next_round | succeeded(Record) | refused(Record)

pub type Operation {
  pub readonly call: CallId,
  pub readonly reel: Reel,
  pub readonly reason: Reason,
  pub readonly rests_on: Record?,  // Only a release has one.
  pub readonly round: Round,
  pub readonly record: Record,     // What it will store, going by the replies so far.
  pub readonly heard: List<Bool>,  // For each server, whether it has replied in this round.
}

// `saved` is this reason's record on the call's own server.
pub fn Operation.new(
  call: CallId,
  reel: Str,
  reason: Str,
  task: Task,
  saved: Record,
  server_count: Size,
) -> Operation {
  heard = List.filled(server_count, false)
  reading = Operation {
    call,
    reel,
    reason,
    rests_on: none,
    round: :ask_record,
    record: blank,
    heard,
  }

  match task {
    :read => reading
    :release => Operation { ..reading, rests_on: saved, record: saved }
    :hold => {
      record = Record { version: 1, status: :on_hold, write: call }
      Operation { ..reading, round: :ask_version, record }
    }
  }
}

pub fn Operation.request(self) -> Request {
  match @round {
    :ask_version => :ask_version
    :reserve => :reserve(@record.version)
    :ask_record => :ask_record
    :store | :refuse => :store(@record)
  }
}

// Returns the record with this reply taken into account, or none if it isn't for this round.
fn Operation.record_after(self, reply: Reply) -> Record? {
  match (@round, reply) {
    (:ask_version, :has_version(version)) => {
      Record { ..@record, version: max(@record.version, version + 1) }
    }
    (:reserve, :reserved(version)) if version == @record.version => @record
    (:ask_record, :has_record(record)) => newer_of(@record, record)
    (:store | :refuse, :stored(record)) if record == @record => @record
    else => none
  }
}

pub fn Operation.hear(edit self, peer: ServerId, reply: Reply) -> Progress {
  require peer < @heard.size

  // A repeated reply changes nothing.
  claim if (old @heard)[peer] { result == :waiting and self == old self }

  // A round ends only once more than half of the servers have replied in it.
  claim if result != :waiting {
    2 * (old @heard).with_item_at(peer, true).count(has_replied => has_replied) > @heard.size
  }

  // An awaited reply is always counted, and a bare majority is enough.
  claim if (old self).awaits(peer, reply) {
    counted = (old @heard).with_item_at(peer, true)
    if is_majority(counted) { result != :waiting } else { @heard == counted }
  }

  claim if result == :waiting {
    @heard == old @heard or @heard == (old @heard).with_item_at(peer, true)
  }

  claim if result == :next_round { not @heard.has(true) }
  claim (result == :next_round) == (@round != old @round)

  // Only the store round ends in success, for a read as for a write.
  claim if result is :succeeded(record) { old @round == :store and reply == :stored(record) }

  claim match result {
    :waiting | :next_round => (old self).continues_as(self, peer, reply)
    :succeeded(record) => (old self).ends_in(:store, record, peer, reply)
    :refused(record) => (old self).ends_in(:refuse, record, peer, reply)
  }

  if @heard[peer] { return :waiting }
  @record = @record_after(reply) else return :waiting
  @heard[peer] = true
  if 2 * @heard.count(has_replied => has_replied) <= @heard.size { return :waiting }

  match @round {
    :ask_version => @round = :reserve
    :reserve => @round = :store
    :ask_record => match @rests_on {
      none => @round = :store
      some(saved) if saved.is_older_than(@record) => @round = :refuse
      some(saved) => {
        @record = Record { version: saved.version + 1, status: :released, write: @call }
        @round = :reserve
      }
    }
    :store => return :succeeded(@record)
    :refuse => return :refused(@record)
  }

  @heard = List.filled(@heard.size, false)
  :next_round
}

pub spec fn is_majority(heard: [Bool]) -> Bool {
  2 * heard.count(has_replied => has_replied) > heard.size
}

// The reply answers this round's request, and is the first from that server to do so.
pub spec fn Operation.awaits(self, peer: ServerId, reply: Reply) -> Bool {
  peer < @heard.size and not @heard[peer] and match @request() {
    :ask_version => reply is :has_version(_)
    :reserve(version) => reply == :reserved(version)
    :ask_record => reply is :has_record(_)
    :store(record) => reply == :stored(record)
  }
}

// The reply is for this round, and `record` takes it into account.
pub spec fn Operation.accepts(self, reply: Reply, record: Record) -> Bool {
  match (@round, reply) {
    (:ask_version, :has_version(version)) => {
      record.version == max(@record.version, version + 1)
        and record.status == @record.status
        and record.write == @record.write
    }
    (:reserve, :reserved(version)) => version == @record.version and record == @record
    (:ask_record, :has_record(other)) => record == newer_of(@record, other)
    (:store | :refuse, :stored(other)) => other == @record and record == @record
    else => false
  }
}

// The reply is ignored, or it's counted, and then it may complete a majority and end the round.
pub spec fn Operation.continues_as(self, next: Operation, peer: ServerId, reply: Reply) -> Bool {
  if next == self { return true }
  if peer >= @heard.size
      or (next.call, next.reel, next.reason, next.rests_on) != (@call, @reel, @reason, @rests_on) {
    return false
  }

  heard = @heard.with_item_at(peer, true)
  if next.round == @round { return @accepts(reply, next.record) and next.heard == heard }
  is_majority(heard)
    and @moves_on_to(next, reply)
    and next.heard.size == heard.size
    and every has_replied in next.heard { not has_replied }
}

// The round that comes next, and its record, once this reply has completed a majority.
pub spec fn Operation.moves_on_to(self, next: Operation, reply: Reply) -> Bool {
  match (@round, next.round, @rests_on) {
    (:ask_version, :reserve, _) | (:reserve, :store, _) | (:ask_record, :store, none) =>
      @accepts(reply, next.record)
    (:ask_record, :refuse, some(saved)) =>
      @accepts(reply, next.record) and saved.is_older_than(next.record)
    (:ask_record, :reserve, some(saved)) => reply is :has_record(last)
      and not saved.is_older_than(newer_of(@record, last))
      and next.record.version == saved.version + 1
      and next.record.status == :released
      and next.record.write == @call
    else => false
  }
}

// It's in this round, and the reply completes the round's majority.
pub spec fn Operation.ends_in(
  self,
  round: Round,
  record: Record,
  peer: ServerId,
  reply: Reply,
) -> Bool {
  @round == round
    and @accepts(reply, record)
    and peer < @heard.size
    and is_majority(@heard.with_item_at(peer, true))
}
