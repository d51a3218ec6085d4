// One read or write, as the server that runs it sees it. Each round needs replies from a majority.
//
//     write: ask_version, reserve, store
//     read:  ask_record, store
//
// Reserving means that no record is stored anywhere until a majority knows its version number. So
// even a write that crashes halfway can't outrank one that begins later.
import ./message { Reply, Request }
import ./record { CallId, Record, Reel, ServerId, Status, blank, newer_of }

pub table Task | writes: Status? {
  read         | none
  release      | :released
  hold         | :on_hold
}

pub type Round = ask_version | reserve | ask_record | store
pub type Progress = waiting | next_round | succeeded(Record)

pub type Operation {
  pub readonly reel: Reel,
  pub readonly round: Round,
  pub readonly record: Record,     // What it will store, going by the replies so far.
  pub readonly heard: List<Bool>,  // For each server, whether it has replied in this round.
}

pub fn Operation.new(call: CallId, reel: Str, task: Task, server_count: Size) -> Operation {
  heard = List.filled(server_count, false)
  status = task.writes else return Operation { reel, round: :ask_record, record: blank, heard }
  Operation { reel, round: :ask_version, record: Record { version: 1, status, write: call }, heard }
}

pub fn Operation.request(self) -> Request {
  match @round {
    :ask_version => :ask_version
    :reserve => :reserve(@record.version)
    :ask_record => :ask_record
    :store => :store(@record)
  }
}

// Returns the record with this reply taken into account, or none if it isn't for this round.
fn Operation.record_after(self, reply: Reply) -> Record? {
  match (@round, reply) {
    (:ask_version, :has_version(version)) => {
      Record { ..@record, version: max(@record.version, version + 1) }
    }
    (:reserve, :reserved(version)) if version == @record.version => @record
    (:ask_record, :has_record(record)) => newer_of(@record, record)
    (:store, :stored(record)) if record == @record => @record
    else => none
  }
}

pub fn Operation.hear(edit self, peer: ServerId, reply: Reply) -> Progress {
  require peer < @heard.size

  // A repeated reply changes nothing.
  claim if (old @heard)[peer] { result == :waiting and self == old self }

  // A round ends only once more than half of the servers have replied in it.
  claim if result != :waiting {
    2 * (old @heard).with_item_at(peer, true).count(has_replied => has_replied) > @heard.size
  }

  // An awaited reply is always counted, and a bare majority is enough.
  claim if (old self).awaits(peer, reply) {
    counted = (old @heard).with_item_at(peer, true)
    if is_majority(counted) { result != :waiting } else { @heard == counted }
  }

  claim if result == :waiting {
    @heard == old @heard or @heard == (old @heard).with_item_at(peer, true)
  }

  claim if result == :next_round { not @heard.has(true) }
  claim (result == :next_round) == (@round != old @round)

  // Only the store round ends in success, for a read as for a write.
  claim if result is :succeeded(record) { old @round == :store and reply == :stored(record) }

  claim match result {
    :waiting | :next_round => (old self).continues_as(self, peer, reply)
    :succeeded(record) => (old self).succeeds_with(record, peer, reply)
  }

  if @heard[peer] { return :waiting }
  @record = @record_after(reply) else return :waiting
  @heard[peer] = true
  if 2 * @heard.count(has_replied => has_replied) <= @heard.size { return :waiting }

  @round = match @round {
    :ask_version => :reserve
    :reserve | :ask_record => :store
    :store => return :succeeded(@record)
  }

  @heard = List.filled(@heard.size, false)
  :next_round
}

pub spec fn is_majority(heard: [Bool]) -> Bool {
  2 * heard.count(has_replied => has_replied) > heard.size
}

// The reply answers this round's request, and is the first from that server to do so.
pub spec fn Operation.awaits(self, peer: ServerId, reply: Reply) -> Bool {
  peer < @heard.size and not @heard[peer] and match @request() {
    :ask_version => reply is :has_version(_)
    :reserve(version) => reply == :reserved(version)
    :ask_record => reply is :has_record(_)
    :store(record) => reply == :stored(record)
  }
}

// The reply is for this round, and `record` takes it into account.
pub spec fn Operation.accepts(self, reply: Reply, record: Record) -> Bool {
  match (@round, reply) {
    (:ask_version, :has_version(version)) => {
      record.version == max(@record.version, version + 1)
        and record.status == @record.status
        and record.write == @record.write
    }
    (:reserve, :reserved(version)) => version == @record.version and record == @record
    (:ask_record, :has_record(other)) => record == newer_of(@record, other)
    (:store, :stored(other)) => other == @record and record == @record
    else => false
  }
}

// The reply is ignored, or it's counted, and then it may complete a majority and end the round.
pub spec fn Operation.continues_as(self, next: Operation, peer: ServerId, reply: Reply) -> Bool {
  if next == self { return true }
  if peer >= @heard.size or next.reel != @reel or not @accepts(reply, next.record) { return false }
  heard = @heard.with_item_at(peer, true)
  if next.round == @round { return next.heard == heard }
  is_majority(heard)
    and (@round, next.round) is (:ask_version, :reserve)
      | (:reserve, :store)
      | (:ask_record, :store)
    and next.heard.size == heard.size
    and every has_replied in next.heard { not has_replied }
}

pub spec fn Operation.succeeds_with(self, record: Record, peer: ServerId, reply: Reply) -> Bool {
  @round == :store
    and @accepts(reply, record)
    and peer < @heard.size
    and is_majority(@heard.with_item_at(peer, true))
}
