// A server's saved copies of the records, and how it answers requests about them.
import ./message { Reply, Request }
import ./record { Reel }
import ./records { Reason, Records }

// What's saved of one reel. `reserved` has each reason's highest reserved version number.
pub data Entry { records: Records, reserved: Map<Reason, Size> }

// Returns the highest version number that's been reserved or stored here for this reason.
pub fn Entry.highest(self, reason: Str) -> Size {
  claim @records.get(reason).version <= result

  max(@reserved.get(reason) else 0, @records.get(reason).version)
}

// `unwritten` stands in for each reel with no entry. It's a field as no constant can hold Records.
pub type Disk { entries: Map<Reel, Entry>, unwritten: Entry }

pub fn Disk.new() -> Disk {
  Disk { entries: Map(), unwritten: Entry { records: Records.new(), reserved: Map() } }
}

pub fn Disk.entry(self, reel: Str) -> read Entry { @entries.get(reel) else @unwritten }

pub spec fn Entry.has_reached(self, other: Entry) -> Bool {
  @records.covers(other.records)
    and every reason: Reason { @highest(reason) >= other.highest(reason) }
}

pub spec fn Disk.serves(
  self,
  reel: Reel,
  reason: Reason,
  request: Request,
  reply: Reply,
  next: Disk,
) -> Bool {
  before = @entry(reel)
  after = next.entry(reel)

  // No request, however late or often it comes, takes a reel back or touches another reel.
  after.has_reached(before)
    and (every other: Reel { other == reel or identical(next.entry(other), @entry(other)) })
    and (request is :store(_) or identical(after.records, before.records))
    and match request {
      :ask_version => reply is :has_version(version) and version == after.highest(reason)
      :reserve(version) => reply == :reserved(version) and after.highest(reason) >= version
      :ask_record => identical(reply, :has_record(after.records))
      :store(given) =>
        identical(reply, :stored(given)) and after.records.is_merge_of(before.records, given)
    }
}

// Saves what the request asks for, all or nothing, and only then gives the reply.
pub fn Disk.serve(edit self, reel: Str, reason: Str, request: Request) -> Reply {
  claim (old self).serves(reel, reason, request, result, self)

  match request {
    :ask_version => :has_version(@entry(reel).highest(reason))
    :reserve(version) => {
      edit highest = @entries.get_or_insert(reel, @unwritten).reserved.get_or_insert(reason, 0)
      highest = max(highest, version)
      :reserved(version)
    }
    :ask_record => :has_record(@entry(reel).records)
    :store(records) => {
      @entries.get_or_insert(reel, @unwritten).records.merge(records)
      :stored(records)
    }
  }
}
