// A server's saved copies of the records, and how it answers requests about them.
import ./message { Reply, Request }
import ./record { Record, Reel, blank, newer_of }
import ./records { Reason }

// `highest` is the highest version number that's been reserved or stored here.
pub data Entry { record: Record, highest: Size } where record.version <= highest

pub type Disk { entries: Map<(Reel, Reason), Entry> }

pub fn Disk.new() -> Disk { Disk { entries: Map() } }

pub fn Disk.entry(self, reel: Str, reason: Str) -> Entry {
  @entries.get((reel, reason)) else Entry { record: blank, highest: 0 }
}

pub spec fn Entry.has_reached(self, other: Entry) -> Bool {
  not @record.is_older_than(other.record) and @highest >= other.highest
}

pub spec fn Disk.serves(
  self,
  reel: Reel,
  reason: Reason,
  request: Request,
  reply: Reply,
  next: Disk,
) -> Bool {
  before = @entry(reel, reason)
  after = next.entry(reel, reason)
  record = if request is :store(given) { newer_of(before.record, given) } else { before.record }

  // No request, however late or often it comes, takes a reel back or touches another reel.
  after.has_reached(before)
    and (every other: Reel {
      every other_reason: Reason {
        (other == reel and other_reason == reason)
          or next.entry(other, other_reason) == @entry(other, other_reason)
      }
    })
    and after.record == record
    and match request {
      :ask_version => reply == :has_version(after.highest)
      :reserve(version) => reply == :reserved(version) and after.highest >= version
      :ask_record => reply == :has_record(after.record)
      :store(given) => reply == :stored(given)
    }
}

// Saves what the request asks for, and only then gives the reply.
pub fn Disk.serve(edit self, reel: Str, reason: Str, request: Request) -> Reply {
  claim (old self).serves(reel, reason, request, result, self)

  entry = @entry(reel, reason)
  match request {
    :ask_version => :has_version(entry.highest)
    :reserve(version) => {
      @entries[(reel, reason)] = Entry { ..entry, highest: max(entry.highest, version) }
      :reserved(version)
    }
    :ask_record => :has_record(entry.record)
    :store(record) => {
      @entries[(reel, reason)] = Entry {
        record: newer_of(entry.record, record),
        highest: max(entry.highest, record.version),
      }

      :stored(record)
    }
  }
}
