// A server's saved copies of the records, and how it answers requests about them.
import ./message { Reply, Request }
import ./record { Record, Reel, blank, newer_of }

// `highest` is the highest version number that's been reserved or stored here.
pub data Entry { record: Record, highest: Size } where record.version <= highest

pub type Disk { entries: Map<Reel, Entry> }

pub fn Disk.new() -> Disk { Disk { entries: Map() } }

pub fn Disk.entry(self, reel: Str) -> Entry {
  @entries.get(reel) else Entry { record: blank, highest: 0 }
}

pub spec fn Entry.has_reached(self, other: Entry) -> Bool {
  not @record.is_older_than(other.record) and @highest >= other.highest
}

// Saves what the request asks for, and only then gives the reply.
pub fn Disk.serve(edit self, reel: Str, request: Request) -> Reply {
  // No request, however late or often it comes, takes a reel back or touches another reel.
  claim @entry(reel).has_reached((old self).entry(reel))
  claim every other: Reel { other == reel or @entry(other) == (old self).entry(other) }

  claim @entry(reel).record == match request {
    :store(record) => newer_of((old self).entry(reel).record, record)
    else => (old self).entry(reel).record
  }

  claim match request {
    :ask_version => result == :has_version(@entry(reel).highest)
    :reserve(version) => result == :reserved(version) and @entry(reel).highest >= version
    :ask_record => result == :has_record(@entry(reel).record)
    :store(record) => result == :stored(record)
  }

  entry = @entry(reel)
  match request {
    :ask_version => :has_version(entry.highest)
    :reserve(version) => {
      @entries[reel] = Entry { ..entry, highest: max(entry.highest, version) }
      :reserved(version)
    }
    :ask_record => :has_record(entry.record)
    :store(record) => {
      @entries[reel] = Entry {
        record: newer_of(entry.record, record),
        highest: max(entry.highest, record.version),
      }

      :stored(record)
    }
  }
}
