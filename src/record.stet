// A reel's quality record, and the one order that every server puts records in.

pub type Reel = Text

// Servers are numbered from 0, and shown to people from s1.
pub type ServerId = Size

pub fn server_name(server: ServerId) -> Text { "s{server + 1}" }

// Names one read or write. A server never gives out the same number twice, even after a crash.
pub data CallId { server: ServerId, number: Size }

CallId is Shown {
  fn text(self) -> Text { "{server_name(@server)}#{@number}" }
}

// Between two records of the same version, the higher rank wins, so a tie keeps a reel on hold.
pub table Status | rank: Int | label: Str {
  ungraded       | 0         | "ungraded"
  released       | 1         | "released"
  on_hold        | 2         | "on hold"
}

pub data Record { version: Size, status: Status, write: CallId }

// The record of a reel that nobody has written. Real versions start at 1.
pub const blank = Record { version: 0, status: :ungraded, write: CallId { server: 0, number: 0 } }

pub fn Record.is_older_than(self, other: Record) -> Bool {
  if @version != other.version { return @version < other.version }
  if @status != other.status { return @status.rank < other.status.rank }
  if @write.server != other.write.server { return @write.server < other.write.server }
  @write.number < other.write.number
}

pub fn newer_of(a: Record, b: Record) -> Record {
  claim result == a or result == b
  claim not result.is_older_than(a) and not result.is_older_than(b)

  if a.is_older_than(b) { b } else { a }
}

// A server keeps the newer of two records, so it ends up with the same one whatever order they
// arrive in, and however often.
pub proof fn arrival_order_is_ignored(a: Record, b: Record, c: Record) {
  claim newer_of(a, b) == newer_of(b, a)
  claim newer_of(newer_of(a, b), c) == newer_of(a, newer_of(b, c))
  claim newer_of(a, a) == a
}

// The guarantees are stated with `is_older_than`, so it needs claims of its own.
pub proof fn any_two_records_are_in_order(a: Record, b: Record) {
  claim if a.version < b.version { a.is_older_than(b) }
  claim if a != b { a.is_older_than(b) != b.is_older_than(a) } else { not a.is_older_than(b) }
  claim not a.is_older_than(blank)
}

pub proof fn a_hold_wins_a_tie(hold: Record, release: Record) {
  require hold.status == :on_hold, release.status == :released, hold.version == release.version
  claim newer_of(hold, release) == hold
}
