// The records of one reel: the plain one, and one for each reason that's been written.
import ./record { Record, blank, newer_of }

// A reason is a word, so none is empty, and the plain record comes first in their order.
pub type Reason = Text
pub const plain: Str = ""

// Names the reason after something else, as in "on hold for moisture".
pub fn for_reason(reason: Str) -> Text {
  if reason == plain { "" } else { " for {reason}" }
}

pub data ReasonRecord { reason: Reason, record: Record }

// Every record that the program prints is put into words here.
ReasonRecord is Shown {
  fn text(self) -> Text {
    Record { version, status, write } = @record
    if @record == blank { return status.label + for_reason(@reason) }
    "{status.label}{for_reason(@reason)} (v{version} by {write})"
  }
}

// Messages, disks and the history mostly have the same records, so they share one map.
pub type Records { by_reason: Frozen<Map<Reason, Record>> }

pub fn Records.new() -> Records {
  claim every reason: Reason { result.get(reason) == blank }

  Records { by_reason: Frozen.of(Map()) }
}

pub fn Records.of(reason: Str, record: Record) -> Records {
  claim every other: Reason {
    result.get(other) == if other == reason { record } else { blank }
  }

  var records = Records.new()
  records.keep(reason, record)
  records
}

// A reason that nobody has written has the blank record.
pub fn Records.get(self, reason: Str) -> Record { @by_reason.get(reason) else blank }

// Keeps the newer of this record and the one that its reason has.
pub fn Records.keep(edit self, reason: Str, record: Record) {
  claim @get(reason) == newer_of((old self).get(reason), record)
  claim every other: Reason { other == reason or @get(other) == (old self).get(other) }

  if @get(reason).is_older_than(record) {
    @by_reason.edit_value(by_reason => by_reason[reason] = record)
  }
}

pub fn Records.merge(edit self, other: Records) {
  claim @is_merge_of(old self, other)

  // If this has nothing to add, it can share the other's map.
  if other.reason_behind(self) is none {
    self = other
    return
  }

  for reason, record in other.by_reason { @keep(reason, record) }
}

pub spec fn Records.is_merge_of(self, a: Records, b: Records) -> Bool {
  every reason: Reason { @get(reason) == newer_of(a.get(reason), b.get(reason)) }
}

// For every reason, this has the other's record or a newer one.
pub spec fn Records.covers(self, other: Records) -> Bool {
  every reason: Reason { not @get(reason).is_older_than(other.get(reason)) }
}

// `==` ignores the order in which the reasons were first written, and so does `get`.
pub proof fn equal_records_agree(a: Records, b: Records) {
  claim if a == b {
    every reason: Reason { a.get(reason) == b.get(reason) }
  }
}

// Returns a reason whose record is older here than in `other`, if there is one.
pub fn Records.reason_behind(self, other: Records) -> Reason? {
  claim (result is none) == @covers(other)
  claim if result is some(reason) { @get(reason).is_older_than(other.get(reason)) }

  for reason, record in other.by_reason {
    if @get(reason).is_older_than(record) { return reason }
  }

  none
}

pub fn Records.agrees_with(self, other: Records) -> Bool {
  claim result == (@covers(other) and other.covers(self))

  @reason_behind(other) is none and other.reason_behind(self) is none
}

// Returns the plain record, even if it's blank, and then the others in order of character code.
pub fn Records.list(self) -> List<ReasonRecord> {
  claim every item in result { item.record == @get(item.reason) }
  claim every reason: Reason {
    if reason == plain or @get(reason) != blank {
      any item in result { item.reason == reason }
    }
  }

  var listed: List<ReasonRecord> = [ReasonRecord { reason: plain, record: @get(plain) }]
  for reason, record in @by_reason {
    if reason != plain { listed.push(ReasonRecord { reason, record }) }
  }

  listed.sort_by(item => item.reason[..])
  listed
}

pub fn joined(listed: [ReasonRecord], separator: Str = "; ") -> Text {
  var text = ""
  for at, item in listed {
    if at > 0 { text.add(separator) }
    text.add("{item}")
  }

  text
}
