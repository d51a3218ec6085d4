// Records and helpers that the tests of several modules share.
import ./record { CallId, Record }
import ./records { ReasonRecord, Records, plain }

pub const release = Record { version: 1, status: :released, write: CallId { server: 1, number: 1 } }
pub const hold = Record { version: 2, status: :on_hold, write: CallId { server: 2, number: 1 } }

// Returns a reel's records if this is its plain one, and it has no other.
pub fn only(record: Record) -> Records { Records.of(plain, record) }

// Returns a plain record as the program prints it.
pub fn printed(record: Record) -> Text { "{ReasonRecord { reason: plain, record }}" }
