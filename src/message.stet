// What servers say to each other.
import ./record { CallId, Reel, ServerId }
import ./records { Reason, Records }

// Version numbers are those of the message's reason. Records may be for any of its reel's reasons.
pub type Request = ask_version | reserve(Size) | ask_record | store(Records)

// An acknowledgment repeats what it acknowledges, so it can't be taken for another round's.
pub type Reply = has_version(Size) | reserved(Size) | has_record(Records) | stored(Records)

pub type Body = request(Request) | reply(Reply)

// A request goes from the call's server to `peer`, and a reply comes back from `peer`.
pub data Message { call: CallId, reel: Reel, reason: Reason, peer: ServerId, body: Body }

// Messages in flight are numbered in the order that they were sent.
pub type MessageId = Size

pub fn Message.sender(self) -> ServerId {
  if @body is :request(_) { @call.server } else { @peer }
}

pub fn Message.receiver(self) -> ServerId {
  if @body is :request(_) { @peer } else { @call.server }
}
