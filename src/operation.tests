import ./records { plain }

const call = CallId { server: 0, number: 1 }
const release = Record { version: 1, status: :released, write: CallId { server: 1, number: 1 } }
const hold = Record { version: 2, status: :on_hold, write: CallId { server: 2, number: 1 } }

test "a hold reserves and then stores a version above all that it heard" {
  var write = Operation.new(call, "R1", plain, :hold, blank, 3)
  expect write.request() == :ask_version
  expect write.hear(2, :has_version(7)) == :waiting
  expect write.hear(0, :has_version(4)) == :next_round
  expect write.request() == :reserve(8)

  // The third server's reply is too late to change the version, or to count as a reservation.
  expect write.hear(1, :has_version(20)) == :waiting
  expect write.hear(0, :reserved(8)) == :waiting
  expect write.hear(1, :reserved(8)) == :next_round

  record = Record { version: 8, status: :on_hold, write: call }
  expect write.request() == :store(record)
  expect write.hear(2, :reserved(8)) == :waiting
  expect write.hear(1, :stored(record)) == :waiting
  expect write.hear(2, :stored(record)) == :succeeded(record)
}

test "a read writes the newest record back before it answers" {
  (first, second) = each((release, hold), (hold, release))
  var reader = Operation.new(call, "R1", plain, :read, blank, 3)
  expect reader.request() == :ask_record
  expect reader.hear(0, :has_record(first)) == :waiting
  expect reader.hear(1, :has_record(second)) == :next_round
  expect reader.request() == :store(hold)
  expect reader.hear(2, :stored(release)) == :waiting
  expect reader.hear(0, :stored(hold)) == :waiting
  expect reader.hear(1, :stored(hold)) == :succeeded(hold)
}

test "a release takes the version after the record that it rests on, if it finds none newer" {
  var write = Operation.new(call, "R1", plain, :release, hold, 3)
  expect write.request() == :ask_record
  expect write.hear(1, :has_record(each(blank, release, hold))) == :waiting
  expect write.hear(2, :has_record(each(blank, release, hold))) == :next_round
  expect write.request() == :reserve(3)

  // A newer record from the third server is too late to matter.
  expect write.hear(0, :has_record(Record { ..hold, version: 9 })) == :waiting
  expect write.hear(0, :reserved(3)) == :waiting
  expect write.hear(1, :reserved(3)) == :next_round

  record = Record { version: 3, status: :released, write: call }
  expect write.request() == :store(record)
  expect write.hear(1, :stored(record)) == :waiting
  expect write.hear(2, :stored(record)) == :succeeded(record)
}

test "a release that finds a newer record, even of the same version, writes it back and refuses" {
  newer = each(hold, Record { ..hold, version: 1 }, Record { ..release, write: hold.write })
  (first, second) = each((release, newer), (newer, release))
  var write = Operation.new(call, "R1", plain, :release, release, 3)
  expect write.hear(0, :has_record(first)) == :waiting
  expect write.hear(1, :has_record(second)) == :next_round
  expect write.request() == :store(newer)
  expect write.hear(0, :stored(newer)) == :waiting
  expect write.hear(2, :stored(newer)) == :refused(newer)
}

test "a round needs more than half of the servers, however often the others repeat themselves" {
  (server_count, majority) = each((1, 1), (2, 2), (3, 2), (4, 3), (5, 3), (6, 4))
  var reader = Operation.new(call, "R1", plain, :read, blank, server_count)
  for peer in 0..majority - 1 {
    for _ in 0..10 { expect reader.hear(peer, :has_record(blank)) == :waiting }
  }

  expect reader.hear(majority - 1, :has_record(blank)) == :next_round
}
