import ./record { blank }
import ./records { plain }
import ./samples { hold, only, release }

const call = CallId { server: 0, number: 1 }

test "a hold reserves and then stores a version above all that it heard" {
  var write = Operation.new(call, "R1", plain, :hold, blank, 3)
  expect write.request() == :ask_version
  expect write.hear(2, :has_version(7)) == :waiting
  expect write.hear(0, :has_version(4)) == :next_round
  expect write.request() == :reserve(8)

  // The third server's reply is too late to change the version, or to count as a reservation.
  expect write.hear(1, :has_version(20)) == :waiting
  expect write.hear(0, :reserved(8)) == :waiting
  expect write.hear(1, :reserved(8)) == :next_round

  record = Record { version: 8, status: :on_hold, write: call }
  expect write.request() == :store(only(record))
  expect write.hear(2, :reserved(8)) == :waiting
  expect write.hear(1, :stored(only(record))) == :waiting
  expect write.hear(2, :stored(only(record))) == :succeeded(only(record))
}

test "a read writes the newest record back before it answers" {
  (first, second) = each((release, hold), (hold, release))
  var reader = Operation.new(call, "R1", plain, :read, blank, 3)
  expect reader.request() == :ask_record
  expect reader.hear(0, :has_record(only(first))) == :waiting
  expect reader.hear(1, :has_record(only(second))) == :next_round
  expect reader.request() == :store(only(hold))
  expect reader.hear(2, :stored(only(release))) == :waiting
  expect reader.hear(0, :stored(only(hold))) == :waiting
  expect reader.hear(1, :stored(only(hold))) == :succeeded(only(hold))
}

test "a release takes the version after the record that it rests on, if it finds none newer" {
  var write = Operation.new(call, "R1", plain, :release, hold, 3)
  expect write.request() == :ask_record
  expect write.hear(1, :has_record(only(each(blank, release, hold)))) == :waiting
  expect write.hear(2, :has_record(only(each(blank, release, hold)))) == :next_round
  expect write.request() == :reserve(3)

  // A newer record from the third server is too late to matter.
  expect write.hear(0, :has_record(only(Record { ..hold, version: 9 }))) == :waiting
  expect write.hear(0, :reserved(3)) == :waiting
  expect write.hear(1, :reserved(3)) == :next_round

  record = Record { version: 3, status: :released, write: call }
  expect write.request() == :store(only(record))
  expect write.hear(1, :stored(only(record))) == :waiting
  expect write.hear(2, :stored(only(record))) == :succeeded(only(record))
}

test "a release that finds a newer record, even of the same version, writes it back and refuses" {
  newer = each(hold, Record { ..hold, version: 1 }, Record { ..release, write: hold.write })
  (first, second) = each((release, newer), (newer, release))
  var write = Operation.new(call, "R1", plain, :release, release, 3)
  expect write.hear(0, :has_record(only(first))) == :waiting
  expect write.hear(1, :has_record(only(second))) == :next_round
  expect write.request() == :store(only(newer))
  expect write.hear(0, :stored(only(newer))) == :waiting
  expect write.hear(2, :stored(only(newer))) == :refused(only(newer))
}

test "a release stores what it found for other reasons, and is refused only for its own" {
  rests_on = each(blank, release)
  var write = Operation.new(call, "R1", "moisture", :release, rests_on, 3)
  var found = Records.of("caliper", hold)
  expect write.hear(0, :has_record(found)) == :waiting
  expect write.hear(1, :has_record(Records.of("moisture", release))) == :next_round
  if rests_on == release {
    expect write.hear(0, :reserved(2)) == :waiting
    expect write.hear(1, :reserved(2)) == :next_round
    found.keep("moisture", Record { version: 2, status: :released, write: call })
  } else {
    found.keep("moisture", release)
  }

  // An acknowledgment of only some of the records doesn't count.
  expect write.request() == :store(found)
  expect write.hear(2, :stored(Records.of("caliper", hold))) == :waiting
  expect write.hear(0, :stored(found)) == :waiting
  expect write.hear(1, :stored(found))
    == if rests_on == release { :succeeded(found) } else { :refused(found) }
}

test "a round needs more than half of the servers, however often the others repeat themselves" {
  (server_count, majority) = each((1, 1), (2, 2), (3, 2), (4, 3), (5, 3), (6, 4))
  var reader = Operation.new(call, "R1", plain, :read, blank, server_count)
  for peer in 0..majority - 1 {
    for _ in 0..10 {
      expect reader.hear(peer, :has_record(only(blank))) == :waiting
    }
  }

  expect reader.hear(majority - 1, :has_record(only(blank))) == :next_round
}

fn with_quick_reads(task: Task, server_count: Size) -> Operation {
  Operation.new(call, "R1", plain, task, blank, server_count, quick_reads: true)
}

test "a quick read answers as soon as a majority has replied with the same records" {
  (server_count, majority) = each((1, 1), (2, 2), (3, 2), (4, 3), (5, 3))
  records = only(each(blank, release, hold))
  var reader = with_quick_reads(:read, server_count)
  for peer in 0..majority - 1 {
    expect reader.hear(peer, :has_record(records)) == :waiting

    // A server's second reply neither counts nor spoils the agreement.
    expect reader.hear(peer, :has_record(records)) == :waiting
    expect reader.hear(peer, :has_record(Records.of("tear", hold))) == :waiting
  }

  expect reader.hear(majority - 1, :has_record(records)) == :succeeded(records)
}

test "a quick read writes back if any one reply differs, even with the same status" {
  var newest = only(hold)
  (reason, record) = each(("", Record { ..hold, version: 4 }), ("tear", hold), ("tear", release))
  newest.keep(reason, record)
  (usual, odd) = each((only(hold), newest), (newest, only(hold)))
  odd_peer = each(0..3)
  var reader = with_quick_reads(:read, 5)
  for peer in 0..3 {
    progress = reader.hear(peer, :has_record(if peer == odd_peer { odd } else { usual }))
    expect progress == if peer < 2 { :waiting } else { :next_round }
  }

  // A majority has now agreed, but too late.
  expect reader.hear(3, :has_record(usual)) == :waiting
  expect reader.request() == :store(newest)
}

test "a release goes on to its next round though its replies agree, refused or not" {
  (found, next) = each((blank, Round.reserve), (hold, Round.refuse))
  var write = with_quick_reads(:release, 3)
  expect write.hear(0, :has_record(only(found))) == :waiting
  expect write.hear(1, :has_record(only(found))) == :next_round
  expect write.round == next
}
