fn record(version: Size, status: Status, server: ServerId, number: Size) -> Record {
  Record { version, status, write: CallId { server, number } }
}

test "records are ordered by version, then status, then server, then call" {
  oldest_first = [
    blank,
    record(1, :released, 0, 9),
    record(1, :released, 2, 1),
    record(1, :released, 2, 2),
    record(1, :on_hold, 0, 1),
    record(2, :released, 0, 2),
  ]

  i = each(0..oldest_first.size)
  j = each(0..oldest_first.size)
  expect oldest_first[i].is_older_than(oldest_first[j]) == (i < j)
}
