import ./record { blank }
import ./records { plain }
import ./samples { hold, only, release }

test "a late release is acknowledged, and leaves the hold in place" {
  var disk = Disk.new()
  expect disk.serve("R1", plain, :store(only(hold))) == :stored(only(hold))
  expect disk.serve("R1", plain, :store(only(release))) == :stored(only(release))
  expect disk.serve("R1", plain, :ask_record) == :has_record(only(hold))
  expect disk.serve("R1", plain, :ask_version) == :has_version(2)
  expect disk.serve("R2", plain, :ask_record) == :has_record(only(blank))
}

test "a reservation raises the version number, and doesn't keep a lower one out" {
  var disk = Disk.new()
  expect disk.serve("R1", plain, :reserve(5)) == :reserved(5)
  expect disk.serve("R1", plain, :reserve(3)) == :reserved(3)
  expect disk.serve("R1", plain, :ask_record) == :has_record(only(blank))
  _ = disk.serve("R1", plain, :store(only(hold)))
  expect disk.entry("R1").records == only(hold) and disk.entry("R1").highest(plain) == 5
}

test "each reason has its own reserved numbers" {
  var disk = Disk.new()
  _ = disk.serve("R1", "moisture", :reserve(5))
  expect disk.serve("R1", "moisture", :ask_version) == :has_version(5)
  expect disk.serve("R1", each("", "Moisture"), :ask_version) == :has_version(0)
}

test "a store keeps the newer record for each reason" {
  var disk = Disk.new(), given = Records.of("moisture", release)
  given.keep("caliper", release)
  _ = disk.serve("R1", "moisture", :store(Records.of("moisture", hold)))
  expect disk.serve("R1", "caliper", :store(given)) == :stored(given)

  given.keep("moisture", hold)
  expect disk.serve("R1", plain, :ask_record) == :has_record(given)
}

test "two servers that get the same requests in opposite orders agree" (requests: List<Request>) {
  var first = Disk.new(), second = Disk.new()
  for request in requests { _ = first.serve("R1", plain, request) }
  for request in requests.reversed() { _ = second.serve("R1", plain, request) }
  expect first.entry("R1") == second.entry("R1")
}
