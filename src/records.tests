import ./record { CallId }
import ./samples { hold, printed, release }

fn records_of(pairs: [(Text, Record)]) -> Records {
  var records = Records.new()
  for (reason, record) in pairs { records.keep(reason, record) }
  records
}

test "a merge keeps the newer record for each reason" {
  var records = records_of([("moisture", hold), ("caliper", release)])
  other = records_of([("moisture", release), ("caliper", hold), ("tear", release)])
  expect records.reason_behind(other) == "caliper"
  records.merge(other)
  expect records == records_of([("tear", release), ("caliper", hold), ("moisture", hold)])
  expect records.reason_behind(other) is none
}

test "records are listed with the plain one first, and then in order of character code" {
  reasons: List<Text> = ["é", "tear", "\u{10000}", "Q2", "\u{ff21}", "Q10", "Tear", "!"]
  listed = records_of(reasons.map(reason => (reason, hold))).list()
  expect listed.map(item => item.reason)
    == ["", "!", "Q10", "Q2", "Tear", "tear", "é", "\u{ff21}", "\u{10000}"]
}

expect Records.of("moisture", blank) == Records.new()
expect printed(blank) == "ungraded"

expect printed(Record { version: 3, status: :on_hold, write: CallId { server: 1, number: 7 } })
  == "on hold (v3 by s2#7)"

expect joined(Records.of(plain, hold).list()) == "on hold (v2 by s3#1)"
expect joined(Records.of("tear", release).list()) == "ungraded; released for tear (v1 by s2#1)"
