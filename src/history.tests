import ./record { Status }
import ./records { joined }

// Returns what a call shows if its answer has these statuses for the plain record, Q1 and Q2.
fn shown(task: Task, reason: Str, statuses: [Status; 3]) -> Text {
  var records = Records.new()
  for i, status in statuses {
    record = Record { version: 1, status, write: CallId { server: 0, number: i } }
    if status != :ungraded { records.keep(["", "Q1", "Q2"][i], record) }
  }

  end = End { at: 1, outcome: :succeeded(records) }
  joined(Call { reel: "R1", reason, task, began: 0, end }.shown())
}

test "a read shows every hold and nothing else, or else every record" {
  expect shown(:read, plain, [:released, :on_hold, :on_hold])
    == "on hold for Q1 (v1 by s1#1); on hold for Q2 (v1 by s1#2)"
  expect shown(:read, plain, [:on_hold, :released, :ungraded]) == "on hold (v1 by s1#0)"
  expect shown(:read, plain, [:ungraded, :ungraded, :released])
    == "ungraded; released for Q2 (v1 by s1#2)"
}

test "a write shows its own reason's record, and then each other hold" {
  expect shown(:release, "Q2", [:on_hold, :released, :released])
    == "released for Q2 (v1 by s1#2); on hold (v1 by s1#0)"
  expect shown(:hold, "Q1", [:ungraded, :on_hold, :ungraded]) == "on hold for Q1 (v1 by s1#1)"
}
