import ./samples { left_gate, minute, schedule_with }

fn right_gate() -> Gate { Gate { ..left_gate(), name: "right" } }

fn sample() -> Text {
  encode([schedule_with([(0, 300), (60, 100)]), schedule_with([], right_gate())], minute(0))
}

test "orders read back, even if the gates are now listed in another order" {
  expect decode(sample(), [right_gate(), left_gate()]).map(schedule => schedule.orders)
    == [schedule_with([]).orders, schedule_with([(0, 300), (60, 100)]).orders]
}

test "a file for other gates is refused" {
  expect decode(sample(), [left_gate()]) fails Mismatch.other_gates
  expect decode(sample(), [
    left_gate(),
    Gate { ..left_gate(), name: "new" },
  ]) fails Mismatch.other_gates
}

test "orders that a gate's new limits rule out are refused" {
  changed = each(
    Gate { ..left_gate(), travel_mm: 200 },
    Gate { ..left_gate(), band_mm: 150 },
    Gate { ..left_gate(), hold_minutes: 61 },
  )
  expect decode(sample(), [changed, right_gate()]) fails Mismatch.breaks_rules("left")
}

test "the file has the names and the form that the desk reads" {
  expect encode([schedule_with([(0, 300)]).since(minute(0))], minute(-10)).words().list().join("")
    == `{"revised_at":"2027-03-01T08:50:00.000Z","gates":[{"name":"left","orders":`
      + `[{"at":"2027-03-01T09:00:00.000Z","action":"open","opening_mm":300}]}]}`
}
