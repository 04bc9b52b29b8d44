import ./samples { left_gate, minute, schedule_with }

test "a gate may go on in the same direction at once, but reverses only after its hold" {
  var schedule = schedule_with([(0, 300), (15, 500)])
  expect not schedule.try_move(minute(75) - 1us, 400)
  expect schedule.try_move(minute(75), 400)
  expect not schedule.try_move(minute(120), 500)
  expect schedule.orders.map(order => order.action) == [:stand, :open, :open, :close]
}

test "a gate never gets two orders for one time, or one before its last" {
  var schedule = schedule_with([(0, 300)])
  expect not schedule.try_move(minute(each(0, -500)), 500)
}

test "a gate whose last move is unknown waits for its hold in either direction" {
  var schedule = Schedule.standing(left_gate(), 500, minute(0)) else panic("that's a notch")
  opening = each(400, 600)
  expect not schedule.try_move(minute(59), opening)
  expect schedule.try_move(minute(60), opening)
}

test "an opening lasts from its order until the next" {
  schedule = schedule_with([(0, 300), (15, 500)])
  expect [-30_000, -1, 0, 14, 15, 9000].map(at => schedule.opening_at(minute(at)))
    == [0, 0, 300, 300, 500, 500]
}

test "forgetting old orders keeps the hold of the last move" {
  var schedule = schedule_with([(0, 300), (15, 500)]).since(minute(20))
  expect schedule.orders == [Order { at: minute(15), action: :open, opening_mm: 500 }]
  expect not schedule.try_move(minute(60), 0)
}

test "orders that break a rule aren't a schedule" {
  first = Order { at: minute(0), action: :open, opening_mm: 500 }
  second = Order { at: minute(60), action: :close, opening_mm: 400 }
  expect Schedule.of(left_gate(), [first, second]) is not none
  expect Schedule.of(left_gate(), []) is none
  broken = each(
    Order { ..second, at: minute(59) },
    Order { ..second, opening_mm: 450 },
    Order { ..second, opening_mm: 600 },
    Order { ..second, action: :stand },
    Order { ..second, action: :open, opening_mm: 1100 },
    Order { at: minute(-15), action: :open, opening_mm: 600 },
  )
  expect Schedule.of(left_gate(), [first, broken]) is none
}

test "a locked gate may move from the first quarter hour at or after its lock ends" {
  (until, free) = each((minute(45) + 1us, 60), (minute(60), 60), (minute(60) + 1us, 75))
  var schedule = schedule_with([], Gate { ..left_gate(), locked_until: until })
  expect schedule.reachable(minute(free) - 1us, 300) == 0
  expect not schedule.try_move(minute(free) - 1us, 300)
  expect schedule.try_move(minute(free), 300)
}
