import ./samples { Moves, example_reservoir, horizon_of, left_gate, minute, schedule_with }

// The one gate passes 4 m3/s for each 100 mm, and the pool falls 9 mm an hour for each m3/s that it
// loses. Draining begins below 99.8 m.
fn drained_mm(horizon: Horizon, moves: Moves) -> F64 {
  reservoir = Reservoir { ..example_reservoir(), gates: [left_gate()] }
  orders = [schedule_with(moves)]
  drain = Drain.of(reservoir, horizon, orders, minute(15), pool.outlook(reservoir, horizon, orders))
  if drain.is_any() { max((drain.fall_m * 1000.0).round(), 1.0) } else { 0.0 }
}

test "a pool that falls exactly to where draining begins isn't drained, however it's rounded" {
  (count, lower_mm) = (each(1..=20), each(0, 1))
  horizon = horizon_of(F64(99_800 + 90 * count - lower_mm) / 1000.0, List.filled(count, 12.0))
  expect drained_mm(horizon, [(-120, 500)]) == F64(lower_mm)
}

test "a low pool is only drained while it falls with a gate open" {
  expect drained_mm(horizon_of(99.0, [0.0, 0.0]), []) == 0.0
  expect drained_mm(horizon_of(99.0, [22.0, 23.0], issued: -7), [(-120, 500)]) == 0.0
  expect drained_mm(horizon_of(99.0, [22.0, 12.0, 40.0]), [(-120, 500)]) == 90.0
}

test "what can no longer change doesn't count, and nor does the hold after it" {
  horizon = horizon_of(99.0, List.filled(2, 2.0), issued: -7)
  expect drained_mm(horizon, [(-120, 500), (15, 0)]) == 0.0
  expect drained_mm(horizon, [(each(-10, 0), 500), (60, 0)]) == 0.0
  expect drained_mm(horizon, [(0, 500), (75, 0)]) == 45.0
}

test "the hold after an order that can still change counts" {
  horizon = horizon_of(99.0, List.filled(2, 2.0))
  expect drained_mm(horizon, [(15, 500), (75, 0)]) == 180.0
  expect drained_mm(horizon, [(0, 100), (15, 500), (75, 0)]) == 180.0
}
