import ./samples { horizon_of, left_gate, minute, schedule_with }

// A net inflow of 1 m3/s raises this pool by 1 m in an hour.
fn pond() -> Reservoir {
  Reservoir {
    area_m2: 3600.0,
    low_m: 0.0,
    high_m: 20.0,
    other_outflow_m3s: 2.0,
    gates: [left_gate()],
  }
}

test "a forecast is cut at the quarter hours, whenever it was issued" {
  steps = steps_of(pond(), horizon_of(0.0, [3.0], issued: 5))
  expect steps.map(step => step.at) == [5, 15, 30, 45, 60].map(number => minute(number))
  expect steps.map(step => step.net_inflow_m3) == [600.0, 900.0, 900.0, 900.0, 300.0]
}

test "a step in which one hour ends and the next begins has the inflow of both" {
  steps = steps_of(pond(), horizon_of(0.0, [3.0, 4.5], issued: 5))
  expect steps[4] == Step { at: minute(60), seconds: 900.0, net_inflow_m3: 300.0 + 2.5 * 600.0 }
  expect steps.sum(step => step.net_inflow_m3) == 3.5 * 3600.0
}

test "the level follows the inflow, less what's spilled and what leaves by other ways" {
  // The gate passes 20 m3/s for the second hour.
  orders = schedule_with([(60, 500), (120, 0)])
  seen = outlook(pond(), horizon_of(10.0, [10.0, 6.0, 4.0]), [orders])
  expect (seen.lowest_m, seen.highest_m, seen.miss) == (2.0, 18.0, 0.0)
}

test "a level beyond either target is a miss" {
  (level, inflow) = each((17.0, 6.0), (1.5, 0.0))
  expect outlook(pond(), horizon_of(level, [inflow]), [schedule_with([])]).miss > 0.0
}

test "a miss is the squared distance outside the targets, times how long it lasts" {
  horizon = horizon_of(each(23.0, -3.0), [2.0], issued: each(0, 5))
  expect outlook(pond(), horizon, [schedule_with([])]).miss == 9.0 * 3600.0
}
