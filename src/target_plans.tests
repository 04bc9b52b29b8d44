import random
import ./exact_pool { Case, close_cases }
import ./forecasts { Forecast }
import ./gates { Flow, Gate }
import ./revisions
import ./samples {
  closed_gates, example_reservoir, forecast_of, hours, minute, schedule_with, standing_at, storm,
  with_moves,
}
import ./schedules { Schedule }
import ./simple_plans { drawn_case }
import ./trials {
  drawn_gate, drawn_orders, forecast_to_suit, from_closed, orders_after, plans_for, stays_inside,
}

test "a steady inflow takes one move of each gate" {
  proposal = from_closed(forecast_of(101.0, storm(30.0, 30.0)))
  expect proposal.outlook.miss == 0.0
  expect proposal.schedules().map(schedule => schedule.orders.size) == [2, 2]
}

test "the pool is drawn down before a flood that's more than the gates can pass" {
  proposal = from_closed(forecast_of(101.8, storm(30.0, 150.0)))
  expect proposal.outlook.miss == 0.0 and proposal.outlook.lowest_m < 100.5
}

test "a flood that can't be held opens every gate fully, without draining the pool first" {
  proposal = from_closed(forecast_of(101.0, storm(30.0, 250.0)))
  expect proposal.outlook.highest_m > 102.0 and proposal.outlook.lowest_m >= 100.0
  expect proposal.schedules().map(schedule => schedule.opening_at(minute(14 * 60))) == [1000, 1500]
}

test "a pool that's too low stays shut" {
  proposal = from_closed(forecast_of(99.0, storm(3.0, 3.0)))
  expect proposal.schedules().all(schedule => schedule.orders.size == 1)
}

// True if gates with no band and no hold could keep the pool 20 cm inside its targets, once they
// may move. It follows the range of levels that can be reached, a quarter hour at a time.
fn can_be_held(reservoir: Reservoir, forecast: Forecast) -> Bool {
  var lowest: F64 = forecast.level_m, highest: F64 = forecast.level_m
  for quarter in 0..4 * forecast.hourly_inflow_m3s.size {
    inflow = forecast.hourly_inflow_m3s[quarter / 4] - 2.0
    capacity = if quarter == 0 { 0.0 } else { 100.0 }
    lowest = max(lowest + (inflow - capacity) * 900.0 / reservoir.area_m2, 100.2)
    highest = min(highest + inflow * 900.0 / reservoir.area_m2, 101.8)
    if lowest > highest { return false }
  }

  true
}

test "the pool stays between its targets in each of these storms that leaves room to" {
  reservoir = Reservoir { ..example_reservoir(), area_m2: each(100_000.0, 400_000.0, 2e6) }
  var tried = 0
  for level in [100.3, 101.0, 101.7] {
    for peak in [20.0, 60.0, 95.0, 130.0] {
      for (base, hour, width) in [(5.0, 3, 2), (5.0, 20, 8), (30.0, 10, 1), (30.0, 40, 4)] {
        forecast = forecast_of(level, storm(base, peak, hour, width))
        if not can_be_held(reservoir, forecast) { continue }
        expect from_closed(forecast, reservoir).outlook.miss == 0.0
        tried += 1
      }
    }
  }

  expect tried >= 30
}

fn usual_plan_for(case: Case) -> Proposal {
  course = Course.new(case.reservoir, case.horizon(), case.pending)
  usual_plan(
    course,
    Baseline.new(case.reservoir, case.horizon(), case.pending, minute(15)),
    minute(15),
  )
}

fn move_count(plan: Proposal) -> Int { plan.schedules().sum(schedule => schedule.orders.size) }

test "of the plans that keep the pool between its targets, the one with fewest moves is used" {
  reservoir = example_reservoir()
  forecast = forecast_of(each(100.5, 101.5), storm(10.0, each(60.0, 95.0, 130.0)))
  plans = plans_for(Case { reservoir, forecast, pending: closed_gates(reservoir) })
  counts = plans.filter(plan => plan.outlook.miss == 0.0).map(plan => move_count(plan))
  expect counts.min() == move_count(from_closed(forecast))
}

test "the orders only stand if no rule's plan is meaningful in exact arithmetic" (seed: u32) {
  for case in close_cases(seed, 20) {
    if revisions.revise(case.reservoir, case.horizon(), case.pending, minute(15)).schedules
        is none {
      expect plans_for(case).all(plan => case.worth(plan.schedules()) is not :meaningful)
    }
  }
}

test "a meaningful plan is used, though one that gains too little does better overall" {
  reservoir = example_reservoir()
  inflows = hours(7, 10.0) + hours(6, 200.0) + hours(5, 20.0)
  first = Case {
    reservoir,
    forecast: forecast_of(101.2, inflows),
    pending: closed_gates(reservoir),
  }

  pending = usual_plan_for(first).schedules()
  case = Case { reservoir, forecast: forecast_of(101.204, inflows), pending }
  expect plans_for(case).min_by(plan => plan.outlook.miss) is some(best)
    and case.worth(best.schedules()) is :too_small
  expect case.worth(usual_plan_for(case).schedules()) is :meaningful
  expect revisions.revise(reservoir, case.horizon(), pending, minute(15)).schedules is some(next)
    and case.worth(next) is :meaningful
}

// ## Long holds and wide bands

test "a short flood doesn't leave the gates held open until the pool has drained" {
  gates = example_reservoir().gates.map(gate => Gate { ..gate, hold_minutes: 240 })
  inflows: List<Flow> = [40.0, 40.0, 41.0, 49.0, 101.0, 98.0, 48.0, 40.0, 40.0, 40.0, 40.0, 40.0]
  case = Case {
    reservoir: Reservoir { ..example_reservoir(), area_m2: 100_000.0, gates },
    forecast: forecast_of(101.4, inflows, issued: -15),
    pending: [schedule_with([(-600, 400)], gates[0]), schedule_with([(-600, 560)], gates[1])],
  }

  two_moves = [
    schedule_with([(-600, 400), (165, 800), (420, 400)], gates[0]),
    schedule_with([(-600, 560), (165, 1120), (420, 560)], gates[1]),
  ]
  expect stays_inside(case, two_moves, by_m: 0.15)
  expect stays_inside(case, orders_after(case), by_m: 0.0)
}

// Each forecast is built from a known answer. The gates may still be in the hold that follows init.
test "the pool is kept between its targets if moving the gates together can do that" (seed: u32) {
  var rng = random.new(seed), tried = 0
  while tried < 5 {
    gates = example_reservoir().gates.map(gate => drawn_gate(edit rng, gate))
    reservoir = Reservoir { ..example_reservoir(), area_m2: 1e5 * F64(1 + rng.below(4)), gates }
    pending = gates.map(gate => Schedule.standing(gate, 0, minute(0)) else panic("0 is a notch"))
    answer = drawn_orders(edit rng, pending, from: 15)
    case = Case { reservoir, forecast: forecast_to_suit(edit rng, reservoir, answer), pending }
    if not stays_inside(case, answer, by_m: 0.01) { continue }
    expect stays_inside(case, orders_after(case), by_m: 0.0)
    tried += 1
  }
}

// ## A pool that's outside its targets, or has to go outside them

fn expect_levels_within(case: Case, lowest_m: F64, highest_m: F64) {
  levels = case.levels(orders_after(case))
  expect levels.min_by(level => level) is some(lowest) and lowest >= lowest_m
  expect levels.max_by(level => level) is some(highest) and highest <= highest_m
}

test "open gates aren't shut against a flood, when the pool is just below its low target" {
  reservoir = example_reservoir()
  inflows = hours(2, 100.0) + hours(10, 120.0) + hours(12, 60.0)
  pending = standing_at(reservoir, [800, 1200])
  case = Case { reservoir, forecast: forecast_of(99.9, inflows), pending }
  expect_levels_within(case, 99.8, 102.25)
}

test "open gates aren't shut against a flood, when the pool is just above its low target" {
  reservoir = example_reservoir()
  forecast = forecast_of(100.18, [
    56.0, 70.0, 86.0, 103.0, 119.0, 133.0, 143.0, 148.0, 147.0, 142.0, 132.0, 118.0, 104.0, 88.0,
    74.0, 61.0, 50.0, 41.0, 33.0, 27.0, 22.0, 19.0, 16.0, 14.0,
  ])
  case = Case { reservoir, forecast, pending: standing_at(reservoir, [1000, 1500]) }
  expect_levels_within(case, 99.8, 102.65)
}

test "on a calm day, a pool that's a little high is neither left to rise nor drained" {
  var reservoir = example_reservoir()
  (holds, area_m2, level_m, inflow) = each(
    ([360, 360], 4e5, 102.1, 10.0),
    ([360, 360], 4e5, 102.1, 20.0),
    ([240, 240], 4e5, 102.3, 10.0),
    ([60, 120], 2e5, 102.3, 3.0),
  )
  reservoir.area_m2 = area_m2
  for i, edit gate in reservoir.gates { gate.hold_minutes = holds[i] }
  forecast = forecast_of(level_m, List.filled(24, inflow))
  expect_levels_within(Case { reservoir, forecast, pending: closed_gates(reservoir) }, 99.8, 102.35)
}

// Returns how far the pool goes below its low target, and how far above its high one.
fn excesses(case: Case, orders: [Schedule]) -> (F64, F64) {
  var below_m = 0.0, above_m = 0.0
  for level in case.levels(orders) {
    (below_m, above_m) = (max(below_m, 100.0 - level), max(above_m, level - 102.0))
  }

  (below_m, above_m)
}

test "the usual plan only gives way to one that clearly beats it" (seed: u32) {
  var rng = random.new(seed)
  holds = [[60, 120], [240, 240], [360, 360]][rng.below(3)]
  case = drawn_case(edit rng, holds)
  usual = usual_plan_for(case)
  as_was = if usual.gain is :meaningful { usual.schedules() } else { copy case.pending }
  orders = orders_after(case)
  if orders == as_was { return }

  expect Case { ..case, pending: as_was }.worth(orders) is :meaningful
  ((below_m, above_m), (was_below_m, was_above_m)) =
    (excesses(case, orders), excesses(case, as_was))
  expect below_m <= was_below_m + 1e-6 and above_m <= was_above_m + 1e-6
  expect max(was_below_m - below_m, was_above_m - above_m) >= 0.2 - 1e-6
}

// The pending orders draw the pool down to 98.59 m, and then shut left in the flood. A plan that
// went down to 98.8 m would do better still.
test "a dip in the pending orders is no reason to draw the pool down nearly as far" {
  reservoir = example_reservoir()
  inflows = hours(4, 60.0) + hours(6, 200.0) + hours(6, 60.0)
  pending = with_moves(reservoir, [[(-600, 1000), (480, 0)], [(-600, 1500)]])
  expect_levels_within(
    Case { reservoir, forecast: forecast_of(100.1, inflows), pending },
    99.19,
    104.6,
  )
}
