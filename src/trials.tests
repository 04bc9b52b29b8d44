// Helpers for the tests that try the planner on a case. Those are in target_plans.tests,
// river_plans.tests, locked_plans.tests and simple_plans.tests.
import random
import ./exact_pool { Case }
import ./forecasts { Forecast }
import ./gains { Baseline }
import ./gates { Flow, Gate }
import ./guides { follow }
import ./horizons { Horizon }
import ./operating_rule { Course, usual_rules }
import ./planner { propose }
import ./pool
import ./proposals { Proposal }
import ./reservoirs { Reservoir }
import ./revisions
import ./samples {
  closed_gates, example_reservoir, forecast_of, hours, minute, river_reservoir, standing_at, storm,
}
import ./schedules { Schedule }

// Returns the orders that are in force once the case's forecast has been used.
pub fn orders_after(case: Case) -> List<Schedule> {
  revisions.revise(case.reservoir, case.horizon(), case.pending, minute(15)).schedules
    else case.pending
}

pub fn from_closed(forecast: Forecast, reservoir: Reservoir = example_reservoir()) -> Proposal {
  propose(reservoir, Horizon.of(forecast), closed_gates(reservoir), minute(15))
}

// Returns the plan of each operating rule.
pub fn plans_for(case: Case) -> List<Proposal> {
  course = Course.new(case.reservoir, case.horizon(), case.pending)
  as_is = Baseline.new(case.reservoir, case.horizon(), case.pending, minute(15))
  usual_rules.map(rule => follow(course, :rule(rule), as_is, minute(15)))
}

pub fn stays_inside(case: Case, orders: [Schedule], by_m: F64) -> Bool {
  case.levels(orders).all(level => 100.0 + by_m <= level <= 102.0 - by_m)
}

// ## Cases that are built from a known answer

pub fn drawn_gate(edit rng: random.Rng, like: Gate) -> Gate {
  Gate { ..like, band_mm: 20 + rng.below(480), hold_minutes: rng.below(600) }
}

// Returns orders that move the free gates together every so often, from this minute on.
pub fn drawn_orders(edit rng: random.Rng, standing: [Schedule], from: Int) -> List<Schedule> {
  hold = standing.map(schedule => schedule.gate.hold_minutes).max() else panic("there are gates")
  var orders = copy standing, at = from + hold.round_up(15) + 15 * rng.below(8)
  while at < 1440 {
    tenths = rng.below(11)
    for edit schedule in orders {
      notch = schedule.gate.nearest_notch(schedule.gate.travel_mm * tenths / 10)
      if schedule.gate.locked_until is some(until) and minute(at) < until { continue }
      if notch != schedule.last().opening_mm { expect schedule.try_move(minute(at), notch) }
    }

    at += hold.round_up(15) + 15 * (1 + rng.below(16))
  }

  orders
}

// Returns a forecast under which these orders take the pool to a drawn level in each hour.
pub fn forecast_to_suit(
  edit rng: random.Rng,
  reservoir: Reservoir,
  orders: [Schedule],
) -> Forecast {
  (issued, first_m) = (-rng.below(15), 100.2 + F64(rng.below(17)) / 10.0)
  var inflows = List<Flow>(), level_m = first_m
  for hour in 0..=rng.below(24) {
    var outflow = 0.0
    for elapsed in 60 * hour..60 * (hour + 1) {
      outflow += (pool.spill_at(orders, minute(issued + elapsed)) + 2.0) / 60.0
    }

    rise_m = 100.2 + 1.6 * rng.float() - level_m
    inflow = max(outflow + rise_m * reservoir.area_m2 / 3600.0, 0.0).round()
    inflows.push(inflow)
    level_m += (inflow - outflow) * 3600.0 / reservoir.area_m2
  }

  forecast_of(first_m, inflows, issued)
}

// ## Storms, with a river

// A storm of a drawn size and shape, on a pool of a drawn size. The gates are shut.
pub fn drawn_storm(edit rng: random.Rng) -> Case {
  reservoir = Reservoir { ..river_reservoir(), area_m2: [4e5, 1e6][rng.below(2)] }
  (base, peak) = (F64(2 + rng.below(45)), F64(60 + rng.below(90)))
  (lead, width) = (rng.below(20), 2 + rng.below(10))
  var inflows = List<Flow>()
  if rng.below(2) == 0 {
    inflows = hours(lead, base) + hours(width, peak) + hours(12, base)
  } else {
    for flow in storm(base, peak, lead + 4, width / 2) { inflows.push(flow.round()) }
  }

  forecast = forecast_of(100.1 + F64(rng.below(19)) / 10.0, inflows)
  Case { reservoir, forecast, pending: closed_gates(reservoir) }
}

// A storm that comes after a dry spell. The gates have drawn holds and openings, and may have
// orders for another storm or a steady flow.
pub fn drawn_surprise(edit rng: random.Rng) -> Case {
  var case = drawn_storm(edit rng)
  dry_spell = hours(rng.below(16), F64(rng.below(15)))
  case.forecast.hourly_inflow_m3s = dry_spell + case.forecast.hourly_inflow_m3s
  if rng.below(2) == 0 {
    for edit gate in case.reservoir.gates { gate.hold_minutes = rng.below(600) }
  }

  case.pending = standing_at(case.reservoir, [100 * rng.below(11), 80 * rng.below(18)])
  expected = match rng.below(3) {
    0 => return case
    1 => drawn_storm(edit rng).forecast
    else => forecast_of(101.0, List.filled(48, F64(20 + rng.below(50))))
  }

  Case { ..case, pending: orders_after(Case { ..case, forecast: expected }) }
}

// True if the flood can be held, with 20 cm to spare either way, by gates that stay shut for a time
// and then raise the outflow by 19 m3/s an hour to this peak, as far as any locks allow. They can
// close once the flood is over.
fn can_be_held_at(case: Case, peak_m3s: F64) -> Bool {
  inflows = case.forecast.hourly_inflow_m3s
  wet_hours = (inflows.find_last_where(inflow => inflow >= 50.0) else 0) + 1
  locks = case.reservoir.gates.filter_map(gate => gate.locked_until)
  quarters = 4 * if locks.is_empty() { wet_hours } else { inflows.size }
  peak_hour = inflows.find_max_by(inflow => inflow) else panic("there's an hour")
  any first in 1..=quarters {
    var level_m: F64 = case.forecast.level_m, is_held = true, outflow_m3s = 2.0
    for quarter in 0..quarters {
      if quarter >= first and (quarter - first) % 4 == 0 {
        free_m3s = case.reservoir.free_capacity(minute(15 * quarter))
        outflow_m3s = min(outflow_m3s + 19.0, min(peak_m3s, 2.0 + free_m3s))
      }

      net_m3s = inflows[quarter / 4] - outflow_m3s
      level_m += net_m3s * 900.0 / case.reservoir.area_m2
      has_peaked = quarter / 4 > peak_hour
      is_held = is_held and level_m <= 102.8 and (has_peaked or net_m3s >= 0.0 or level_m >= 100.2)
    }

    is_held
  }
}

pub fn expect_peak_of_steady_rise(case: Case, orders: [Schedule]) {
  // Above the banks, a notch passes up to 5.6 m3/s.
  peak_m3s =
    [70.0, 78.0, 86.0, 94.0, 102.0].first_where(peak => can_be_held_at(case, peak)) else return
  most_m3s = if peak_m3s == 70.0 { 70.0 } else { peak_m3s + 5.6 }
  expect case.levels(orders).all(level => level <= 103.0 + 1e-9)
  expect every at in 0..48 * 4 {
    2.0 + pool.spill_at(orders, minute(15 * at)) <= most_m3s + 1e-9
  }
}
