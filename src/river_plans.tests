import random
import ./exact_pool { Case, drops_per_m3 }
import ./flooding { Flooding }
import ./gates { Flow, Gate }
import ./ladders { first_where }
import ./reservoirs { Reservoir }
import ./revisions
import ./rises
import ./samples { forecast_of, hours, minute, river_reservoir, standing_at }
import ./schedules { Schedule }
import ./trials {
  drawn_storm, drawn_surprise, expect_peak_of_steady_rise, from_closed, orders_after, stays_inside,
}

test "a storm that a steady rise of the outflow would hold is held, with no higher a peak" (
  seed: u32,
) {
  var rng = random.new(seed)
  for _ in 0..5 {
    case = drawn_storm(edit rng)
    orders = orders_after(case)
    expect case.levels(orders).all(level => level >= 100.0)
    expect_peak_of_steady_rise(case, orders)
  }
}

// The pending orders were planned for another storm, and may have been planned without the river.
test "with a river, orders are only revised for a meaningful change, or to keep the rise limit" (
  seed: u32,
) {
  var rng = random.new(seed)
  for _ in 0..3 {
    var earlier = drawn_storm(edit rng)
    case = if rng.below(2) == 0 { drawn_storm(edit rng) } else { copy earlier }
    if rng.below(3) == 0 { earlier.reservoir.river = none }
    pending = orders_after(earlier)
    revision = revisions.revise(case.reservoir, case.horizon(), pending, minute(15))
    in_force = revision.schedules else pending
    expect rises.first_breach(case.reservoir, in_force, minute(15)) is none
    if revision.schedules is some(next)
        and rises.first_breach(case.reservoir, pending, minute(15)) is none {
      expect Case { ..case, pending }.worth(next) is :meaningful | :at_limit
    }

    for schedule in in_force {
      for change in revision.changes.filter(each => each.gate == schedule.gate.name) {
        expect change.first.ordered_mm == schedule.opening_at(change.first.at)
        expect change.first.ordered_mm == schedule.opening_at(change.until - step_length)
      }
    }
  }
}

// The gate's last step is wider than the others, so it opens more slowly than its pace suggests.
test "the gates don't wait so long that a flood which needs all of them goes over the flood top" {
  gate = Gate { name: "a", travel_mm: 1000, band_mm: 80, hold_minutes: 120, full_flow_m3s: 104.0 }
  reservoir = Reservoir { ..river_reservoir(), area_m2: 2e5, gates: [gate] }
  rising = [
    39, 39, 39, 39, 39, 39, 39, 39, 40, 40, 41, 43, 45, 49, 54, 61, 70, 80, 92, 104, 115, 124, 130,
  ]
  var inflows = List<Flow>()
  for flow in rising[..] + [132] + rising.reversed() { inflows.push(F64(flow)) }
  forecast = forecast_of(101.5, inflows, issued: -1)
  expect from_closed(forecast, reservoir).outlook.highest_m <= 103.0
}

// ## Draining

fn keeps_flood_top(case: Case, orders: [Schedule]) -> Bool {
  case.levels(orders).all(level => level <= 103.0 + 1e-9)
}

test "how far orders drain the pool agrees with exact arithmetic" (seed: u32) {
  var rng = random.new(seed)
  for _ in 0..5 {
    case = drawn_surprise(edit rng)
    seen = Flooding.of(case.reservoir, case.horizon(), case.pending, minute(15))
      else panic("there's a river")
    exact_m = F64(case.drained(case.pending)) / F64(drops_per_m3) / case.reservoir.area_m2
    expect seen.drain.is_any() == (exact_m > 0.0) and (seen.drain.fall_m - exact_m).abs() < 1e-9
  }
}

// The same forecast is also planned for with nothing pending but to shut the gates. Pending orders
// that drain the pool by less than 1 cm may stand.
test "whatever is pending, the pool isn't drained for a flood that can be held without that" (
  seed: u32,
) {
  var rng = random.new(seed)
  for _ in 0..10 {
    case = drawn_surprise(edit rng)
    var shut = case.pending.map(schedule => schedule.before(minute(15)))
    for edit schedule in shut {
      if schedule.last().opening_mm > 0 { expect schedule.try_move(minute(15), 0) }
    }

    others = [copy shut, orders_after(Case { ..case, pending: shut })]
    if not others.any(other => keeps_flood_top(case, other) and case.drained(other) == 0) {
      continue
    }

    orders = orders_after(case)
    is_too_small = orders == case.pending and case.levels(orders).all(level => level > 99.79)
    expect case.drained(orders) == 0 or is_too_small
    expect keeps_flood_top(case, orders)
  }
}

// No fresh plan for a flood keeps the flood top here, but one of the usual plans does.
test "the pool isn't drained if a usual plan keeps the flood top without that" {
  var reservoir = river_reservoir(River { rise_m3s: 10.0, bank_m3s: 70.0, flood_top_m: 103.0 })
  reservoir.area_m2 = 1e5
  (reservoir.gates[0].hold_minutes, reservoir.gates[1].hold_minutes) = (540, 510)
  inflows = hours(12, 10.0) + hours(4, 67.0)
  earlier = Case {
    reservoir,
    forecast: forecast_of(101.1, inflows),
    pending: standing_at(reservoir, [400, 560]),
  }

  case = Case { reservoir, forecast: forecast_of(100.6, inflows), pending: orders_after(earlier) }
  expect case.drained(case.pending) > 0
  expect stays_inside(case, orders_after(case), by_m: 0.0)
}

// Returns the lowest level if the outflow stays as it is until this quarter hour, the gates then
// shut, and they raise it by 16 m3/s an hour once the flood has begun. Returns none unless that
// keeps the flood top with 20 cm to spare.
fn lowest_if_shut_at(case: Case, shut_at: Int, flood_at: Int) -> F64? {
  inflows = case.forecast.hourly_inflow_m3s
  var level_m: F64 = case.forecast.level_m, lowest_m = level_m
  for quarter in 0..4 * inflows.size {
    spill_m3s = if quarter < shut_at {
      pool.spill_at(case.pending, minute(0))
    } else if quarter < flood_at {
      0.0
    } else {
      min(16.0 * F64(1 + (quarter - flood_at) / 4), 100.0)
    }

    level_m += (inflows[quarter / 4] - 2.0 - spill_m3s) * 900.0 / case.reservoir.area_m2
    if level_m > 102.8 { return none }
    lowest_m = min(lowest_m, level_m)
  }

  lowest_m
}

// Pending orders that pass the flood top may just give way to a fresh plan that does no worse.
test "the pool is drained no further than by shutting the gates just in time for the flood top" (
  seed: u32,
) {
  var rng = random.new(seed), tried = 0
  while tried < 3 {
    (reservoir, dry_hours) = (river_reservoir(), 16 + rng.below(16))
    dry_spell = hours(dry_hours, F64(2 + rng.below(20)))
    inflows = dry_spell + hours(8 + rng.below(8), F64(135 + rng.below(25)))
    pending = standing_at(reservoir, [100 * (4 + rng.below(7)), 80 * (6 + rng.below(12))])
    case = Case { reservoir, forecast: forecast_of(101.0, inflows), pending }
    if not keeps_flood_top(case, pending) { continue }

    shut_at = first_where(1, 4 * dry_hours - 8, at => {
      lowest_if_shut_at(case, at, 4 * dry_hours) is not none
    })

    lowest_m = lowest_if_shut_at(case, shut_at, 4 * dry_hours) else continue
    expect case.levels(orders_after(case)).all(level => lowest_m - 1e-9 <= level <= 103.0 + 1e-9)
    tried += 1
  }
}

// The flood top needs the gates opened, and their holds then drain the pool: to 93 m under the best
// plan for a flood, and to 97.4 m under one of the usual plans.
test "draining that a hold makes unavoidable is the least that any plan comes to" {
  var reservoir = river_reservoir(River { rise_m3s: 50.0, bank_m3s: 70.0, flood_top_m: 103.0 })
  reservoir.area_m2 = 1e5
  (reservoir.gates[0].hold_minutes, reservoir.gates[1].hold_minutes) = (390, 450)
  inflows = hours(10, 7.0) + hours(4, 62.0) + hours(8, 10.0)
  outlook = from_closed(forecast_of(100.8, inflows), reservoir).outlook
  expect outlook.lowest_m >= 97.3 and outlook.highest_m <= 103.0
}
