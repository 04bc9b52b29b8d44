import random
import ./drafts { Outcome }
import ./exact_pool { close_cases }
import ./forecasts { Forecast }
import ./gates { Flow, Gate, Millimeters }
import ./samples {
  Moves, closed_gates, example_reservoir, horizon_of, left_gate, minute, river_reservoir,
  schedule_with, storm, with_moves,
}

fn one_gate() -> Reservoir { Reservoir { ..example_reservoir(), gates: [left_gate()] } }

fn revised(horizon: Horizon, moves: Moves) -> Revision {
  revise(one_gate(), horizon, [schedule_with(moves)], minute(15))
}

fn outcomes(revision: Revision) -> List<Outcome> {
  revision.changes.map(change => change.first.outcome)
}

test "a little more inflow is held, as one change" {
  revision = revised(horizon_of(101.0, [23.0, 23.0]), [(-120, 500)])
  expect revision.schedules is none
  expect revision.changes == [
    Change {
      gate: "left",
      first: Decision {
        at: minute(15),
        outcome: :below_band,
        pending_mm: 500,
        wanted_mm: 525,
        ordered_mm: 500,
      },
      until: minute(120),
    },
  ]
}

test "a large change is held while the pending orders keep the pool between its targets" {
  revision = revised(horizon_of(101.0, [35.0, 35.0]), [(-120, 500)])
  expect revision.schedules is none and outcomes(revision) == [:no_gain]
}

test "a gate that has just closed waits for its hold, even before a flood" {
  revision = revised(horizon_of(101.9, storm(45.0, 45.0)), [(-120, 500), (0, 0)])
  expect outcomes(revision) == [:within_hold, :for_targets] and revision.outlook.highest_m > 102.0
  expect revision.schedules is some([schedule])
    and schedule.orders == schedule_with([(-120, 500), (0, 0), (60, 1000)]).orders
}

// The plan would close the gate, and withdraws the pending move while it waits for the hold.
test "a pending move that stands isn't logged as withdrawn" {
  revision = revised(horizon_of(100.5, [12.0]), [(0, 500), (30, 600)])
  expect revision.schedules is none
  expect revision.changes.map(change => (change.first.outcome, Int(change.first.ordered_mm)))
    == [(:within_hold, 500), (:no_gain, 600)]
}

test "orders beyond a short forecast are kept, after any hold" {
  revision = revised(horizon_of(102.5, [45.0]), [(60, 300), (600, 500)])
  expect revision.schedules is some([schedule])
    and schedule.orders == schedule_with([(15, 1000), (75, 300), (600, 500)]).orders
}

test "the last order beyond a short forecast is kept too, though it has to wait for a hold" {
  revision = revised(horizon_of(102.5, [45.0], issued: -30), [(30, 300)])
  expect revision.schedules is some([schedule])
    and schedule.orders == schedule_with([(15, 1000), (75, 300)]).orders
}

test "with a river, orders beyond a short forecast wait for the rise limit, and are all kept" {
  reservoir = Reservoir { ..river_reservoir(), gates: [left_gate()] }
  pending = schedule_with([(-120, 1000), (600, 900)])
  revision = revise(reservoir, horizon_of(100.1, [2.0, 2.0]), [pending], minute(15))
  expect revision.schedules is some([schedule])
    and schedule.orders == schedule_with([(-120, 1000), (15, 0), (600, 500), (660, 900)]).orders
}

// A lock with no real end leaves such an order, which stays once the lock is removed.
test "an order that was put off for thousands of years is kept, without a walk through them" {
  far = 7000 * 365 * 24 * 60
  var reservoir = each(example_reservoir(), river_reservoir())
  is_locked = each(false, true)
  if is_locked { reservoir.gates[0].locked_until = minute(far) }
  left: Moves = if is_locked { [(far, 500)] } else { [(600, 100), (far, 500)] }
  pending = with_moves(reservoir, [left, [(600, 80)]])
  expect revise(reservoir, horizon_of(102.5, [45.0]), pending, minute(15)).schedules is some(next)
    and next[0].last() == pending[0].last()
}

test "a noisy forecast every three hours keeps the pool in range, and seldom rewrites the orders" {
  reservoir = example_reservoir()
  truth = storm(10.0, 10.0) + storm(10.0, 110.0) + storm(10.0, 10.0)
  var rng = random.new(each(1, 2, 3))
  var pending = closed_gates(reservoir)
  var level = 101.0
  var rewrites = 0
  for hour in 0..96 by 3 {
    var noisy = List<Flow>()
    for flow in truth[hour..hour + 24] { noisy.push(flow * (0.9 + 0.2 * rng.float())) }
    horizon = horizon_of(level, noisy, issued: 60 * hour)
    if revise(reservoir, horizon, pending, minute(60 * hour + 15)).schedules is some(next) {
      pending = next
      rewrites += 1
    }

    for quarter in 4 * hour..4 * (hour + 3) {
      spill = pending.sum(schedule => schedule.flow_at(minute(15 * quarter)))
      level += (truth[quarter / 4] - 2.0 - spill) * 900.0 / 400_000.0
      expect 100.0 <= level <= 102.0
    }
  }

  expect rewrites <= 12  // There were 32 forecasts.
}

test "noisy forecasts of a storm that the pool can store never take the river over its banks" {
  reservoir = river_reservoir()
  truth = storm(10.0, 10.0) + storm(10.0, 110.0) + storm(10.0, 10.0)
  var rng = random.new(each(1..=10)), pending = closed_gates(reservoir), level = 101.0, rewrites = 0
  for hour in 0..96 by 3 {
    var noisy = List<Flow>()
    for flow in truth[hour..hour + 24] { noisy.push(flow * (0.9 + 0.2 * rng.float())) }
    horizon = horizon_of(level, noisy, issued: 60 * hour)
    if revise(reservoir, horizon, pending, minute(60 * hour + 15)).schedules is some(next) {
      pending = next
      rewrites += 1
    }

    for quarter in 4 * hour..4 * (hour + 3) {
      outflow = 2.0 + pending.sum(schedule => schedule.flow_at(minute(15 * quarter)))
      level += (truth[quarter / 4] - outflow) * 900.0 / 400_000.0
      expect outflow <= 70.0 + 1e-9
      expect 100.0 <= level <= 103.0
    }
  }

  expect rewrites <= 12
}

test "orders are only revised for a change that's meaningful in exact arithmetic" (seed: u32) {
  for case in close_cases(seed, 20) {
    if revise(case.reservoir, case.horizon(), case.pending, minute(15)).schedules is some(next) {
      expect case.worth(next) is :meaningful | :at_limit
    }
  }
}

test "the logged levels and the warning go by every moment of the forecast" (seed: u32) {
  for case in close_cases(seed, 20) {
    revision = revise(case.reservoir, case.horizon(), case.pending, minute(15))
    levels = case.levels(revision.schedules else case.pending)
    (some(lowest), some(highest)) = (levels.min_by(level => level), levels.max_by(level => level))
      else panic("a forecast has a start")
    expect (revision.outlook.lowest_m - lowest).abs() < 1e-9
    expect (revision.outlook.highest_m - highest).abs() < 1e-9
    if 100.0 <= case.forecast.level_m <= 102.0 {
      expect revision.outlook.is_outside_targets() == (lowest < 100.0 or highest > 102.0)
    }
  }
}

test "every change is logged with the opening that's really ordered" (seed: u32) {
  for case in close_cases(seed, 20) {
    revision = revise(case.reservoir, case.horizon(), case.pending, minute(15))
    for schedule in revision.schedules else case.pending {
      for change in revision.changes.filter(each => each.gate == schedule.gate.name) {
        expect change.first.ordered_mm == schedule.opening_at(change.first.at)
        expect change.first.ordered_mm == schedule.opening_at(change.until - step_length)
        if revision.schedules is none { expect change.first.outcome is not :for_targets }
      }
    }
  }
}

type Small = Int where 0 <= it <= 60

data Arrival {
  quarters_later: Small,
  level: Small,
  inflow: Small,
  later_inflows: [Small; 3],
  hours: Small,
}

// This plays the desk, which knows only the spec's rules and the opening at each quarter hour.
test "whatever forecasts arrive, the gate's real moves keep its rules" (
  band: Small,
  hold: Small,
  arrivals: [Arrival; 6],
) {
  gate = Gate { ..left_gate(), band_mm: 1 + 7 * band, hold_minutes: 5 * hold }
  reservoir = Reservoir { ..one_gate(), area_m2: 50_000.0, gates: [gate] }
  var pending = schedule_with([], gate), now = 0, opening = 0, direction = 0, moved = -20_000
  for arrival in arrivals {
    var inflows: List<Flow> = [F64(arrival.inflow)]
    for hour in 0..arrival.hours % 8 { inflows.push(F64(arrival.later_inflows[hour % 3])) }
    horizon = horizon_of(99.5 + F64(arrival.level) / 20.0, inflows, issued: now)
    if revise(reservoir, horizon, [pending], minute(now + 15)).schedules is some([next]) {
      expect next.opening_at(minute(now)) == opening
      for at in now..now + 1440 by 15 {
        change = (next.opening_at(minute(at)) - pending.opening_at(minute(at))).abs()
        expect change == 0 or change >= gate.band_mm
      }

      pending = next.since(minute(now))
    }

    for _ in 0..arrival.quarters_later % 10 {
      now += 15
      ordered = pending.opening_at(minute(now))
      if ordered == opening { continue }
      expect 0 <= ordered <= 1000
      expect (ordered - opening).sign() == direction or now - moved >= gate.hold_minutes
      (direction, opening, moved) = ((ordered - opening).sign(), ordered, now)
    }
  }
}

// A panic would leave the forecast to be tried again at every start.
test "any reservoir and forecast that can be read can be planned for" (
  reservoir: Reservoir,
  generated: Forecast,
  age_micros: u32,
) {
  forecast = Forecast { ..generated, issued_at: minute(0) - 1us * (age_micros % 2_000_000_000) }
  outlook = revise(reservoir, Horizon.of(forecast), closed_gates(reservoir), minute(15)).outlook
  expect outlook.miss >= 0.0 and outlook.lowest_m <= outlook.highest_m
}
