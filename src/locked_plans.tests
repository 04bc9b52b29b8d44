// Plans leave a locked gate where it stands, and make up for it with the others.
import random
import system { Disks, FakeDisk, FakeLog }
import ./exact_pool { Case, drops_per_m3 }
import ./fake_site {
  are_between, init, is_at_most, levels_after, logged, saved_orders, targets_warning,
  use_after_restart, was_logged,
}
import ./flooding { Flooding }
import ./reservoirs { Reservoir }
import ./samples {
  closed_gates, example_reservoir, forecast_of, hours, minute, river_reservoir, standing_at, storm,
  with_lock,
}
import ./trials {
  drawn_gate, drawn_orders, drawn_storm, drawn_surprise, expect_peak_of_steady_rise,
  forecast_to_suit, from_closed, orders_after, plans_for, stays_inside,
}

with Fs, Disk, Disks, FileInfo, FileControl = FakeDisk.new(), Log = FakeLog.new()

// Locks each gate until a drawn minute, or leaves it free. The gates stand at drawn openings.
fn with_drawn_locks(edit rng: random.Rng, take case: Case) -> Case {
  for edit gate in case.reservoir.gates {
    if rng.below(3) > 0 { gate.locked_until = minute(rng.below(40 * 60)) }
  }

  case.pending = standing_at(case.reservoir, [100 * rng.below(11), 80 * rng.below(18)])
  case
}

test "whatever the storm, no plan moves a locked gate, or counts it as draining the pool" (
  seed: u32,
) {
  var rng = random.new(seed)
  for _ in 0..3 {
    var case = with_drawn_locks(edit rng, drawn_surprise(edit rng))
    if rng.below(3) == 0 { case.reservoir.river = none }
    orders = orders_after(case)
    for schedule in orders {
      until = schedule.gate.locked_until else continue
      expect schedule.orders[1..].all(order => order.at >= until)
    }

    seen = Flooding.of(case.reservoir, case.horizon(), orders, minute(15)) else continue
    exact_m = F64(case.drained(orders)) / F64(drops_per_m3) / case.reservoir.area_m2
    expect seen.drain.is_any() == (exact_m > 0.0) and (seen.drain.fall_m - exact_m).abs() < 1e-9
  }
}

// Right has to pass twice its share of the inflow.
test "a free gate makes up for a locked one with one move" {
  proposal =
    from_closed(forecast_of(101.0, storm(30.0, 30.0)), with_lock(example_reservoir(), 0, 2880))
  expect proposal.outlook.miss == 0.0
  expect proposal.schedules().map(schedule => schedule.orders.size) == [1, 2]
}

test "the pool is drawn down before a flood that only the locked gate could have helped to pass" {
  reservoir = with_lock(example_reservoir(), 0, 2880)
  case = Case {
    reservoir,
    forecast: forecast_of(101.8, storm(30.0, 90.0)),
    pending: closed_gates(reservoir),
  }

  expect plans_for(case).any(plan => plan.outlook.miss == 0.0 and plan.outlook.lowest_m < 100.7)
}

test "the pool is kept between its targets if moving the free gates together can do that" (
  seed: u32,
) {
  var rng = random.new(seed), tried = 0
  while tried < 5 {
    gates = example_reservoir().gates.map(gate => drawn_gate(edit rng, gate))
    plain = Reservoir { ..example_reservoir(), area_m2: 1e5 * F64(1 + rng.below(4)), gates }
    reservoir = with_lock(plain, rng.below(2), rng.below(1800))
    pending = standing_at(reservoir, gates.map(gate => Int(gate.nearest_notch(rng.below(1000)))))
    answer = drawn_orders(edit rng, pending, from: 15)
    case = Case { reservoir, forecast: forecast_to_suit(edit rng, reservoir, answer), pending }
    if not stays_inside(case, answer, by_m: 0.01) { continue }
    expect stays_inside(case, orders_after(case), by_m: 0.0)
    tried += 1
  }
}

// Returns the case with a locked gate left out, and its flow counted as other outflow.
fn without_gate(case: Case, locked: Size) -> Case {
  var other = copy case
  other.reservoir.other_outflow_m3s += case.pending[locked].flow_at(minute(0)).round()
  other.reservoir.gates = [case.reservoir.gates[1 - locked]]
  other.pending = [case.pending[1 - locked]]
  other
}

test "with a gate that's locked throughout, a storm is held as well as if that weren't a gate" (
  seed: u32,
) {
  var rng = random.new(seed)
  for _ in 0..3 {
    var case = drawn_storm(edit rng)
    locked = rng.below(2)
    case.reservoir = with_lock(case.reservoir, locked, 3000)
    case.pending = standing_at(case.reservoir, [100 * rng.below(11), 400 * rng.below(4)])
    if rng.below(3) == 0 { case.reservoir.river = none }

    other = without_gate(case, locked)
    (levels, others) = (case.levels(orders_after(case)), other.levels(orders_after(other)))
    expect every i, level in levels { (level - others[i]).abs() < 1e-9 }
  }
}

// A steady rise to 86 m3/s would do. Right is fully open by the time that left is free.
test "a gate that's freed in a flood doesn't take it to a needless peak" {
  reservoir = with_lock(river_reservoir(), 0, 200)
  inflows = hours(7, 45.0) + hours(10, 101.0) + hours(12, 45.0)
  expect from_closed(forecast_of(101.9, inflows), reservoir).flooding is some(seen)
    and not seen.is_over_top
    and seen.highest_m3s <= 86.0
}

test "a storm that a steady rise would hold as gates are freed is held, with no higher a peak" (
  seed: u32,
) {
  var rng = random.new(seed)
  for _ in 0..3 {
    var case = with_drawn_locks(edit rng, drawn_storm(edit rng))
    case.pending = closed_gates(case.reservoir)
    expect_peak_of_steady_rise(case, orders_after(case))
  }
}

// ## What the desk and the log get

const tomorrow = 24 * 60

test "right alone keeps the pool between its targets while left is locked" {
  init(with_lock(each(example_reservoir(), river_reservoir()), 0, tomorrow))
  expect are_between(levels_after(forecast_of(101.0, hours(24, 50.0))), 100.0, 102.0)
  expect saved_orders()[0].orders.size == 1 and is_at_most(0, tomorrow, 70.0)
}

test "with every gate locked, the orders stand, and the warning gives the level" {
  init(with_lock(with_lock(each(example_reservoir(), river_reservoir()), 0, tomorrow), 1, tomorrow))
  use_after_restart(forecast_of(101.0, hours(12, 22.0)))
  expect was_logged("orders stand") and logged(targets_warning, "highest_m") == "103.16"
}

test "a gate that's locked open doesn't count as draining the pool, and closes as it's freed" {
  init(with_lock(river_reservoir(), 0, 720), left: 500)
  use_after_restart(forecast_of(100.5, hours(24, 10.0)))
  [left, right] = saved_orders() else panic("there are two gates")
  expect left.orders[1].at == minute(720) and left.orders[1].action is :close
  expect right.orders[1..].all(order => order.at >= minute(720))
  expect logged("info: orders revised", "lowest_m") == "99.20"
}
