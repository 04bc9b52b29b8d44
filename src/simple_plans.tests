// Checks plans against every simple plan: one that moves the gates at the same times, to any
// notches, a whole hold apart. Water is counted in whole units, so none of them is left out. This
// shares no code with the program's searches.
import random
import ./exact_pool { Case }
import ./gates { Flow, Gate }
import ./samples { example_reservoir, forecast_of, minute, standing_at, storm, with_lock }
import ./schedules { Schedule }
import ./trials { orders_after }

// At any notches, these gates pass a multiple of this flow.
const unit_m3s = 0.8

fn units(flow_m3s: F64) -> Int {
  expect (flow_m3s / unit_m3s - (flow_m3s / unit_m3s).round()).abs() < 1e-9
  (flow_m3s / unit_m3s).round().to_int() else panic("the gates are small")
}

fn excess(level_m: F64) -> F64 { max(max(level_m - 102.0, 100.0 - level_m), 0.0) }

// Returns every flow that the gates can be moved to in this quarter hour.
fn flows_at(case: Case, quarter: Int) -> List<Int> {
  var flows: List<Int> = [0]
  for schedule in case.pending {
    gate = schedule.gate
    is_locked = gate.locked_until is some(until) and minute(15 * quarter) < until
    var sums = Set<Int>()
    for opening in 0..=gate.travel_mm {
      if if is_locked { opening == schedule.orders[0].opening_mm } else { gate.is_notch(opening) } {
        sums.extend(flows.map(flow => flow + units(gate.flow(opening))))
      }
    }

    flows = sums.keys()
  }

  flows
}

// Returns the least sum of squared excesses of any simple plan that keeps the pool within these
// levels, or infinity if none does. The forecast is issued at minute 0.
fn least_miss(case: Case, lowest_m: F64, highest_m: F64) -> F64 {
  if not lowest_m <= case.forecast.level_m <= highest_m { return F64.infinity() }

  (inflows, meters) = (case.forecast.hourly_inflow_m3s, 900.0 / case.reservoir.area_m2)
  end = 4 * inflows.size
  var unspilled_m: List<F64> = [case.forecast.level_m]
  for at in 0..end {
    unspilled_m.push(unspilled_m[at] + (inflows[at / 4] - 2.0) * meters)
  }

  standing = units(case.pending.sum(schedule => schedule.flow_at(minute(0))))
  hold = case.reservoir.gates.map(gate => gate.hold_minutes / 15).max() else panic("it has gates")
  stood = (minute(0) - case.pending[0].orders[0].at).seconds() / 900
  first_move = max(hold - stood, 1)

  // By the quarter hour of a move, and then by the units that were spilled before it.
  var least = List.filled(end + 1, List.filled(125 * end + 1, F64.infinity()))
  least[0][0] = 0.0
  for moved in 0..end {
    (flows, wait) = if moved == 0 {
      ([standing].sorted(), first_move)
    } else {
      (flows_at(case, moved), hold)
    }

    for spilled in 0..=125 * moved {
      if least[moved][spilled] == F64.infinity() { continue }
      for flow in flows {
        var miss = least[moved][spilled]
        for at in moved + 1..=end {
          total = spilled + flow * (at - moved)
          level_m = unspilled_m[at] - F64(total) * unit_m3s * meters
          if not lowest_m - 1e-9 <= level_m <= highest_m + 1e-9 { break }
          miss += excess(level_m).powi(2)
          if at >= min(moved + wait, end) { least[at][total] = min(least[at][total], miss) }
        }
      }
    }
  }

  least[end].min_by(miss => miss) else panic("the list has an entry for each total")
}

// True if a simple plan does better overall than these orders, goes no further outside either
// target, and goes at least 20 cm less far outside one.
fn is_clearly_beaten(case: Case, orders: [Schedule]) -> Bool {
  levels = case.levels(orders)
  var lowest_m = 100.0, highest_m = 102.0, miss = 0.0
  for elapsed in 0..levels.size by 15 {
    (lowest_m, highest_m) = (min(lowest_m, levels[elapsed]), max(highest_m, levels[elapsed]))
    if elapsed > 0 { miss += excess(levels[elapsed]).powi(2) }
  }

  (lowest_m <= 99.8 and least_miss(case, lowest_m + 0.2, highest_m) < miss)
    or (highest_m >= 102.2 and least_miss(case, lowest_m, highest_m - 0.2) < miss)
}

// Returns a day of calm, of steps or of a storm.
fn drawn_inflows(edit rng: random.Rng) -> List<Flow> {
  var inflows = List<Flow>()
  match rng.below(3) {
    0 => inflows.grow_by(24, F64(rng.below(40)))
    1 => while inflows.size < 24 { inflows.grow_by(1 + rng.below(10), F64(rng.below(140))) }
    else => {
      (base, peak) = (F64(rng.below(40)), F64(60 + rng.below(120)))
      for flow in storm(base, peak, rng.below(20), 2 + rng.below(8)) { inflows.push(flow.round()) }
    }
  }

  inflows[..24]
}

// The pool often starts near or beyond a target. A gate may be locked for some of the day, the
// gates may be in the hold that follows init, and the pending orders may be those for another
// forecast.
pub fn drawn_case(edit rng: random.Rng, holds: [Int]) -> Case {
  var reservoir = example_reservoir()
  reservoir.area_m2 = [2e5, 4e5][rng.below(2)]
  for i, edit gate in reservoir.gates { gate.hold_minutes = holds[i] }
  if rng.below(4) == 0 {
    reservoir = with_lock(reservoir, rng.below(2), rng.below(1400))
  }

  level_m = [99.7, 100.7, 101.8][rng.below(3)] + F64(rng.below(61)) / 100.0
  openings = if rng.below(2) == 0 { [0, 0] } else { [100 * rng.below(11), 80 * rng.below(18)] }
  var case = Case {
    reservoir,
    forecast: forecast_of(level_m, drawn_inflows(edit rng)),
    pending: standing_at(reservoir, openings),
  }

  if rng.below(4) == 0 {
    since = minute(-15 * rng.below(8))
    for edit schedule in case.pending {
      schedule = Schedule.standing(schedule.gate, schedule.last().opening_mm, since)
        else panic("it stood there")
    }
  }

  if rng.below(4) == 0 {
    case.pending = orders_after(case)
    case.forecast.hourly_inflow_m3s = drawn_inflows(edit rng)
  }

  case
}

test "wherever the pool starts and whatever flows in, no simple plan clearly beats the program's" {
  holds = each([60, 120], [240, 240], [360, 360])
  var rng = random.new(holds[0] + each(0..4))
  for _ in 0..25 {
    case = drawn_case(edit rng, holds)
    expect not is_clearly_beaten(case, orders_after(case))
  }
}
