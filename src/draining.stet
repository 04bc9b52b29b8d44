// Orders drain the pool if a gate is open while the pool is falling and is well below its low
// target. If the storm that was expected then misses, that water is gone.
import ./horizons { Horizon }
import ./pool { Outlook, step_length }
import ./reservoirs { Reservoir }
import ./schedules { Schedule }

// Draining begins this share of the targets' range below the low target.
const allowed_dip = 0.1

// `fall_m` is how far the pool falls while it's drained, and is exactly 0 if it never is. Rounding
// may have moved that by `rounding_m`.
pub data Drain { fall_m: F64 = 0.0, rounding_m: F64 = 0.0 }

pub fn Drain.is_any(self) -> Bool { @fall_m > 0.0 }

pub fn Drain.is_less_than(self, other: Drain) -> Bool {
  other.is_any() and (not @is_any() or other.fall_m - @fall_m > @rounding_m + other.rounding_m)
}

// Only the orders from `start` on can change. `outlook` is that of these orders.
pub fn Drain.of(
  reservoir: Reservoir,
  horizon: Horizon,
  schedules: [Schedule],
  start: Moment,
  outlook: Outlook,
) -> Drain {
  floor_m = reservoir.low_m - allowed_dip * (reservoir.high_m - reservoir.low_m)
  if outlook.lowest_m >= floor_m { return Drain {} }

  fixed = schedules.map(schedule => schedule.before(start))
  var drain = Drain {}, level_m: F64 = horizon.level_m
  for step in pool.steady_steps_of(reservoir, horizon) {
    spill_m3s = pool.spill_at(schedules, step.at)
    from_m = min(level_m, floor_m)
    level_m += step.rise(reservoir, spill_m3s)
    is_falling = spill_m3s - step.net_inflow_m3 / step.seconds > reservoir.rounding_m3s()
    if step.at < start or not is_falling or floor_m - level_m <= outlook.rounding_m { continue }

    // A gate doesn't count as far as its lock, or the hold after a fixed order, keeps it open.
    at = step.at.round_down(step_length)
    if any i, schedule in schedules { schedule.opening_at(at) > fixed[i].reachable(at, 0) } {
      drain.fall_m += from_m - level_m
      drain.rounding_m += 2.0 * outlook.rounding_m
    }
  }

  drain
}
