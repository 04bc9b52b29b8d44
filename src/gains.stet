// Says whether new orders gain enough for the pool to be worth the desk's time.
import ./horizons { Horizon }
import ./pool { Outlook, step_length }
import ./reservoirs { Reservoir }
import ./rises
import ./schedules { Schedule }

// `no_better` is for orders that don't do better by the pool overall, or only by rounding.
pub type Gain = no_better | too_small | meaningful

// The pending orders and what they would do to the pool, which new ones are measured against.
pub type Baseline {
  reservoir: Reservoir,
  horizon: Horizon,
  start: Moment,
  pub readonly pending: List<Schedule>,
  pub readonly outlook: Outlook,
}

// `start` is the first time that new orders may change.
pub fn Baseline.new(
  reservoir: Reservoir,
  horizon: Horizon,
  pending: [Schedule],
  start: Moment,
) -> Baseline {
  Baseline {
    reservoir,
    horizon,
    start,
    pending,
    outlook: pool.outlook(reservoir, horizon, pending),
  }
}

// Returns what the revised orders would do to the pool, and what that gains.
pub fn Baseline.judge(self, revised: [Schedule]) -> (Outlook, Gain) {
  outlook = pool.outlook(@reservoir, @horizon, revised)
  (outlook, @gain_of(revised, outlook))
}

pub spec fn Baseline.is_meaningful(self, revised: [Schedule]) -> Bool {
  @judge(revised).1 is :meaningful
}

// The pool's level at one time, under each set of orders.
data Levels { pending_m: F64, revised_m: F64 }

fn Baseline.gain_of(self, revised: [Schedule], outlook: Outlook) -> Gain {
  if rises.first_breach(@reservoir, revised, @start) is not none { return :no_better }
  if not outlook.is_better_than(@outlook) { return :no_better }

  enough_m = least_gain(@reservoir) - outlook.rounding_m - @outlook.rounding_m
  var levels = Levels { pending_m: @horizon.level_m, revised_m: @horizon.level_m }
  var furthest_outside_m = @reservoir.miss(@horizon.level_m)
  for step in pool.steady_steps_of(@reservoir, @horizon) {
    next = Levels {
      pending_m: levels.pending_m + step.rise(@reservoir, pool.spill_at(@pending, step.at)),
      revised_m: levels.revised_m + step.rise(@reservoir, pool.spill_at(revised, step.at)),
    }

    if largest_gain(@reservoir, levels, next) >= enough_m { return :meaningful }

    furthest_outside_m = max(furthest_outside_m, @reservoir.miss(next.revised_m))
    levels = next
  }

  if furthest_outside_m <= outlook.rounding_m { :meaningful } else { :too_small }
}

// Returns 1 cm, or the depth that all the gates pass in a quarter hour if that's less.
fn least_gain(reservoir: Reservoir) -> F64 {
  min(0.01, reservoir.capacity() * step_length.float_seconds() / reservoir.area_m2)
}

// Returns the most by which the revised level is less far outside the targets than the pending one,
// as both move on from `from` to `to` in straight lines. That's at the end, or on the way as the
// revised level crosses a target.
fn largest_gain(reservoir: Reservoir, from: Levels, to: Levels) -> F64 {
  var largest = reservoir.miss(to.pending_m) - reservoir.miss(to.revised_m)
  for target in [reservoir.low_m, reservoir.high_m] {
    if (from.revised_m < target) == (to.revised_m < target) { continue }
    share = (target - from.revised_m) / (to.revised_m - from.revised_m)
    pending_m = from.pending_m + share * (to.pending_m - from.pending_m)
    largest = max(largest, reservoir.miss(pending_m))
  }

  largest
}
