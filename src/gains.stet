// Says whether new orders gain enough for the pool or the river to be worth the desk's time.
import ./draining { Drain }
import ./flooding { Flooding, Overflow, outflow_at }
import ./horizons { Horizon }
import ./pool { Outlook, step_length }
import ./reservoirs { Bounds, Reservoir, River }
import ./rises
import ./schedules { Schedule }

// `no_better` is for orders that don't do better overall, or only by rounding.
pub type Gain = worse | no_better | too_small | meaningful

// What orders are judged by, in order of importance. Without a river, only the last applies.
pub type Measure = rise_limit | flood_top | draining | banks | targets

// What orders would do, and what that gains by the measure that decides.
pub data Judgement { outlook: Outlook, flooding: Flooding?, measure: Measure, gain: Gain }

// The pending orders and what they would do, which new ones are measured against.
pub type Baseline {
  reservoir: Reservoir,
  horizon: Horizon,
  start: Moment,
  breaks_rise_limit: Bool,
  pub readonly pending: List<Schedule>,
  pub readonly outlook: Outlook,
  pub readonly flooding: Flooding?,
}

// `start` is the first time that new orders may change.
pub fn Baseline.new(
  reservoir: Reservoir,
  horizon: Horizon,
  pending: [Schedule],
  start: Moment,
) -> Baseline {
  Baseline {
    reservoir,
    horizon,
    start,
    breaks_rise_limit: rises.first_breach(reservoir, pending, start) is not none,
    pending,
    outlook: pool.outlook(reservoir, horizon, pending),
    flooding: Flooding.of(reservoir, horizon, pending, start),
  }
}

pub fn Baseline.judge(self, revised: [Schedule]) -> Judgement {
  outlook = pool.outlook(@reservoir, @horizon, revised)
  flooding = Flooding.of(@reservoir, @horizon, revised, @start)
  (measure, gain) = @decide(revised, outlook, flooding)
  Judgement { outlook, flooding, measure, gain }
}

pub spec fn Baseline.is_meaningful(self, revised: [Schedule]) -> Bool {
  @judge(revised).gain is :meaningful
}

// The first measure by which the orders are meaningful or worse decides.
fn Baseline.decide(
  self,
  revised: [Schedule],
  outlook: Outlook,
  flooding: Flooding?,
) -> (Measure, Gain) {
  by_targets = @pool_gain(@reservoir.targets(), revised, outlook, @outlook)
  (some(river), some(new), some(as_is)) =
    (@reservoir.river, flooding, @flooding) else return (:targets, by_targets)

  if rises.first_breach(@reservoir, revised, @start) is not none { return (:rise_limit, :worse) }
  if @breaks_rise_limit { return (:rise_limit, :meaningful) }

  by_top = @pool_gain(river.under_top(), revised, new.top, as_is.top)
  if by_top is :meaningful | :worse { return (:flood_top, by_top) }

  by_drain = @drain_gain(revised, outlook, new.drain, as_is.drain)
  if by_drain is :meaningful | :worse { return (:draining, by_drain) }

  by_banks = @river_gain(river, revised, new.overflow, as_is.overflow)
  if by_banks is :meaningful | :worse { return (:banks, by_banks) }

  if by_targets is :meaningful { return (:targets, by_targets) }
  if by_top is :too_small { return (:flood_top, by_top) }
  if by_drain is :too_small { return (:draining, by_drain) }
  if by_banks is :too_small { return (:banks, by_banks) }
  (:targets, by_targets)
}

// Draining less has to make the least gain for the targets, though they may lose by it overall.
fn Baseline.drain_gain(
  self,
  revised: [Schedule],
  outlook: Outlook,
  new: Drain,
  as_is: Drain,
) -> Gain {
  if as_is.is_less_than(new) { return :worse }
  if not new.is_less_than(as_is) { return :no_better }

  rounding_m = outlook.rounding_m + @outlook.rounding_m
  if @makes_least_gain(@reservoir.targets(), revised, rounding_m) {
    :meaningful
  } else {
    :too_small
  }
}

fn Baseline.river_gain(
  self,
  river: River,
  revised: [Schedule],
  new: Overflow,
  as_is: Overflow,
) -> Gain {
  if as_is.is_better_than(new) { return :worse }
  if not new.is_better_than(as_is) { return :no_better }
  if new.peak_m3s == 0.0 { return :meaningful }

  enough_m3s = river.bank_m3s / 10.0 - 2.0 * @reservoir.rounding_m3s()
  for step in pool.steady_steps_of(@reservoir, @horizon) {
    gain_m3s = @reservoir.over_banks(outflow_at(@reservoir, @pending, step.at))
      - @reservoir.over_banks(outflow_at(@reservoir, revised, step.at))
    if gain_m3s >= enough_m3s { return :meaningful }
  }

  :too_small
}

fn Baseline.pool_gain(
  self,
  bounds: Bounds,
  revised: [Schedule],
  new: Outlook,
  as_is: Outlook,
) -> Gain {
  if as_is.is_better_than(new) { return :worse }
  if not new.is_better_than(as_is) { return :no_better }

  if max(bounds.miss(new.lowest_m), bounds.miss(new.highest_m)) <= new.rounding_m {
    return :meaningful
  }

  if @makes_least_gain(bounds, revised, new.rounding_m + as_is.rounding_m) {
    :meaningful
  } else {
    :too_small
  }
}

// The pool's level at one time, under each set of orders.
data LevelPair { pending_m: F64, revised_m: F64 }

// True if at some time the orders leave the pool less far outside the bounds by the least gain.
fn Baseline.makes_least_gain(self, bounds: Bounds, revised: [Schedule], rounding_m: F64) -> Bool {
  enough_m = least_gain(@reservoir) - rounding_m
  var levels = LevelPair { pending_m: @horizon.level_m, revised_m: @horizon.level_m }
  for step in pool.steady_steps_of(@reservoir, @horizon) {
    next = LevelPair {
      pending_m: levels.pending_m + step.rise(@reservoir, pool.spill_at(@pending, step.at)),
      revised_m: levels.revised_m + step.rise(@reservoir, pool.spill_at(revised, step.at)),
    }

    if largest_gain(bounds, levels, next) >= enough_m { return true }
    levels = next
  }

  false
}

// Returns 1 cm, or the depth that all the gates pass in a quarter hour if that's less.
fn least_gain(reservoir: Reservoir) -> F64 {
  min(0.01, reservoir.capacity() * step_length.float_seconds() / reservoir.area_m2)
}

// Returns the most by which the revised level is less far outside the bounds than the pending one,
// as both move on from `from` to `to` in straight lines. That's at the end, or on the way as the
// revised level crosses a bound.
fn largest_gain(bounds: Bounds, from: LevelPair, to: LevelPair) -> F64 {
  var largest = bounds.miss(to.pending_m) - bounds.miss(to.revised_m)
  for bound in [bounds.low_m, bounds.high_m] {
    if (from.revised_m < bound) == (to.revised_m < bound) { continue }
    share = (bound - from.revised_m) / (to.revised_m - from.revised_m)
    pending_m = from.pending_m + share * (to.pending_m - from.pending_m)
    largest = max(largest, bounds.miss(pending_m))
  }

  largest
}
