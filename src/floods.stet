// Plans for a reservoir with a river.
//
// The gates follow an operating rule, but stay within the banks. At each quarter hour, the plan
// looks ahead to see whether they could still open in time, given the rise limit and their holds.
// If not, it opens them as little as will do: first for the high target, and then for the flood
// top.
//
// Each quarter hour has a cap on its spill, which starts at the banks. Where a trial of the plan
// takes the pool over the flood top, the caps are raised by the least that could prevent that, and
// it's tried again. So each flood gets its own lowest peak.
import ./ceilings { Ceiling }
import ./gates { Millimeters }
import ./horizons { Horizon }
import ./ladders { Ladder, first_where }
import ./moves { Move, Spillway }
import ./pool { Step, step_length }
import ./reservoirs { Bounds, Reservoir, River }
import ./schedules { Schedule }
import ./rises

// To keep the flood top, the pool is drawn down to this share of the targets' range above the low
// one.
pub const least_margin = 0.001

// A pool that's exactly at the flood top may be put over it by rounding, though by less than this.
const rounding_m = 1e-9

// After this many trials, each one raises the caps by twice as much as the last.
const patient_rounds = 8

// The openings that a plan wants from this time on. The holds and the rise limit still apply.
pub data Wish { at: Moment, openings: List<Millimeters> }

// What's to be planned for. `level_m` is the pool's level as the first of the `quarters` begins.
pub type Flood {
  reservoir: read Reservoir,
  river: River,
  ladder: Ladder,
  pending: [Schedule],
  start: Moment,
  level_m: F64,
  pub readonly quarters: List<List<Step>>,
}

pub fn Flood.new(
  reservoir: Reservoir,
  river: River,
  horizon: Horizon,
  pending: [Schedule],
  start: Moment,
) -> Flood {
  (level_m, quarters) = pool.quarters_from(reservoir, horizon, pending, start)
  Flood { reservoir, river, ladder: Ladder.of(reservoir, river), pending, start, level_m, quarters }
}

// The plan aims to stay `margin` of the targets' range inside each. `rule` gives the flow that the
// operating rule would spill in a quarter hour, from a level, or none to leave the gates be.
pub fn Flood.plan(self, margin: F64, rule: fn(Size, F64) -> F64?) -> List<Wish> {
  range_m = @reservoir.high_m - @reservoir.low_m
  aims = Bounds {
    low_m: @reservoir.low_m + margin * range_m,
    high_m: @reservoir.high_m - margin * range_m,
  }

  storage = Bounds {
    low_m: @reservoir.low_m + least_margin * range_m,
    high_m: @river.flood_top_m + rounding_m,
  }

  var caps_m3s = List.filled(@quarters.size, @ladder.bankfull_m3s), round = 0
  targets = Ceiling.new(@reservoir, @quarters, aims, caps_m3s)
  loop {
    trial = @trial(targets, Ceiling.new(@reservoir, @quarters, storage, copy caps_m3s, spare_m: margin * range_m), rule)
    if trial.shortfalls.is_empty() { return trial.wishes }

    round += 1
    haste = 2.0.powi(max(round - patient_rounds, 0))
    for shortfall in trial.shortfalls { @raise_caps(edit caps_m3s, shortfall, haste) }
    @lead_up(edit caps_m3s)
  }
}

// The water that didn't fit under the flood top, in a run of quarter hours for which the gates
// couldn't open soon enough.
data Shortfall { first: Size, last: Size, lost_m3: F64 }

// The wishes are only sound if there's no shortfall.
data Trial { wishes: List<Wish> = [], shortfalls: List<Shortfall> = [] }

// Where a higher cap might have kept water from passing the flood top, that water is taken out of
// the pool. So one flood's shortfall doesn't count toward the next one's.
fn Flood.trial(self, targets: Ceiling, top: Ceiling, rule: fn(Size, F64) -> F64?) -> Trial {
  var spillway = Spillway.at(@reservoir, @ladder, @pending, @start)
  var trial = Trial {}, level_m = @level_m, late_since = 0
  for quarter, steps in @quarters {
    turn = Turn { ladder: @ladder, spillway, quarter, at: steps[0].at, level_m }
    position = turn.for_top(top, turn.for_targets(targets, @by_rule(turn, rule(quarter, level_m))))
    (wanted, move) = (spillway.wanted(position), turn.move_to(position))
    is_capped = turn.cap_m3s(top) < @reservoir.capacity()
    if level_m > top.bounds.high_m or top.is_soon_enough(quarter, level_m, move) {
      late_since = quarter + 1
    }

    if trial.wishes.last()?.openings != wanted {
      trial.wishes.push(Wish { at: steps[0].at, openings: wanted })
    }

    spillway.make(steps[0].at, move)
    for step in steps {
      level_m += step.rise(@reservoir, move.spill_m3s)
      if is_capped and level_m > top.bounds.high_m {
        trial.lose(
          min(late_since, quarter),
          quarter,
          (level_m - @river.flood_top_m) * @reservoir.area_m2,
        )
        level_m = @river.flood_top_m
      }
    }
  }

  trial
}

fn Trial.lose(edit self, first: Size, last: Size, lost_m3: F64) {
  if @shortfalls.last()?.first != first {
    @shortfalls.push(Shortfall { first, last, lost_m3: 0.0 })
  }

  edit shortfall = @shortfalls[@shortfalls.size - 1]
  shortfall.last = last
  shortfall.lost_m3 += lost_m3
}

// Raises a shortfall's caps to the lowest rung that could pass its water.
fn Flood.raise_caps(self, edit caps_m3s: List<F64>, shortfall: Shortfall, haste: F64) {
  edit raised = caps_m3s[shortfall.first..=shortfall.last]
  least_m3s = @ladder.lowest_spill_where(spill_m3s => {
    raised.sum(cap_m3s => max(spill_m3s - cap_m3s, 0.0)) * step_length.float_seconds()
      >= shortfall.lost_m3 * haste
  })

  for edit cap_m3s in raised { cap_m3s = max(cap_m3s, least_m3s) }
}

// Raises the caps in the hours before a high one, so that the rise limit lets the gates reach it.
fn Flood.lead_up(self, edit caps_m3s: List<F64>) {
  (pace_m3s, quarters) = (rises.pace(@reservoir), rises.window.seconds() / step_length.seconds())
  for later in reverse 1..caps_m3s.size {
    if caps_m3s[later] - pace_m3s <= @ladder.bankfull_m3s { continue }
    least_m3s = @ladder.lowest_spill_where(spill_m3s => spill_m3s >= caps_m3s[later] - pace_m3s)
    for edit cap_m3s in caps_m3s[max(later - quarters, 0)..later] {
      cap_m3s = max(cap_m3s, least_m3s)
    }
  }
}

// The gates stay while the rule's flow is less than a band away, as they do without a river.
fn Flood.by_rule(self, turn: Turn, wanted: F64?) -> Int {
  wanted_m3s = wanted else return 0
  share = (wanted_m3s - turn.spillway.standing_m3s()).abs() / @reservoir.capacity()
  is_below_band = @reservoir.gates.all(gate => share * F64(gate.travel_mm) < F64(gate.band_mm))
  if is_below_band { 0 } else { turn.spillway.nearest(turn.at, wanted_m3s) }
}

// One quarter hour's choice of a position on the ladder.
type Turn { ladder: read Ladder, spillway: read Spillway, quarter: Size, at: Moment, level_m: F64 }

fn Turn.move_to(self, position: Int) -> Move { @spillway.move_to(@at, position) }

fn Turn.is_soon_enough(self, ceiling: Ceiling, position: Int) -> Bool {
  ceiling.is_soon_enough(@quarter, @level_m, @move_to(position))
}

fn Turn.drains_in(self, ceiling: Ceiling, position: Int) -> Size? {
  ceiling.drains_in(@quarter, @level_m, @move_to(position))
}

// Returns the narrowest position from `least` on that opens soon enough, or else the widest
// within the cap.
fn Turn.soon_enough(self, ceiling: Ceiling, least: Int, cap_m3s: F64) -> Int {
  most = @spillway.widest_within(@at, cap_m3s)
  if least >= most or @is_soon_enough(ceiling, least) { return min(least, most) }
  if least < 0 <= most and @is_soon_enough(ceiling, 0) { return 0 }
  if not @is_soon_enough(ceiling, most) { return most }
  first_where(least, most, position => @is_soon_enough(ceiling, position))
}

// Returns the widest position in this range that doesn't drain the pool, or else `least`.
fn Turn.off_the_floor(self, ceiling: Ceiling, least: Int, most: Int) -> Int {
  if least == most or @drains_in(ceiling, most) is none { return most }
  first_where(least, most, position => @drains_in(ceiling, position + 1) is not none)
}

fn Turn.for_targets(self, targets: Ceiling, by_rule: Int) -> Int {
  @off_the_floor(targets, -@ladder.widest(), @soon_enough(targets, by_rule, @ladder.bankfull_m3s))
}

// Nothing is held back for the river while the pool is over the flood top.
fn Turn.cap_m3s(self, top: Ceiling) -> F64 {
  if @level_m > top.bounds.high_m { F64.infinity() } else { top.caps_m3s[@quarter] }
}

// A hold may keep the gates open until the pool is below its low target. That's only accepted
// after a peak that would otherwise be over the flood top.
fn Turn.for_top(self, top: Ceiling, for_targets: Int) -> Int {
  needed = @soon_enough(top, for_targets, @cap_m3s(top))
  harmless = @off_the_floor(top, min(for_targets, needed), needed)
  if harmless == needed { return needed }

  last = @drains_in(top, harmless + 1) else return harmless
  first_where(harmless, needed, position => {
    not top.is_topped_by(@quarter, last, @level_m, @move_to(position).spill_m3s)
  })
}
