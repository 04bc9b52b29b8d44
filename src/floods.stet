// Plans for a reservoir with a river.
//
// The gates follow an operating rule, but stay within the banks. At each quarter hour, the plan
// looks ahead to see whether they could still open in time, given the rise limit and their holds.
// If not, it opens them as little as will do: first for the high target, and then for the flood
// top.
import ./ceilings { Ceiling }
import ./gates { Millimeters }
import ./horizons { Horizon }
import ./ladders { Ladder }
import ./moves { Spillway, first_where }
import ./pool { Step }
import ./reservoirs { Bounds, Reservoir, River }
import ./schedules { Schedule }

// To keep the flood top, the pool is drawn down to this share of the targets' range above the low
// one.
pub const least_margin = 0.001

// The openings that a plan wants from this time on. The holds and the rise limit still apply.
pub data Wish { at: Moment, openings: List<Millimeters> }

// What's to be planned for. `level_m` is the pool's level as the first of the `quarters` begins.
pub type Flood {
  reservoir: read Reservoir,
  river: River,
  ladder: Ladder,
  pending: [Schedule],
  start: Moment,
  level_m: F64,
  pub readonly quarters: List<List<Step>>,
}

pub fn Flood.new(
  reservoir: Reservoir,
  river: River,
  horizon: Horizon,
  pending: [Schedule],
  start: Moment,
) -> Flood {
  (level_m, quarters) = pool.quarters_from(reservoir, horizon, pending, start)
  Flood { reservoir, river, ladder: Ladder.of(reservoir, river), pending, start, level_m, quarters }
}

// The plan aims to stay `margin` of the targets' range inside each. `rule` gives the flow that the
// operating rule would spill in a quarter hour, from a level.
pub fn Flood.plan(self, margin: F64, rule: fn(Size, F64) -> F64) -> List<Wish> {
  range_m = @reservoir.high_m - @reservoir.low_m
  caps_m3s = List.filled(@quarters.size, @ladder.bankfull_m3s)
  aims = Bounds {
    low_m: @reservoir.low_m + margin * range_m,
    high_m: @reservoir.high_m - margin * range_m,
  }

  targets = Ceiling.new(@reservoir, @quarters, aims, caps_m3s)
  storage = Bounds { low_m: @reservoir.low_m + least_margin * range_m, high_m: @river.flood_top_m }
  top = Ceiling.new(@reservoir, @quarters, storage, caps_m3s)

  var spillway = Spillway.at(@reservoir, @ladder, @pending, @start)
  var wishes = List<Wish>(), level_m = @level_m
  for quarter, steps in @quarters {
    turn = Turn { ladder: @ladder, spillway, quarter, at: steps[0].at, level_m }
    position = turn.for_top(top, turn.for_targets(targets, @by_rule(turn, rule(quarter, level_m))))
    (wanted, move) = (spillway.wanted(position), turn.move_to(position))
    if wishes.last()?.openings != wanted { wishes.push(Wish { at: steps[0].at, openings: wanted }) }
    spillway.make(steps[0].at, move)
    for step in steps { level_m += step.rise(@reservoir, move.spill_m3s) }
  }

  wishes
}

// The gates stay while the rule's flow is less than a band away, as they do without a river.
fn Flood.by_rule(self, turn: Turn, wanted_m3s: F64) -> Int {
  share = (wanted_m3s - turn.spillway.standing_m3s()).abs() / @reservoir.capacity()
  is_below_band = @reservoir.gates.all(gate => share * F64(gate.travel_mm) < F64(gate.band_mm))
  if is_below_band { 0 } else { turn.spillway.nearest(turn.at, wanted_m3s) }
}

// One quarter hour's choice of a position on the ladder.
type Turn { ladder: read Ladder, spillway: read Spillway, quarter: Size, at: Moment, level_m: F64 }

fn Turn.move_to(self, position: Int) -> moves.Move { @spillway.move_to(@at, position) }

fn Turn.is_soon_enough(self, ceiling: Ceiling, position: Int) -> Bool {
  ceiling.is_soon_enough(@quarter, @level_m, @move_to(position))
}

fn Turn.drains_in(self, ceiling: Ceiling, position: Int) -> Size? {
  ceiling.drains_in(@quarter, @level_m, @move_to(position))
}

// Returns the narrowest position from `least` on that opens soon enough, or else the widest
// within the cap.
fn Turn.soon_enough(self, ceiling: Ceiling, least: Int, cap_m3s: F64) -> Int {
  most = @spillway.widest_within(@at, cap_m3s)
  if least >= most or @is_soon_enough(ceiling, least) { return min(least, most) }
  if least < 0 <= most and @is_soon_enough(ceiling, 0) { return 0 }
  if not @is_soon_enough(ceiling, most) { return most }
  first_where(least, most, position => @is_soon_enough(ceiling, position))
}

// Returns the widest position in this range that doesn't drain the pool, or else `least`.
fn Turn.off_the_floor(self, ceiling: Ceiling, least: Int, most: Int) -> Int {
  if least == most or @drains_in(ceiling, most) is none { return most }
  first_where(least, most, position => @drains_in(ceiling, position + 1) is not none)
}

fn Turn.for_targets(self, targets: Ceiling, by_rule: Int) -> Int {
  @off_the_floor(targets, -@ladder.widest(), @soon_enough(targets, by_rule, @ladder.bankfull_m3s))
}

// A hold may keep the gates open until the pool is below its low target. That's only accepted
// after a peak that would otherwise be over the flood top.
fn Turn.for_top(self, top: Ceiling, for_targets: Int) -> Int {
  cap_m3s = if @level_m > top.bounds.high_m { F64.infinity() } else { top.caps_m3s[@quarter] }
  needed = @soon_enough(top, for_targets, cap_m3s)
  harmless = @off_the_floor(top, min(for_targets, needed), needed)
  if harmless == needed { return needed }

  last = @drains_in(top, harmless + 1) else return harmless
  first_where(harmless, needed, position => {
    not top.is_topped_by(@quarter, last, @level_m, @move_to(position).spill_m3s)
  })
}
