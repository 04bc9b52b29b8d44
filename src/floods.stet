// Plans for a reservoir with a river.
//
// The gates follow an operating rule, but stay within the banks. At each quarter hour, the plan
// looks ahead to see whether they could still open in time, given the rise limit and their holds.
// If not, it opens them as little as will do: first for the high target, and then for the flood
// top.
//
// Each quarter hour has a cap on its spill, which starts at the banks. Where the plan takes the
// pool over the flood top, the caps are raised by the least that could prevent that, and that part
// is planned again. So each flood gets its own lowest peak.
import ./ceilings { Ceiling, Reach }
import ./gates { Millimeters }
import ./horizons { Horizon }
import ./ladders { Joining, Ladder, Ladders, first_where }
import ./moves { Move, Spillway }
import ./pool { Step, step_length }
import ./reservoirs { Bounds, Reservoir, River }
import ./rises
import ./schedules { Schedule }

// To keep the flood top, the pool is drawn down to this share of the targets' range above the low
// one.
pub const least_margin = 0.001

// A pool that's exactly at the flood top may be put over it by rounding, though by less than this.
const top_overshoot_m = 1e-9

// After this many tries at one flood, each makes room for twice as much water as the last.
const patient_tries = 8

// The openings that a plan wants from this time on. The holds and the rise limit still apply.
pub data Wish { at: Moment, openings: List<Millimeters> }

// What's to be planned for. `level_m` is the pool's level as the first of the `quarters` begins.
pub type Flood {
  reservoir: read Reservoir,
  river: River,
  ladders: Ladders,
  reaches: List<Reach>,
  pending: [Schedule],
  start: Moment,
  level_m: F64,
  pub readonly quarters: List<List<Step>>,
}

pub fn Flood.new(
  reservoir: Reservoir,
  river: River,
  horizon: Horizon,
  pending: [Schedule],
  start: Moment,
  joining: Joining = :evenly,
) -> Flood {
  (level_m, quarters) = pool.quarters_from(reservoir, horizon, pending, start)
  ladders = Ladders.of(reservoir, river, pending, start, joining)
  reaches = ceilings.reaches_in(reservoir, ladders, quarters)
  Flood { reservoir, river, ladders, reaches, pending, start, level_m, quarters }
}

// The plan aims to stay `margin` of the targets' range inside each. `rule` gives the flow that the
// operating rule would spill in a quarter hour, from a level, or none to leave the gates be.
pub fn Flood.plan(self, margin: F64, rule: fn(Size, F64) -> F64?) -> List<Wish> {
  range_m = @reservoir.high_m - @reservoir.low_m
  aims = Bounds {
    low_m: @reservoir.low_m + margin * range_m,
    high_m: @reservoir.high_m - margin * range_m,
  }

  storage = Bounds {
    low_m: @reservoir.low_m + least_margin * range_m,
    high_m: @river.flood_top_m + top_overshoot_m,
  }

  targets = Ceiling.new(@reservoir, @quarters, aims, @reaches)
  var top = Ceiling.new(@reservoir, @quarters, storage, @reaches, spare_m: margin * range_m)
  var trial = Trial {
    spillway: Spillway.at(@reservoir, @ladders, @pending, @start),
    marks: [Mark { level_m: @level_m, late_since: 0 }],
  }

  var tries = 0, furthest = 0
  while @go_on(edit trial, targets, top, rule) is some(shortfall) {
    tries = if shortfall.first > furthest { 1 } else { tries + 1 }
    furthest = max(furthest, shortfall.last)
    raised = @raise_caps(edit top, shortfall, haste: 2.0.powi(max(tries - patient_tries, 0)))
    from = trial.drawdown_before(raised)
    top.refresh(from, shortfall.last)
    trial.go_back(from, @quarters[from][0].at)
  }

  trial.wishes
}

// A plan in the making. `marks` has an entry for the start of each quarter hour that it has
// reached.
data Trial { spillway: Spillway, wishes: List<Wish> = [], marks: List<Mark> }

// From the quarter hour `late_since` on, no move could open the gates soon enough for the flood
// top.
data Mark { level_m: F64, late_since: Size }

// The water that didn't fit under the flood top in one such run of quarter hours.
data Shortfall { first: Size, last: Size, lost_m3: F64 }

// Plans on to the end of the next shortfall, or else of the horizon. Where a higher cap might have
// kept water from passing the flood top, that water is counted and taken out of the pool.
fn Flood.go_on(
  self,
  edit trial: Trial,
  targets: Ceiling,
  top: Ceiling,
  rule: fn(Size, F64) -> F64?,
) -> Shortfall? {
  var shortfall: Shortfall? = none
  for quarter in trial.marks.size - 1..@quarters.size {
    var mark = copy trial.marks[quarter]
    at = @quarters[quarter][0].at
    ladder = @ladders.at(at)
    turn = Turn { ladder, spillway: trial.spillway, quarter, at, level_m: mark.level_m }
    by_rule = @by_rule(turn, rule(quarter, mark.level_m))
    position = turn.for_top(top, turn.for_targets(targets, by_rule))
    move = turn.move_to(position)
    is_capped = mark.level_m <= top.bounds.high_m and top.is_capped(quarter)
    if mark.level_m > top.bounds.high_m or top.is_soon_enough(quarter, mark.level_m, move) {
      if shortfall is not none { break }
      mark.late_since = quarter + 1
    }

    for step in @quarters[quarter] {
      mark.level_m += step.rise(@reservoir, move.spill_m3s)
      if is_capped and mark.level_m > top.bounds.high_m {
        lost_m3 =
          (shortfall?.lost_m3 else 0.0) + (mark.level_m - @river.flood_top_m) * @reservoir.area_m2
        shortfall = Shortfall { first: min(mark.late_since, quarter), last: quarter, lost_m3 }
        mark.level_m = @river.flood_top_m
      }
    }

    trial.make(at, position, move, mark)
  }

  shortfall
}

fn Trial.make(edit self, at: Moment, position: Int, move: Move, next: Mark) {
  openings = @spillway.wanted(at, position)
  if @wishes.last()?.openings != openings { @wishes.push(Wish { at, openings }) }
  @spillway.make(at, move)
  @marks.push(next)
}

// Returns when the pool began to fall toward this quarter hour. Higher caps may put that water to
// better use.
fn Trial.drawdown_before(self, quarter: Size) -> Size {
  var first = quarter
  while first > 0 and @marks[first - 1].level_m > @marks[first].level_m { first -= 1 }
  first
}

fn Trial.go_back(edit self, quarter: Size, at: Moment) {
  @wishes.truncate(@wishes.partition_point(wish => wish.at < at))
  @spillway.go_back(at)
  @marks.truncate(quarter + 1)
}

// Raises a shortfall's caps to the lowest rung that could pass its water, and those of the hours
// before it so that the rise limit lets the gates get there. Returns the first that may have
// changed.
fn Flood.raise_caps(self, edit top: Ceiling, shortfall: Shortfall, haste: F64) -> Size {
  var (first, last) = (shortfall.first, shortfall.last)
  var cap_m3s = @ladder_in(last).lowest_spill_where(spill_m3s => {
    top.gain_m3s(first, last, spill_m3s) * step_length.float_seconds() >= shortfall.lost_m3 * haste
  })

  top.raise(first, last, cap_m3s)
  loop {
    cap_m3s -= @reaches[first].pace_m3s
    if first == 0 or cap_m3s <= @reaches[first - 1].bankfull_m3s { return first }
    (first, last) = (max(first - rises.window_quarters, 0), first - 1)
    top.raise(first, last, @ladder_in(last).lowest_spill_where(spill_m3s => spill_m3s >= cap_m3s))
  }
}

fn Flood.ladder_in(self, quarter: Size) -> read Ladder { @ladders.at(@quarters[quarter][0].at) }

// The gates stay while the rule's flow is less than a band away, as they do without a river.
fn Flood.by_rule(self, turn: Turn, wanted: F64?) -> Int {
  wanted_m3s = wanted else return 0
  share = (wanted_m3s - turn.spillway.standing_m3s()).abs() / @reservoir.free_capacity(turn.at)
  is_below_band = @reservoir.gates.all(gate => {
    gate.is_locked_at(turn.at) or share * F64(gate.travel_mm) < F64(gate.band_mm)
  })

  if is_below_band { 0 } else { turn.spillway.nearest(turn.at, wanted_m3s) }
}

// One quarter hour's choice of a position on the ladder.
type Turn { ladder: read Ladder, spillway: read Spillway, quarter: Size, at: Moment, level_m: F64 }

fn Turn.move_to(self, position: Int) -> Move { @spillway.move_to(@at, position) }

fn Turn.is_soon_enough(self, ceiling: Ceiling, position: Int) -> Bool {
  ceiling.is_soon_enough(@quarter, @level_m, @move_to(position))
}

fn Turn.goes_below_floor_in(self, ceiling: Ceiling, position: Int) -> Size? {
  ceiling.goes_below_floor_in(@quarter, @level_m, @move_to(position))
}

// Returns the narrowest position from `least` on that opens soon enough, or else the widest
// within the cap.
fn Turn.soon_enough(self, ceiling: Ceiling, least: Int, cap_m3s: F64) -> Int {
  if @spillway.is_within(@at, least, cap_m3s) and @is_soon_enough(ceiling, least) { return least }

  most = @spillway.widest_within(@at, cap_m3s)
  if least >= most { return most }
  if least < 0 <= most and @is_soon_enough(ceiling, 0) { return 0 }
  if not @is_soon_enough(ceiling, most) { return most }
  first_where(least, most, position => @is_soon_enough(ceiling, position))
}

// Returns the widest position in this range that keeps the pool off the floor, or else `least`.
fn Turn.off_the_floor(self, ceiling: Ceiling, least: Int, most: Int) -> Int {
  if least == most or @goes_below_floor_in(ceiling, most) is none { return most }
  first_where(least, most, position => @goes_below_floor_in(ceiling, position + 1) is not none)
}

fn Turn.for_targets(self, targets: Ceiling, by_rule: Int) -> Int {
  @off_the_floor(targets, -@ladder.widest(), @soon_enough(targets, by_rule, @ladder.bankfull_m3s))
}

// Nothing is held back for the river while the pool is over the flood top.
fn Turn.cap_m3s(self, top: Ceiling) -> F64 {
  if @level_m > top.bounds.high_m { F64.infinity() } else { top.caps_m3s[@quarter] }
}

// A hold may keep the gates open until the pool is below its low target. That's only accepted
// after a peak that would otherwise be over the flood top.
fn Turn.for_top(self, top: Ceiling, for_targets: Int) -> Int {
  needed = @soon_enough(top, for_targets, @cap_m3s(top))
  harmless = @off_the_floor(top, min(for_targets, needed), needed)
  if harmless == needed { return needed }

  last = @goes_below_floor_in(top, harmless + 1) else return harmless
  first_where(harmless, needed, position => {
    not top.is_topped_by(@quarter, last, @level_m, @move_to(position).spill_m3s)
  })
}
