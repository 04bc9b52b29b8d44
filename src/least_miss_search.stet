// Searches for the simple plan that does best overall, among those that keep the pool within given
// levels. A simple plan moves the gates at the same times, a whole hold apart.
//
// It follows every such plan forward, a quarter hour at a time. Of those that reach nearly the same
// level with the same setting, it only goes on with the best so far. Levels are never rounded, so a
// plan that it returns does keep within the given ones.
import ./horizons { Horizon }
import ./pool { Step }
import ./reservoirs { Bounds, Reservoir }
import ./schedules { Schedule }
import ./searching { Setting, longest_hold, movable_in, with_slack }
import ./spreads

// The search tells this many flows apart, and this many levels. It makes do with fewer where it
// would otherwise work out more than about `most_work` levels, as for a forecast of weeks.
const most_flows = 128.0
const most_levels = 512.0
const most_work = 1e9

// These only settle near ties. A move costs as much as an hour at 1 cm outside the targets, and a
// pool that has used up the margin for forecast noise counts as 1 cm outside them.
const move_cost = 0.01 * 0.01 * 3600.0
const no_margin_m = 0.01

// Returns a setting for each quarter hour from `start` on, or none if no plan is found. `margin_m`
// is how far inside the targets a plan would rather stay.
pub fn plan(
  reservoir: Reservoir,
  horizon: Horizon,
  pending: [Schedule],
  start: Moment,
  within: Bounds,
  margin_m: F64,
) -> List<Setting>? {
  allowed = with_slack(within)
  if not allowed.has(horizon.level_m) { return none }

  (level_m, quarters) = pool.quarters_from(reservoir, horizon, pending, start)
  past = pending.map(schedule => schedule.before(start))
  hold = try longest_hold(movable_in(past, horizon))
  full_work = most_flows * most_levels * F64(quarters.size) * F64(min(hold, quarters.size) + 8)
  fineness = min((most_work / full_work).sqrt(), 1.0)
  settings = spreads.settings(reservoir, past, start, horizon, count_of(most_flows * fineness))

  viable = try viable_levels(reservoir, quarters, settings, allowed)
  if not viable[0].has(level_m) { return none }

  cells = count_of(most_levels * fineness)
  search = LeastMissSearch { reservoir, quarters, settings, hold, allowed, viable, cells, margin_m }

  search.plan_from(level_m)
}

fn count_of(number: F64) -> Int {
  number.ceil().to_int() else panic("it's a few hundred at most")
}

// Returns the levels from which gates with no holds could keep the pool in `allowed`, as each
// quarter hour begins and after the last. Returns none if at some time there are none.
fn viable_levels(
  reservoir: Reservoir,
  quarters: [List<Step>],
  settings: [Setting],
  allowed: Bounds,
) -> List<Bounds>? {
  var viable: List<Bounds> = [allowed], levels = allowed
  for at, steps in reverse quarters {
    var least_m3s = F64.infinity(), most_m3s = 0.0
    for setting in settings {
      if setting.first > at { continue }
      (least_m3s, most_m3s) = (min(least_m3s, setting.flow), max(most_m3s, setting.flow))
    }

    for step in reverse steps {
      levels.low_m = max(levels.low_m - step.rise(reservoir, least_m3s), allowed.low_m)
      levels.high_m = min(levels.high_m - step.rise(reservoir, most_m3s), allowed.high_m)
      if levels.low_m > levels.high_m { return none }
    }

    viable.push(levels)
  }

  viable.reversed()
}

// The allowed levels are cut into `cells`. `hold` is in quarter hours, and the first setting is the
// one that the gates stand at.
type LeastMissSearch {
  reservoir: read Reservoir,
  quarters: [List<Step>],
  settings: [Setting],
  hold: Int,
  allowed: Bounds,
  viable: [Bounds],
  cells: Int,
  margin_m: F64,
}

// A plan so far. Its last move was to `setting`, at the quarter hour `moved`, and it was until then
// the plan at position `earlier` among that quarter hour's leaders. `moved` is -1 if there's none.
data Plan { level_m: F64, cost: F64, setting: i32, moved: i32, earlier: i32 }

const no_plan = Plan { level_m: 0.0, cost: F64.infinity(), setting: 0, moved: -1, earlier: 0 }

fn Plan.is_any(self) -> Bool { @cost < no_plan.cost }

// Rounding doesn't settle a tie.
fn is_less(cost: F64, other: F64) -> Bool { cost * (1.0 + 1e-9) < other }

// The plans that are at one setting, and whose hold is over. Their levels all change alike, so
// their cells move with them, round a ring: so far by `drift_m`.
data Lane { plans: List<Plan>, drift_m: F64 = 0.0 }

// How far a setting has raised the pool by the end of a step.
data Rise { total_m: F64, seconds: F64 }

// Some quarter hours at one setting. It's only allowed from the levels in `from`, and costs nothing
// from those in `free_from`.
data Stretch { rises: List<Rise>, rise_m: F64, from: Bounds, free_from: Bounds }

fn LeastMissSearch.plan_from(self, level_m: F64) -> List<Setting>? {
  end = @quarters.size
  var lanes = @settings.map(_ => Lane { plans: List.filled(@cells + 1, no_plan) })
  lanes[0].plans[@cell(level_m)] = Plan { ..no_plan, level_m, cost: 0.0 }

  // For each quarter hour, the best plan in each cell that's free to move then.
  var leaders: List<List<Plan>> = [@leaders_of(lanes)]
  for at in 1..=end {
    for i, edit lane in lanes {
      @keep_setting(edit lane, @stretch(@settings[i], at - 1, at))

      // These are the moves whose holds end now. The horizon's end cuts the last ones short.
      last = if at == end { end - 1 } else { at - @hold }
      for moved in max(at - @hold, @settings[i].first)..=last {
        @join(edit lane, i, leaders[moved], moved, at)
      }
    }

    leaders.push(@leaders_of(lanes))
  }

  var best = no_plan
  for other in leaders[end] {
    if is_less(other.cost, best.cost) { best = other }
  }

  if not best.is_any() { return none }
  var chosen = List.filled(end, 0), until = end
  while best.moved >= 0 {
    chosen[best.moved..until].fill(best.setting)
    (until, best) = (best.moved, leaders[best.moved][best.earlier])
  }

  chosen.map(i => @settings[i])
}

fn LeastMissSearch.cell_m(self) -> F64 { (@allowed.high_m - @allowed.low_m) / F64(@cells) }

// Returns a place in a ring that has one more than the cells. Their edges are offset by an odd
// amount, so that rounding doesn't decide which side of one a round level is on.
fn LeastMissSearch.cell(self, level_m: F64) -> Int {
  place = (level_m - @allowed.low_m) / @cell_m() + 0.381966
  (place.floor().to_int() else panic("the level is within a few rings")).floor_mod(@cells + 1)
}

fn LeastMissSearch.stretch(self, setting: Setting, first: Int, end: Int) -> Stretch {
  var rises = List<Rise>(), rise_m = 0.0, least_m = F64.infinity(), most_m = -F64.infinity()
  for steps in @quarters[first..end] {
    for step in steps {
      rise_m += step.rise(@reservoir, setting.flow)
      rises.push(Rise { total_m: rise_m, seconds: step.seconds })
      (least_m, most_m) = (min(least_m, rise_m), max(most_m, rise_m))
    }
  }

  Stretch {
    rises,
    rise_m,
    from: Bounds {
      low_m: max(@allowed.low_m - least_m, @viable[end].low_m - rise_m),
      high_m: min(@allowed.high_m - most_m, @viable[end].high_m - rise_m),
    },
    free_from: Bounds {
      low_m: @reservoir.low_m + @margin_m - least_m,
      high_m: @reservoir.high_m - @margin_m - most_m,
    },
  }
}

// Returns the `miss` that an Outlook would have for this stretch, and a little for the margin.
fn LeastMissSearch.cost(self, stretch: Stretch, from_m: F64) -> F64 {
  if stretch.free_from.has(from_m) { return 0.0 }

  weight = no_margin_m / @margin_m
  var cost = 0.0
  for rise in stretch.rises {
    level_m = from_m + rise.total_m
    outside_m = max(level_m - @reservoir.high_m, @reservoir.low_m - level_m)
    in_margin_m = (outside_m + @margin_m).clamp(0.0, @margin_m)
    cost += (max(outside_m, 0.0).powi(2) + (weight * in_margin_m).powi(2)) * rise.seconds
  }

  cost
}

fn LeastMissSearch.keep_setting(self, edit lane: Lane, stretch: Stretch) {
  ring_m = @cell_m() * F64(@cells + 1)
  lane.drift_m -= stretch.rise_m
  lane.drift_m -= (lane.drift_m / ring_m).floor() * ring_m
  for edit plan in lane.plans {
    if not plan.is_any() { continue }
    if stretch.from.has(plan.level_m) {
      plan.cost += @cost(stretch, plan.level_m)
      plan.level_m += stretch.rise_m
    } else {
      plan = no_plan
    }
  }
}

// Adds the plans that moved to the lane's setting at the quarter hour `moved`, and are free at
// `at`.
fn LeastMissSearch.join(self, edit lane: Lane, setting: Int, leaders: [Plan], moved: Int, at: Int) {
  stretch = @stretch(@settings[setting], moved, at)
  for earlier, leader in leaders {
    if not stretch.from.has(leader.level_m) { continue }
    level_m = leader.level_m + stretch.rise_m
    edit rival = lane.plans[@cell(level_m + lane.drift_m)]
    if not is_less(leader.cost + move_cost, rival.cost) { continue }

    cost = leader.cost + move_cost + @cost(stretch, leader.level_m)
    if is_less(cost, rival.cost) {
      rival = Plan {
        level_m,
        cost,
        setting: i32(setting),
        moved: i32(moved),
        earlier: i32(earlier),
      }
    }
  }
}

fn LeastMissSearch.leaders_of(self, lanes: [Lane]) -> List<Plan> {
  var best = List.filled(@cells + 1, no_plan)
  for lane in lanes {
    for plan in lane.plans {
      if not plan.is_any() { continue }
      edit rival = best[@cell(plan.level_m)]
      if is_less(plan.cost, rival.cost) { rival = plan }
    }
  }

  best.filter(plan => plan.is_any())
}
