// The operating rule is to spill the mean inflow of the coming hours, plus what would bring the
// pool to its aim in that time, but only as far as that keeps the pool inside a safe corridor. A
// long view gives few moves, and a short one follows a sharp flood, so the planner tries several.
//
// The rule doesn't foresee that a move starts a hold, and it knows nothing of a river's limits.
import ./horizons { Horizon }
import ./pool { Step, step_length }
import ./reservoirs { Reservoir }
import ./schedules { Schedule }

// `look_ahead` is how far ahead the rule aims, and `guard` is how far it watches the corridor.
pub data Rule { look_ahead: Duration, guard: Duration }

// The longest views come first, so they win a tie.
pub const usual_rules: List<Rule> = [24h, 12h, 8h, 4h, 2h].flat_map(
  look_ahead => [12h, 4h, 1h].map(guard => Rule { look_ahead, guard })
)

// The corridor stays this share of the targets' range away from each, as room for forecast noise.
pub const margin = 0.1

// What the operating rule needs to know of a horizon. `corridor` has an entry for the end of each
// step, and `totals_m3` has the net inflow before each step and after the last.
pub type Course {
  pub readonly reservoir: Reservoir,
  pub readonly horizon: Horizon,
  pub readonly steps: List<Step>,
  corridor: List<Waypoint>,
  totals_m3: List<F64>,
}

// The corridor at one time.
data Waypoint { floor_m: F64, aim_m: F64, ceiling_m: F64 }

pub fn Course.new(reservoir: Reservoir, horizon: Horizon, pending: [Schedule]) -> Course {
  steps = pool.steps_of(reservoir, horizon)
  var totals_m3: List<F64> = [0.0]
  for i, step in steps { totals_m3.push(totals_m3[i] + step.net_inflow_m3) }
  Course { reservoir, horizon, corridor: corridor_of(reservoir, steps, pending), steps, totals_m3 }
}

// The ceiling drops before a flood that's more than the gates can pass, and the floor rises before
// the pool would drain with all closed that can be. The aim is midway between the targets, where
// those allow.
fn corridor_of(reservoir: Reservoir, steps: [Step], pending: [Schedule]) -> List<Waypoint> {
  room = (reservoir.high_m - reservoir.low_m) * margin
  bottom = reservoir.low_m + room
  top = reservoir.high_m - room
  var corridor = List<Waypoint>(), ceiling_m = top, floor_m = bottom
  for step in reverse steps {
    aim_m = ((bottom + top) / 2.0).clamp(floor_m, ceiling_m)
    corridor.push(Waypoint { floor_m, aim_m, ceiling_m })
    least_m3s = pool.locked_spill_at(pending, step.at)
    most_m3s = least_m3s + reservoir.free_capacity(step.at)
    ceiling_m = (ceiling_m - step.rise(reservoir, most_m3s)).clamp(bottom, top)
    floor_m = (floor_m - step.rise(reservoir, least_m3s)).clamp(bottom, ceiling_m)
  }

  corridor.reversed()
}

// Returns the last of the steps that lie within `span` of step `first`.
fn Course.last_step(self, first: Size, span: Duration) -> Size {
  min(first + span.seconds() / step_length.seconds(), @steps.size) - 1
}

// Returns the steady spill from step `first` through `last` that lowers the pool by `drop_m`.
fn Course.flow_to_drop(self, first: Size, last: Size, drop_m: F64) -> F64 {
  seconds = (@steps[last].at - @steps[first].at).float_seconds() + @steps[last].seconds
  (@totals_m3[last + 1] - @totals_m3[first] + drop_m * @reservoir.area_m2) / seconds
}

// Returns the flow that the operating rule would spill in step `i`, from this level.
pub fn Course.wanted_flow(self, i: Size, level_m: F64, rule: Rule) -> F64 {
  last = @last_step(i, rule.look_ahead)
  excess_m3 = (level_m - @corridor[last].aim_m) * @reservoir.area_m2
  steady = @flow_to_drop(i, last, 0.0) + excess_m3 / rule.look_ahead.float_seconds()

  // Narrow the flows to those that stay in the corridor, for as long as any one flow does.
  var least = -F64.infinity(), most = F64.infinity()
  for j in i..=@last_step(i, rule.guard) {
    needed = @flow_to_drop(i, j, level_m - @corridor[j].ceiling_m)
    allowed = @flow_to_drop(i, j, level_m - @corridor[j].floor_m)
    if needed > most { return most }
    if allowed < least { return least }
    least = max(least, needed)
    most = min(most, allowed)
  }

  steady.clamp(least, most)
}
