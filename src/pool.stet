// The pool's water balance: where its level goes, given its inflow and the gates' orders.
import ./horizons { Horizon }
import ./reservoirs { Bounds, Reservoir }
import ./schedules { Schedule }

// Orders fall on the quarter hours, so no opening changes within a step.
pub const step_length = 15m

// Returns how many quarter hours it takes to cover this span.
pub fn quarters_in(span: Duration) -> Int { span.micros().ceil_div(step_length.micros()) }

// `net_inflow_m3` is what the pool would gain with its gates closed.
pub data Step { at: Moment, seconds: F64, net_inflow_m3: F64 }

// Cuts the horizon at each quarter hour. The first and last steps may be short.
pub fn steps_of(reservoir: Reservoir, horizon: Horizon) -> List<Step> {
  var steps = List<Step>()
  for step in steady_steps_of(reservoir, horizon) {
    if steps.is_empty() or step.at == step.at.round_down(step_length) {
      steps.push(step)
    } else {
      edit last = steps[steps.size - 1]
      last.seconds += step.seconds
      last.net_inflow_m3 += step.net_inflow_m3
    }
  }

  steps
}

// Also cuts it at the end of each of its periods. No flow changes within these steps, so the level
// moves in a straight line, and is at its highest and lowest where they meet.
pub fn steady_steps_of(reservoir: Reservoir, horizon: Horizon) -> List<Step> {
  var steps = List<Step>()
  for period in horizon.periods {
    var at = period.from
    while at < period.until {
      next = min(next_quarter_hour(at), period.until)
      seconds = (next - at).float_seconds()
      net_inflow_m3 = period.inflow_m3s * seconds - reservoir.other_outflow_m3s * seconds
      steps.push(Step { at, seconds, net_inflow_m3 })
      at = next
    }
  }

  steps
}

// Returns the level that the pending orders leave at `start`, and the steady steps in each quarter
// hour from then on.
pub fn quarters_from(
  reservoir: Reservoir,
  horizon: Horizon,
  pending: [Schedule],
  start: Moment,
) -> (F64, List<List<Step>>) {
  var level_m: F64 = horizon.level_m
  var quarters = List<List<Step>>()
  for step in steady_steps_of(reservoir, horizon) {
    if step.at < start {
      level_m += step.rise(reservoir, spill_at(pending, step.at))
    } else if step.at == step.at.round_down(step_length) {
      quarters.push([step])
    } else {
      quarters[quarters.size - 1].push(step)
    }
  }

  (level_m, quarters)
}

// Returns how many meters the pool rises in this step while the gates spill this flow.
pub fn Step.rise(self, reservoir: Reservoir, spill_m3s: F64) -> F64 {
  (@net_inflow_m3 - spill_m3s * @seconds) / reservoir.area_m2
}

fn next_quarter_hour(at: Moment) -> Moment { at.round_down(step_length) + step_length }

pub fn spill_at(schedules: [Schedule], time: Moment) -> F64 {
  schedules.sum(schedule => schedule.flow_at(time))
}

// Returns the part of that which passes through locked gates.
pub fn locked_spill_at(schedules: [Schedule], time: Moment) -> F64 {
  schedules.sum(each => if each.gate.is_locked_at(time) { each.flow_at(time) } else { 0.0 })
}

// `miss` is 0 if the pool stays between its targets. Otherwise it grows with the time that's spent
// beyond them, and with the square of the distance, so that a high peak counts most.
//
// Two plans that pass the same water in different ways get sums that differ in their last digits.
// `rounding_m` is how far that may have moved a level, and `miss_rounding` is the same for `miss`.
pub data Outlook { lowest_m: F64, highest_m: F64, miss: F64, rounding_m: F64, miss_rounding: F64 }

pub fn Outlook.is_outside_targets(self) -> Bool { @miss > @miss_rounding }

pub fn Outlook.is_better_than(self, other: Outlook) -> Bool {
  @miss < other.miss and other.miss - @miss > @miss_rounding + other.miss_rounding
}

pub fn outlook(reservoir: Reservoir, horizon: Horizon, schedules: [Schedule]) -> Outlook {
  outlook_within(reservoir.targets(), reservoir, horizon, schedules)
}

// The same, with these bounds in place of the targets.
pub fn outlook_within(
  bounds: Bounds,
  reservoir: Reservoir,
  horizon: Horizon,
  schedules: [Schedule],
) -> Outlook {
  var level: F64 = horizon.level_m
  var seen = Outlook {
    lowest_m: level,
    highest_m: level,
    miss: 0.0,
    rounding_m: F64.epsilon() * max(reservoir.low_m.abs(), bounds.high_m.abs()),
    miss_rounding: 0.0,
  }

  for step in steady_steps_of(reservoir, horizon) {
    spill_m3s = spill_at(schedules, step.at)
    level += step.rise(reservoir, spill_m3s)
    seen.lowest_m = min(seen.lowest_m, level)
    seen.highest_m = max(seen.highest_m, level)
    seen.miss += bounds.miss(level).powi(2) * step.seconds

    // A step rounds the level once, and the water that comes and goes a few times.
    moved_m3 = step.net_inflow_m3.abs() + (reservoir.other_outflow_m3s + spill_m3s) * step.seconds
    seen.rounding_m += F64.epsilon() * (level.abs() + 4.0 * moved_m3 / reservoir.area_m2)
    seen.miss_rounding += 2.0 * bounds.miss(level) * seen.rounding_m * step.seconds
      + F64.epsilon() * seen.miss
  }

  seen
}
