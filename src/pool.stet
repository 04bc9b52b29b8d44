// The pool's water balance: where its level goes, given a forecast and the gates' orders.
import ./forecasts { Forecast }
import ./reservoirs { Reservoir }
import ./schedules { Schedule }

// Orders fall on the quarter hours, so no opening changes within a step.
pub const step_length = 15m

// `net_inflow_m3` is what the pool would gain with its gates closed.
pub data Step { at: Moment, seconds: F64, net_inflow_m3: F64 }

// Cuts the forecast at each quarter hour. The first and last steps may be short.
pub fn steps_of(reservoir: Reservoir, forecast: Forecast) -> List<Step> {
  var steps = List<Step>(), at = forecast.issued_at
  while at < forecast.ends_at() {
    next = min(at.round_down(step_length) + step_length, forecast.ends_at())
    seconds = (next - at).float_seconds()
    net_inflow_m3 = forecast.volume(at, next) - reservoir.other_outflow_m3s * seconds
    steps.push(Step { at, seconds, net_inflow_m3 })
    at = next
  }

  steps
}

// Returns how many meters the pool rises in this step while the gates spill this flow.
pub fn Step.rise(self, reservoir: Reservoir, spill_m3s: F64) -> F64 {
  (@net_inflow_m3 - spill_m3s * @seconds) / reservoir.area_m2
}

// `miss` is 0 if the pool stays between its targets. Otherwise it grows with the time that's spent
// beyond them, and with the square of the distance, so that a high peak counts most.
pub data Outlook { lowest_m: F64, highest_m: F64, miss: F64 }

pub fn outlook(reservoir: Reservoir, forecast: Forecast, schedules: [Schedule]) -> Outlook {
  var level: F64 = forecast.level_m
  var seen = Outlook { lowest_m: level, highest_m: level, miss: 0.0 }
  for step in steps_of(reservoir, forecast) {
    level += step.rise(reservoir, schedules.sum(schedule => schedule.flow_at(step.at)))
    seen.lowest_m = min(seen.lowest_m, level)
    seen.highest_m = max(seen.highest_m, level)
    seen.miss += reservoir.miss(level).powi(2) * step.seconds
  }

  seen
}
