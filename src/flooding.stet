// What orders would do to the river below the dam.
import ./horizons { Horizon }
import ./pool
import ./reservoirs { Reservoir }
import ./schedules { Schedule }

// `over_banks_from` is the first time that the outflow is over the banks, if it ever is.
pub data Flooding { is_over_top: Bool, highest_m3s: F64, over_banks_from: Moment? }

// Returns none if the reservoir has no river.
pub fn Flooding.of(reservoir: Reservoir, horizon: Horizon, schedules: [Schedule]) -> Flooding? {
  river = try reservoir.river
  top = pool.outlook(reservoir, horizon, schedules)
  var seen = Flooding {
    is_over_top: top.highest_m - river.flood_top_m > top.rounding_m,
    highest_m3s: 0.0,
    over_banks_from: none,
  }

  for step in pool.steady_steps_of(reservoir, horizon) {
    outflow_m3s = outflow_at(reservoir, schedules, step.at)
    seen.highest_m3s = max(seen.highest_m3s, outflow_m3s)
    if reservoir.over_banks(outflow_m3s) > 0.0 and seen.over_banks_from is none {
      seen.over_banks_from = step.at
    }
  }

  seen
}

pub fn outflow_at(reservoir: Reservoir, schedules: [Schedule], time: Moment) -> F64 {
  pool.spill_at(schedules, time) + reservoir.other_outflow_m3s
}
