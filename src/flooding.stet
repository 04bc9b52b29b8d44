// What orders would do to the river below the dam, and to the pool as it stores a flood.
import ./draining { Drain }
import ./horizons { Horizon }
import ./pool { Outlook }
import ./reservoirs { Reservoir }
import ./schedules { Schedule }

// `top` measures the pool against the flood top. `over_banks_from` is the first time that the
// outflow is over the banks, if it ever is.
pub data Flooding {
  top: Outlook,
  is_over_top: Bool,
  drain: Drain,
  highest_m3s: F64 = 0.0,
  over_banks_from: Moment? = none,
  overflow: Overflow = Overflow {},
}

// How far the outflow is over the banks, from the first quarter hour that can change. `miss` and
// `miss_rounding` are as in an Outlook.
pub data Overflow { peak_m3s: F64 = 0.0, miss: F64 = 0.0, miss_rounding: F64 = 0.0 }

pub fn Overflow.is_better_than(self, other: Overflow) -> Bool {
  @miss < other.miss and other.miss - @miss > @miss_rounding + other.miss_rounding
}

// Two sets of openings that pass the same flow differ by far less than this.
pub fn Overflow.has_lower_peak_than(self, other: Overflow) -> Bool {
  @peak_m3s < other.peak_m3s * (1.0 - 1e-9)
}

// Returns none if the reservoir has no river.
pub fn Flooding.of(
  reservoir: Reservoir,
  horizon: Horizon,
  schedules: [Schedule],
  start: Moment,
) -> Flooding? {
  river = try reservoir.river
  top = pool.outlook_within(river.under_top(), reservoir, horizon, schedules)
  var seen = Flooding {
    top,
    is_over_top: top.highest_m - river.flood_top_m > top.rounding_m,
    drain: Drain.of(reservoir, horizon, schedules, start, top),
  }

  for step in pool.steady_steps_of(reservoir, horizon) {
    outflow_m3s = outflow_at(reservoir, schedules, step.at)
    seen.highest_m3s = max(seen.highest_m3s, outflow_m3s)
    over_m3s = reservoir.over_banks(outflow_m3s)
    if over_m3s == 0.0 { continue }
    if seen.over_banks_from is none { seen.over_banks_from = step.at }
    if step.at < start { continue }

    edit overflow = seen.overflow
    overflow.peak_m3s = max(overflow.peak_m3s, over_m3s)
    overflow.miss += over_m3s.powi(2) * step.seconds
    overflow.miss_rounding += 2.0 * over_m3s * reservoir.rounding_m3s() * step.seconds
      + F64.epsilon() * overflow.miss
  }

  seen
}

// The first time that the outflow is over the banks, and the highest outflow from then on.
pub data OverBanks { from: Moment, highest_m3s: F64 }

// Goes by the orders alone, from `start` until the last of them. Returns none if they keep within
// any river's banks.
pub fn OverBanks.of(reservoir: Reservoir, schedules: [Schedule], start: Moment) -> OverBanks? {
  times = schedules.flat_map(schedule => schedule.orders.map(order => max(order.at, start)))
  over = times.filter(at => reservoir.over_banks(outflow_at(reservoir, schedules, at)) > 0.0)
  outflows = over.map(at => outflow_at(reservoir, schedules, at))
  OverBanks { from: try over.min(), highest_m3s: try outflows.max_by(outflow => outflow) }
}

pub fn outflow_at(reservoir: Reservoir, schedules: [Schedule], time: Moment) -> F64 {
  pool.spill_at(schedules, time) + reservoir.other_outflow_m3s
}
