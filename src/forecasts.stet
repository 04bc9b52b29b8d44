// An inflow forecast, and whether it's fit to use.
import json { Json }
import ./gates { Flow }
import ./reservoirs { Level, Reservoir }
import ./schedules { Schedule }

// How far the forecaster's clock may be ahead of ours.
pub const max_clock_skew = 5m

// How far a level may be beyond the targets or the flood top. The nanometer is for rounding, since
// exactly 10 m is believed.
const max_excess_m = 10.0 + 1e-9

pub data Forecast {
  issued_at: Moment,
  level_m: Level,              // the pool's level at that time
  hourly_inflow_m3s: Inflows,  // the mean inflow in each hour from that time on
}

pub Forecast is Json

pub type Inflows = List<Flow> where it.size > 0, "can't be empty"

// Why a file isn't used.
pub type Rejection =
  | unreadable(reason: Text)
  | far_below_low(Level)
  | far_above_high(Level)
  | far_above_top(Level)
  | from_the_future
  | superseded
  | expired
  | before_init

pub fn Rejection.reason(self) -> Text {
  match self {
    :unreadable(reason) => reason
    :far_below_low(level_m) => level_reason(level_m, "below the low target")
    :far_above_high(level_m) => level_reason(level_m, "above the high target")
    :far_above_top(level_m) => level_reason(level_m, "above the flood top")
    :from_the_future => "its issue time is in the future"
    :superseded => "a later forecast has already been used"
    :expired => "it ends before a new order could take effect"
    :before_init => "it was issued before init, and where the gates stood until then isn't known"
  }
}

fn level_reason(level_m: Level, beyond: Str) -> Text {
  "its level is {level_m} m, which is more than 10 m {beyond}"
}

// Rejects a level that only a failed gauge or a wrong unit would give.
pub fn Forecast.rejection_by_level(self, reservoir: Reservoir) -> Rejection? {
  if reservoir.low_m - @level_m > max_excess_m { return :far_below_low(@level_m) }
  if reservoir.river is some(river) {
    if @level_m - river.flood_top_m > max_excess_m { return :far_above_top(@level_m) }
  } else if @level_m - reservoir.high_m > max_excess_m {
    return :far_above_high(@level_m)
  }

  none
}

pub fn Forecast.ends_at(self) -> Moment { @issued_at + 1h * @hourly_inflow_m3s.size }

pub spec fn Forecast.covers(self, time: Moment) -> Bool {
  @issued_at <= time < @issued_at + 1h * @hourly_inflow_m3s.size
}

// `start` is the earliest time for a new order, and `latest` is the issue time of the last forecast
// that was used. One with that same time is a correction, or is being retried after a crash.
pub fn Forecast.rejection_by_time(
  self,
  now: Moment,
  start: Moment,
  latest: Moment?,
  pending: [Schedule],
) -> Rejection? {
  if @issued_at > now + max_clock_skew { return :from_the_future }
  if latest is some(used) and @issued_at < used { return :superseded }
  if @ends_at() <= start { return :expired }

  // The pool's level now depends on what the gates have spilled since the forecast's issue.
  if pending.any(schedule => schedule.orders[0].at > @issued_at + max_clock_skew) {
    return :before_init
  }

  none
}
