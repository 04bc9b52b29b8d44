// What a plan is made for: the pool's level at one time, and its inflow from then on.
import ./forecasts { Forecast }
import ./gates { Flow }
import ./reservoirs { Level }

// One hour of the forecast that was issued at `issued_at`, or a part of that hour.
pub data Period { from: Moment, until: Moment, inflow_m3s: Flow, issued_at: Moment }

pub spec fn Period.covers(self, time: Moment) -> Bool { @from <= time < @until }

pub spec fn Period.is_part_of(self, whole: Period) -> Bool {
  whole.from <= @from
    and @until <= whole.until
    and identical(@inflow_m3s, whole.inflow_m3s)
    and @issued_at == whole.issued_at
}

pub spec fn is_in_order(periods: [Period]) -> Bool {
  every j in 0..periods.size {
    periods[j].from <= periods[j].until and every i in 0..j { periods[i].until <= periods[j].from }
  }
}

pub fn hours_of(forecast: Forecast) -> List<Period> {
  claim result.size == forecast.hourly_inflow_m3s.size
  claim every hour, period in result {
    period.from == forecast.issued_at + 1h * hour
      and period.until == forecast.issued_at + 1h * (hour + 1)
      and identical(period.inflow_m3s, forecast.hourly_inflow_m3s[hour])
      and period.issued_at == forecast.issued_at
  }

  List.filled_by(forecast.hourly_inflow_m3s.size, hour => Period {
    from: forecast.issued_at + 1h * hour,
    until: forecast.issued_at + 1h * (hour + 1),
    inflow_m3s: forecast.hourly_inflow_m3s[hour],
    issued_at: forecast.issued_at,
  })
}

// `level_m` is the pool's level as the first period begins.
pub type Horizon { pub readonly level_m: Level, pub readonly periods: List<Period> }
  claim @periods.size > 0
  claim every i in 1..@periods.size { @periods[i].from == @periods[i - 1].until }

// Returns the forecast's own hours, and then those of `later` that follow on from them. The level
// can't be followed across a time that nothing covers.
pub fn Horizon.of(forecast: Forecast, later: [Period] = []) -> Horizon {
  claim identical(result.level_m, forecast.level_m)
  claim every i, hour in hours_of(forecast) {
    i < result.periods.size and identical(result.periods[i], hour)
  }

  claim every kept in result.periods[forecast.hourly_inflow_m3s.size..] {
    any period in later { identical(period, kept) }
  }

  // It doesn't stop while there's a period to go on with.
  claim if is_in_order(later) {
    every period in later {
      period.from != result.ends_at() or period.until <= period.from
    }
  }

  var periods = hours_of(forecast)
  for period in later {
    if period.from == periods[periods.size - 1].until { periods.push(period) }
  }

  Horizon { level_m: forecast.level_m, periods }
}

pub fn Horizon.ends_at(self) -> Moment { @periods[@periods.size - 1].until }
