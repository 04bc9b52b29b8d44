// What a plan is made for: the pool's level at one time, and its inflow from then on.
import ./forecasts { Forecast }
import ./gates { Flow }
import ./reservoirs { Level }

// A time of steady inflow.
pub data Period { from: Moment, until: Moment, inflow_m3s: Flow }

// `level_m` is the pool's level as the first period begins.
pub type Horizon { pub readonly level_m: Level, pub readonly periods: List<Period> }
  claim @periods.size > 0
  claim every i in 1..@periods.size { @periods[i].from == @periods[i - 1].until }

pub fn Horizon.of(forecast: Forecast) -> Horizon {
  periods = List.filled_by(forecast.hourly_inflow_m3s.size, hour => Period {
    from: forecast.issued_at + 1h * hour,
    until: forecast.issued_at + 1h * (hour + 1),
    inflow_m3s: forecast.hourly_inflow_m3s[hour],
  })

  Horizon { level_m: forecast.level_m, periods }
}

pub fn Horizon.ends_at(self) -> Moment { @periods[@periods.size - 1].until }
