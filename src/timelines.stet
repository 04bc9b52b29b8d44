// All that's been forecast. A forecast replaces only the times that it covers.
import bytes { Bytes }
import ./forecasts { Forecast }
import ./horizons { Period, hours_of, is_in_order }

// A forecast counts until one is used that was issued longer than this after it.
const lifetime = 48h

// Each period is from the last forecast that was used and covers it.
pub type Timeline { pub readonly periods: List<Period> = [] }
  claim every period in @periods { period.from <= period.until }
  claim every i in 1..@periods.size { @periods[i - 1].until <= @periods[i].from }

pub Timeline is Bytes { is_saved = true }

pub fn Timeline.empty() -> Timeline { Timeline {} }

// Returns the timeline once this forecast has been used. The times before its issue are kept too,
// since the next forecast may be an earlier one, if this one came from a clock that ran ahead.
pub fn Timeline.updated(self, forecast: Forecast) -> Timeline {
  claim every hour in hours_of(forecast) {
    any kept in result.periods { identical(kept, hour) }
  }

  // Nothing is forgotten for a time that this forecast doesn't cover, until it's over 48 hours old.
  claim every period in @periods {
    every time: Moment {
      if period.covers(time)
          and not forecast.covers(time)
          and forecast.issued_at - period.issued_at <= 48h {
        any kept in result.periods { kept.covers(time) and kept.is_part_of(period) }
      }
    }
  }

  // Nothing else is kept.
  claim every kept in result.periods {
    forecast.issued_at - kept.issued_at <= 48h
      and ((any hour in hours_of(forecast) { identical(kept, hour) })
        or any period in @periods { kept.is_part_of(period) })
  }

  (from, until) = (forecast.issued_at, forecast.ends_at())
  counted = @periods.filter(period => forecast.issued_at - period.issued_at <= lifetime)
  earlier = counted
    .filter(period => period.from < from)
    .map(period => Period { ..period, until: min(period.until, from) })
  later = counted
    .filter(period => period.until > until)
    .map(period => Period { ..period, from: max(period.from, until) })
  hours = hours_of(forecast)
  proof periods_are_in_order(self)
  prove is_in_order(counted)
  prove is_in_order(counted.filter(period => period.from < from))
  prove is_in_order(counted.filter(period => period.until > until))
  prove is_in_order(earlier) and is_in_order(later)
  Timeline { periods: earlier + hours + later }
}

proof fn periods_are_in_order(timeline: Timeline) { claim is_in_order(timeline.periods) }

pub proof fn reads_back(saved: Timeline) {
  claim bytes.try_decode<Timeline>(bytes.encode(saved)) is some(loaded) and identical(loaded, saved)
}
