// Uses a run of forecasts, with a restart before each, and checks what comes of each against the
// exact model of the pool. That model keeps every forecast that was used, whole.
import random
import system { Disks, FakeDisk, FakeLog }
import tasks
import ./exact_pool { Case }
import ./fake_site { idle_site, saved_orders, use_after_restart, was_logged }
import ./forecasts { Forecast }
import ./gates { Flow }
import ./samples { closed_gates, example_reservoir, minute, reservoir_file }
import ./schedules { Schedule }

with Fs, Disk, Disks, FileInfo, FileControl = FakeDisk.new(), Log = FakeLog.new()

fn logged_level(name: Str) -> F64 {
  line = Log.lines.first_where(each => each.contains(name)) else panic("both levels are logged")
  (line.cut_text("{name}=\"").1 else "").cut('"').0.to_float() else panic("a level is a number")
}

// Most are a few hours long, and some outlast the 48 hours for which they count.
fn drawn_forecast(edit rng: random.Rng, issued_at: Moment) -> Forecast {
  var hourly_inflow_m3s = List<Flow>()
  for _ in 0..=rng.below([3, 12, 70][rng.below(3)]) { hourly_inflow_m3s.push(F64(rng.below(90))) }
  Forecast { issued_at, level_m: 100.0 + F64(rng.below(21)) / 10.0, hourly_inflow_m3s }
}

// It may be a correction, or come within a minute of 48 hours after an earlier one. The model needs
// whole minutes.
fn drawn_issue(edit rng: random.Rng, used: [Forecast]) -> Moment {
  (some(latest), some(earlier)) = (used.last(), rng.choice(used)) else return minute(0)
  match rng.below(6) {
    0 => latest.issued_at
    1 => max(latest.issued_at, earlier.issued_at + 48h + 1m * (rng.below(3) - 1))
    else => latest.issued_at + 1m * rng.below(240)
  }
}

fn expect_judged_by_all_that_counts(case: Case, in_force: [Schedule]) {
  levels = case.levels(in_force)
  (some(lowest), some(highest)) = (levels.min_by(level => level), levels.max_by(level => level))
    else panic("a forecast has a start")
  expect (logged_level("lowest_m") - lowest).abs() < 0.00501  // The log has two places.
  expect (logged_level("highest_m") - highest).abs() < 0.00501
  expect was_logged("outside its targets") == (lowest < 100.0 or highest > 102.0)
  if was_logged("orders revised") { expect case.worth(in_force) is :meaningful | :at_limit }
}

test "the inflow at each moment is that of the last forecast used that covers it" (seed: u32) {
  reservoir = example_reservoir()
  _ = idle_site(reservoir)

  var rng = random.new(seed), used = List<Forecast>()
  for _ in 0..8 {
    forecast = drawn_forecast(edit rng, drawn_issue(edit rng, used))
    _ = tasks.sleep(forecast.issued_at - Clock.now())
    pending = saved_orders()
    use_after_restart(forecast)
    case = Case { reservoir, forecast, pending, earlier: used }
    expect_judged_by_all_that_counts(case, saved_orders())
    used.push(forecast)

    // One that's superseded, or from the future, never counts.
    untimely = drawn_forecast(edit rng, forecast.issued_at + [-1m, 6m, 49h][rng.below(3)])
    use_after_restart(untimely, outcome: "warn: rejected")
  }
}
