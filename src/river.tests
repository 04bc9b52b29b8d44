// Uses forecasts at a site with a river, with a restart before each, and reads what the desk and
// the operators get.
import system { Disks, FakeDisk, FakeLog }
import tasks
import time
import ./fake_site {
  are_between, banks_warning, describe, init, is_at_most, levels_after, logged, outflows,
  saved_orders, targets_warning, top_error, use_after_restart, was_logged,
}
import ./forecasts { Forecast }
import ./gates { Flow }
import ./reservoirs { River }
import ./samples { example_reservoir, example_river, forecast_of, hours, minute, river_reservoir }

with Fs, Disk, Disks, FileInfo, FileControl = FakeDisk.new(), Log = FakeLog.new()

// ## The log

test "a flood that can't be held is logged with its highest outflow and level, and archived" {
  init(left: 1000, right: 1500)
  use_after_restart(forecast_of(103.0, hours(2, 202.0)))
  expect logged("info: orders stand", "highest_outflow_m3s") == "102.00"
  expect logged(banks_warning, "from") == "2027-03-01T09:00:00Z"
  expect logged(top_error, "highest_m") == "104.80"
}

test "without a river, the log says nothing of one" {
  init(example_reservoir(), left: 1000, right: 1500)
  use_after_restart(forecast_of(103.0, hours(2, 202.0)))
  expect Log.lines[..2] == [
    `info: orders stand forecast="a" lowest_m="103.00" highest_m="104.80"`,
    `warn: the pool will be outside its targets forecast="a" lowest_m="103.00" highest_m="104.80"`,
  ]
  expect Log.lines.size == 3
}

test "an outflow that's exactly at the banks gets no warning, however it's rounded" {
  (left, right) = (each(0..=10), each(1..=17))
  tenths = 20 + 40 * left + 32 * right
  init(
    river_reservoir(River { ..example_river, bank_m3s: F64(tenths) / 10.0 }),
    100 * left,
    80 * right,
  )
  use_after_restart(forecast_of(101.0, hours(2, F64(tenths) / 10.0)))
  expect was_logged("orders stand") and not was_logged("warn")
}

test "a pool that's exactly at its flood top gets no error, however it's rounded" {
  init(left: 1000, right: 1500)
  count = each(1..=20)
  use_after_restart(forecast_of(F64(103_000 - 9 * count) / 1000.0, hours(count, 103.0)))
  expect logged("info: orders stand", "highest_m") == "103.00" and not was_logged("error")
}

test "a pool that starts over its flood top gets the error, though it only falls" {
  init(left: 500, right: 1200)
  use_after_restart(forecast_of(103.01, [60.0]))
  expect was_logged("info: orders stand") and not was_logged(banks_warning)
  expect logged(top_error, "highest_m") == "103.01"
}

// ## The rise

fn wait_until(number: Int) { _ = tasks.sleep(minute(number) - Clock.now()) }

test "in the worst of floods, the gates open as fast as the rise limit allows, and no faster" {
  init()
  use_after_restart(forecast_of(104.0, hours(12, 150.0)))
  expect outflows(14, 16)[0] == 2.0 and outflows(14, 16)[1] > 2.0
  expect every hour in 1..=4 { is_at_most(0, 15 + 60 * hour, 2.0 + 20.0 * F64(hour)) }
  expect outflows(315, 316) == [102.0]
  expect logged("warn: refused", "reason")
    == "the outflow would rise by more than its limit in an hour"
  expect logged("info: orders revised", "highest_outflow_m3s") == "102.00"
  expect was_logged(banks_warning) and was_logged(top_error)
}

test "a rise that's been made still counts after a revision and a restart" {
  init()
  use_after_restart(forecast_of(104.0, hours(12, 150.0)))
  wait_until(20)
  use_after_restart(forecast_of(101.0, hours(12, 20.0), issued: 20))
  expect was_logged("orders revised")

  wait_until(35)
  use_after_restart(forecast_of(104.0, hours(12, 150.0), issued: 35))
  expect is_at_most(35, 75, 22.0) and not is_at_most(75, 76, 22.0)
}

test "the last hour's orders are kept, so that a rise may go on from what was really spilled" {
  init(left: 500, right: 720)
  use_after_restart(forecast_of(104.0, hours(12, 150.0)))
  wait_until(20)
  use_after_restart(forecast_of(101.0, hours(12, 20.0), issued: 20))
  expect saved_orders().all(schedule => schedule.orders[0].action is :stand)
}

test "the least rise limit opens the gates by one notch of one gate at a time" {
  init(river_reservoir(River { ..example_river, rise_m3s: 5.6 }))
  use_after_restart(forecast_of(104.0, hours(48, 150.0)))
  orders = saved_orders()
  expect orders.map(schedule => schedule.orders.size - 1) == [10, 18]  // all of their notches
  times = orders.flat_map(schedule => schedule.orders[1..].map(order => order.at)).sorted()
  expect every i in 1..times.size { times[i] - times[i - 1] >= 1h }
  expect outflows(1755, 1756) == [102.0]
}

// ## The banks

test "the gates start to open early enough for the rise limit" {
  init()
  levels = levels_after(forecast_of(101.7, hours(4, 2.0) + hours(8, 66.0)))
  expect not is_at_most(0, 240, 2.0) and is_at_most(0, 720, 70.0)
  expect are_between(levels, 100.0, 102.0)
  expect not was_logged(banks_warning) and not was_logged(targets_warning)
}

test "a flood is stored above the high target, to keep the river within its banks" {
  init()
  levels = levels_after(forecast_of(100.5, hours(6, 90.0) + hours(6, 20.0)))
  expect is_at_most(0, 720, 70.0) and are_between(levels, 100.0, 103.0)
  expect levels.any(level => level >= 102.48) and levels[720] <= 102.0
  expect was_logged(targets_warning) and not was_logged(banks_warning) and not was_logged("error")
}

test "gates that are over the banks are closed, though the pool is fine as it is" {
  init(left: 1000, right: 1500)
  levels = levels_after(forecast_of(101.0, hours(4, 102.0)))
  expect is_at_most(15, 240, 70.0) and 102.08 <= levels[240] <= 103.0
  expect logged("info: applied", "reason")
    == "it keeps the outflow within the banks, or nearer to that"
  expect logged("info: orders revised", "highest_outflow_m3s") == "102.00"
  expect logged(banks_warning, "from") == "2027-03-01T09:00:00Z"
}

test "orders that were planned without a river are revised to keep all of its limits" {
  init(example_reservoir())
  forecast = forecast_of(101.0, hours(12, 60.0))
  use_after_restart(forecast)
  wait_until(2)
  describe(river_reservoir())
  expect are_between(levels_after(forecast), 100.0, 102.0) and was_logged("orders revised")
  expect is_at_most(0, 75, 22.0) and is_at_most(0, 720, 70.0)
}

test "noise is held with a river too" {
  init()
  use_after_restart(forecast_of(101.0, [3.0, 4.0, 3.0]))
  expect was_logged("orders stand")
  expect logged("info: held", "reason") == "it's less than the hysteresis band"
}

// ## Over the banks

fn highest_outflow(from: Int, until: Int) -> F64 {
  outflows(from, until).max_by(each => each) else panic("there's at least a minute")
}

fn never_falls(from: Int, until: Int) -> Bool {
  flows = outflows(from, until)
  every i in 1..flows.size { flows[i - 1] <= flows[i] }
}

test "a flood that the pool can't store goes over the banks, with a low peak and a warning" {
  init()
  levels = levels_after(forecast_of(101.0, hours(8, 40.0) + hours(12, 110.0)))
  expect are_between(levels, 100.0, 103.0) and not was_logged("error")
  expect 82.0 < highest_outflow(0, 1200) <= 92.0
  first = outflows(0, 1200).find_where(each => each > 70.0 + 1e-9) else panic("it's over 82")
  expect logged(banks_warning, "from") == "{time.Timestamp.of(minute(first))}"
}

// Each has 27.8 m3/s of its inflow stored, and a notch passes up to 4. The plan is chosen for the
// greatest flood, and may be a notch further from the best for another.
test "a great flood doesn't take a lesser one over the banks, or to its own peak" {
  init()
  lull = hours(24, 40.0)
  inflows = lull + hours(12, 120.0) + lull + hours(12, 90.0) + lull + hours(12, 102.0)
  expect are_between(levels_after(forecast_of(101.0, inflows)), 100.0, 103.0)
  expect 92.2 < highest_outflow(0, 60 * 48) <= 96.2
  expect is_at_most(60 * 48, 60 * 84, 70.0)
  expect never_falls(60 * 24, 60 * 35) and never_falls(60 * 96, 60 * 107)
  expect 74.2 < highest_outflow(60 * 84, 60 * 108) <= 82.2
}

// At the banks, the pool rises 9 cm an hour.
test "a flood that fills the pool exactly to its flood top stays within the banks" {
  init(left: 500, right: 1200)
  count = each(1..=20)
  use_after_restart(forecast_of(F64(103_000 - 90 * count) / 1000.0, hours(count, 80.0)))
  expect was_logged("orders stand") and not was_logged(banks_warning) and not was_logged("error")
}

test "a flood that can't be held doesn't drain the pool first, and the river is spared after it" {
  init()
  levels = levels_after(forecast_of(101.0, hours(12, 30.0) + hours(6, 200.0) + hours(18, 30.0)))
  expect are_between(levels, 100.0, 106.0) and levels[720] < 100.1 and was_logged(top_error)
  expect highest_outflow(720, 780) >= 82.0 and is_at_most(60 * 24, 60 * 36, 70.0)
}

// With the gates shut, the other outflow takes 54 cm from the pool in the drought.
test "water is kept for a drought that follows a flood" {
  init()
  lead = hours(each(10, 14), each(20.0, 40.0))
  levels = levels_after(forecast_of(101.0, lead + hours(8, each(100.0, 120.0)) + hours(30, 0.0)))
  expect are_between(levels, 100.0, 103.0)
}

// ## Draining

// Draining begins below 99.8 m.
fn expect_flood_passed_without_draining(forecast: Forecast) {
  expect are_between(levels_after(forecast), 99.8, 103.0)
  expect 80.0 < highest_outflow(0, 60 * forecast.hourly_inflow_m3s.size) <= 92.0
  expect was_logged(banks_warning) and not was_logged("error")
}

fn late_storm(level_m: F64) -> Forecast { forecast_of(level_m, hours(12, 10.0) + hours(12, 110.0)) }

test "a storm that comes late doesn't leave the pending orders to drain the pool" {
  init()
  use_after_restart(forecast_of(101.0, hours(24, 60.0)))
  expect_flood_passed_without_draining(late_storm(101.0))
  expect logged("info: applied", "reason") == "the pending orders drain the pool"

  for _ in 0..2 { expect_flood_passed_without_draining(late_storm(101.0)) }
}

test "gates that stand open are closed before they drain the pool, though the banks lose by that" {
  init(left: 700, right: 960)
  expect_flood_passed_without_draining(forecast_of(101.0, hours(24, 10.0) + hours(36, 90.0)))
}

test "a drawdown that was planned from a higher level doesn't drain the pool" {
  init()
  use_after_restart(late_storm(101.0))
  expect are_between(levels_after(late_storm(100.4)), 99.8, 103.0)
}

// Left as they are, the gates would drain the pool to 96.3 m, and so make room for all of the
// flood. No plan that stays above the low target does as well by the river.
test "pending orders that drain the pool aren't kept for the river's sake" {
  init(left: 500, right: 720)
  levels = levels_after(forecast_of(100.6, hours(10, 3.0) + hours(8, 120.0) + hours(22, 3.0)))
  expect was_logged("orders revised") and was_logged(banks_warning) and not was_logged("error")
  expect are_between(levels, 99.8, 103.0) and 100.0 <= levels[2400] <= 102.0
}

test "draining that the flood top needs ends as soon as it can, though the banks lose by that" {
  init()
  use_after_restart(forecast_of(101.0, hours(36, 60.0)))
  levels = levels_after(forecast_of(101.0, hours(24, 10.0) + hours(12, 140.0)))
  expect are_between(levels, 95.5, 103.0) and not is_at_most(0, 60 * 36, 70.0)
  expect was_logged(banks_warning) and was_logged(targets_warning) and not was_logged("error")
}

fn dip_and_flood() -> List<Flow> { hours(2, 9.0) + hours(12, 98.5) }

test "a dip that doesn't drain the pool stands, if it keeps the river within its banks" {
  init(left: 500, right: 1200)
  use_after_restart(forecast_of(101.0, dip_and_flood()))
  expect logged("info: orders stand", "lowest_m") == "99.90"
  expect logged("info: orders stand", "highest_m") == "102.98" and not was_logged(banks_warning)
}

// No fresh plan keeps this flood within the banks.
test "such a dip is kept when the pending orders would go on to drain the pool after the flood" {
  init(left: 500, right: 1200)
  use_after_restart(forecast_of(101.0, dip_and_flood() + hours(24, 9.0)))
  expect logged("info: orders revised", "lowest_m") == "99.90"
  expect is_at_most(0, 60 * 38, 70.0) and not was_logged("error")
}

test "the gates may open while a low pool is rising" {
  init()
  levels = levels_after(forecast_of(98.0, hours(4, 10.0) + hours(22, 90.0)))
  expect outflows(0, 60 * 26).find_where(each => each > 2.0) is some(first) and levels[first] < 99.8
  expect are_between(levels, 98.0, 103.0) and is_at_most(0, 60 * 26, 70.0)
}

test "without a river, a storm that comes late is planned for by the targets" {
  init(example_reservoir())
  use_after_restart(forecast_of(101.0, hours(24, 60.0)))
  use_after_restart(late_storm(101.0))
  expect logged("info: orders revised", "lowest_m") == "100.19"
  expect logged("info: orders revised", "highest_m") == "101.95"
}
