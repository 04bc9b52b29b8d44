import io
import json
import system { Disks, FakeDisk, FakeLog }
import tasks
import ./fake_site {
  count_logged, flood, idle_site, logged, names_in, order_text, site_with, use, use_taken,
  was_logged,
}
import ./forecasts { Forecast }
import ./gates { Millimeters }
import ./reservoirs { Area, Reservoir }
import ./samples { forecast_of, hours, left_gate, minute, schedule_with, storm, with_moves }
import ./setup

with Fs, Disk, Disks, FileInfo, FileControl = FakeDisk.new(), Log = FakeLog.new()

// Only the order file is put in place by `Fs.rename`, and only forecasts are moved by
// `rename_new_in`.
test "the order file is written before its forecast is archived" {
  site = idle_site()
  use(site, "flood.json", flood())
  expect before FileControl.rename_new_in(_, from, _, _) {
    from != "flood.json".bytes or Fs.rename returned :done
  }

  expect Fs.rename.calls.size == 1
    and Fs.rename.calls[0].args.to is :path(path)
    and path.display() == "dam/desk/orders.json"
  expect names_in("archive") == ["2027-03-01T090000Z-1-flood.json"]
  expect site.load_orders().map(schedule => schedule.opening_at(minute(15))) == [1000, 1500]
}

test "a forecast whose orders can't be written stays for another try" {
  site = idle_site()
  before_flood = order_text()
  Fs.rename.answer_next(:failed(:full))
  expect use(site, "a", flood()) fails io.Error { reason: :full, .. }
  expect order_text() == before_flood and site.taken_names() == ["a"] and not was_logged("applied")

  use_taken(site, "a")
  expect order_text() != before_flood and names_in("archive").size == 1
}

// The fake's failure leaves the order file alone, so here that holds the new orders beforehand.
test "a rename that reports a failure counts as made if the desk has the new orders" {
  site = idle_site()
  var clock = site.load_timekeeper()
  Fs.rename.answer_next(:failed(:missing))
  site.save_orders(site.load_orders(), minute(0), deadline: minute(14), edit clock)
  expect was_logged("error: the order file was replaced, despite a failure")
}

// The clock is read for the plan, and just before and after the rename. The orders are for 09:15.
test "orders that a slow rename delivers after their deadline are reported" {
  site = idle_site()
  io.save("dam/work/taken/a", json.encode(flood()))
  (delivered, is_late) = each((minute(14), false), (minute(14) + 1s, true))
  for reading in [minute(0), minute(0), delivered] { Clock.now.answer_next(reading) }
  use_taken(site, "a")
  expect was_logged("error: the desk may have got the new orders late") == is_late
  expect site.load_orders()[0].opening_at(minute(15)) == 1000 and names_in("archive").size == 1
}

// The clock is read for the plan at 09:05, and again once the orders are written.
test "the order file is untouched if the clock is set back over a minute during the planning" {
  site = idle_site()
  before_flood = order_text()
  io.save("dam/work/taken/a", json.encode(flood()))
  for reading in [minute(5), minute(4) - 1us] { Clock.now.answer_next(reading) }
  expect use_taken(site, "a") fails timekeeping.ClockBehind { .. }
  expect order_text() == before_flood and site.taken_names() == ["a"]
}

test "a forecast that changes nothing is archived, and the order file isn't written" {
  site = idle_site()
  use(site, "a", forecast_of(101.0, [3.0]))
  expect Fs.rename never called
  expect names_in("archive").size == 1 and was_logged(`orders stand forecast="a"`)
}

test "applied, refused and held changes are logged with their reasons" {
  site = idle_site()
  use(site, "a", forecast_of(101.0, [3.0]))
  expect Log.lines[0]
    == `info: held gate="left" from="2027-03-01T09:15:00Z" until="2027-03-01T10:00:00Z" `
      + `reason="it's less than the hysteresis band" pending_mm=0 wanted_mm=10 ordered_mm=0`

  use(site, "b", flood())
  expect was_logged(
    `reason="it keeps the pool closer to its targets" pending_mm=0 wanted_mm=1000 ordered_mm=1000`
  )

  _ = tasks.sleep(20m)
  use(site, "c", forecast_of(100.1, [0.0, 0.0, 0.0], issued: 20))
  expect was_logged(
    `warn: refused gate="left" from="2027-03-01T09:30:00Z" until="2027-03-01T10:15:00Z" `
      + `reason="the gate would reverse within its minimum hold"`
  )
  expect was_logged(`warn: the pool will be outside its targets forecast="c"`)
}

test "an order that's due within five minutes isn't withdrawn" {
  site = idle_site()
  use(site, "a", flood())
  (pause, opening) = each((9m, 0), (11m, 1000))
  _ = tasks.sleep(pause)
  use(site, "b", forecast_of(100.1, [0.0, 0.0, 0.0]))
  expect site.load_orders()[0].opening_at(minute(15)) == opening
}

test "old orders are forgotten, apart from those that a later forecast may need" {
  site = idle_site()
  use(site, "a", flood())
  _ = tasks.sleep(12h)
  use(site, "b", forecast_of(102.0, storm(100.0, 100.0), issued: 60))
  expect site.load_orders()[0].orders[0].at == minute(15)
}

// The second forecast is used at 09:14:59 or 09:15:01, and the first one's orders are due at 09:15.
test "an order is only forgotten once it's replaced, both now and at the forecast's issue" {
  site = idle_site()
  use(site, "a", flood())
  (pause, issued, oldest) = each(
    (15m - 1s, minute(15) - 1s, minute(-20_000)),
    (15m - 1s, minute(19), minute(-20_000)),
    (15m + 1s, minute(15) - 1s, minute(-20_000)),
    (15m + 1s, minute(15), minute(15)),
  )
  _ = tasks.sleep(pause)
  use(site, "b", Forecast { ..forecast_of(100.3, storm(2.0, 2.0)), issued_at: issued })
  expect Fs.rename.calls.size == 2
  expect site.load_orders().map(schedule => schedule.orders[0].at) == [oldest, oldest]
}

test "a long name is kept by its end" {
  use(idle_site(), "n".repeat(250) + ".json", flood())
  expect names_in("archive") == ["2027-03-01T090000Z-1-{"n".repeat(195)}.json"]
}

test "forecasts of one name, however long, are all kept" {
  site = idle_site()
  name = each("latest.json", "n".repeat(255))
  for _ in 0..3 { use(site, name, flood()) }
  expect names_in("archive").size == 3
}

// ## Meaningful changes

// Uses the forecast a minute from now. The log then shows only what that did.
fn use_next(site: Site, name: Str, forecast: Forecast) {
  _ = tasks.sleep(1m)
  Log.lines.clear()
  use(site, name, forecast)
}

fn expect_held(site: Site, forecast: Forecast, reason: Str) {
  (orders, writes) = (order_text(), Fs.rename.calls.size)
  use_next(site, "held", forecast)
  expect Fs.rename.calls.size == writes and order_text() == orders
  expect was_logged("orders stand") and not was_logged("applied")
  expect Log.lines.any(line => line.starts_with("info: held") and line.contains(reason))
  expect names_in("archive").count(name => name.ends_with("-held")) == 1
}

const no_gain = "it wouldn't keep the pool any closer to its targets"
const small_gain = "it would gain too little for the pool to be worth new orders"

test "a flood that's forecast again leaves the orders alone, if new ones would gain nothing" {
  site = idle_site()
  forecast = forecast_of(101.5, [
    10.0, 10.0, 10.0, 10.0, 10.0, 10.0, 10.0, 10.0, 180.0, 180.0, 180.0, 10.0, 10.0, 10.0,
  ])
  use_next(site, "first", forecast)
  expect was_logged("orders revised") and was_logged(`highest_m="102.30"`)

  expect_held(site, forecast, no_gain)
  expect was_logged("the pool will be outside its targets") and was_logged(`highest_m="102.30"`)
  expect names_in("archive").size == 2
}

test "a flood that's forecast again leaves the orders alone, if new ones would gain under 1 cm" {
  site = idle_site()
  (level_m, calm_hours, reason) = each((100.5, 7, no_gain), (100.6, 5, small_gain))
  forecast =
    forecast_of(level_m, List.filled(calm_hours, 20.0) + [180.0, 180.0, 180.0, 180.0, 20.0])
  use_next(site, "first", forecast)
  expect was_logged("orders revised")
  expect_held(site, forecast, reason)
}

test "orders that bring the pool back sooner are used, though its highest level is the same" {
  site = idle_site()
  use_next(site, "a", forecast_of(102.5, [2.0, 2.0, 2.0, 2.0, 2.0, 2.0]))
  expect was_logged("orders revised") and was_logged(`highest_m="102.50"`)
  expect site.load_orders().all(schedule => schedule.order_at(minute(15)).action is :open)
}

test "orders that keep the pool between its targets are used, though they gain only 8 mm" {
  site = idle_site()
  use_next(site, "a", forecast_of(101.99, [3.0, 3.0]))
  expect was_logged("orders revised") and not was_logged("outside its targets")
}

// Shut gates bring the pool exactly to its high target, which the sum of its steps overshoots.
test "a pool that's only outside its targets by rounding gets no new orders, and no warning" {
  expect_held(idle_site(), forecast_of(101.982, [3.0, 3.0]), no_gain)
  expect not was_logged("outside its targets")
}

test "a pool that is 2 mm outside its targets for an hour gets a warning" {
  use_next(idle_site(), "a", forecast_of(99.998, [2.0, 30.0]))
  expect was_logged("the pool will be outside its targets")
}

test "a pool that starts too low gets no warning if it's back by the first quarter hour" {
  (level_m, is_warned_of) = each((99.99, false), (99.97, true))
  use(idle_site(), "a", forecast_of(level_m, [12.0]))
  expect logged("info: orders stand", "lowest_m") == "{level_m}"
  expect count_logged("warn") == if is_warned_of { 1 } else { 0 }
  expect was_logged("warn: the pool will be outside its targets") == is_warned_of
}

fn one_gate_site(area_m2: Area, opening_mm: Millimeters) -> Site {
  reservoir = Reservoir { area_m2, low_m: 100.0, high_m: 102.0, gates: [left_gate()] }
  site_with(reservoir, [schedule_with(if opening_mm > 0 { [(-120, opening_mm)] } else { [] })])
}

test "a gain of 9 mm is held, and the logged level is that of the orders that stand" {
  expect_held(one_gate_site(1_200_000.0, 900), forecast_of(103.0, [40.0]), small_gain)
  expect was_logged(`orders stand forecast="held" lowest_m="103.00" highest_m="103.01"`)
}

test "a gain of 10.8 mm is used, and so is one of 5.4 mm where the limit is 1.8 mm" {
  (area_m2, opening_mm) = each((1_000_000.0, 900), (20_000_000.0, 0))
  site = one_gate_site(area_m2, opening_mm)
  use_next(site, "a", forecast_of(103.0, [40.0]))
  expect site.load_orders()[0].last().at == minute(15)
  expect site.load_orders()[0].last().opening_mm == 1000
}

// ## Peaks between two quarter hours
// These forecasts' inflow stops at 09:53. The pool is between its targets at 09:45 and at 10:00.

test "a brief peak that the gate could prevent gets new orders" {
  site = one_gate_site(400_000.0, 500)
  use_next(site, "a", forecast_of(101.658, [60.0, 0.0], issued: -7))
  expect was_logged("orders revised") and not was_logged("outside its targets")
}

test "a brief peak that can't be prevented gets a warning, with its true level" {
  use_next(one_gate_site(400_000.0, 1000), "a", forecast_of(101.32, [120.0, 0.0], issued: -7))
  expect was_logged(`outside its targets forecast="a" lowest_m="101.32" highest_m="102.04"`)
}

// ## Short forecasts

test "a forecast whose orders failed, and that's rejected at its next try, doesn't count" {
  site = idle_site()
  Fs.rename.answer_next(:failed(:full))
  expect use(site, "flood", flood()) fails io.Error { reason: :full, .. }

  _ = tasks.sleep(10m)
  io.remove("dam/desk/orders.json")
  site.create_orders(
    setup.standing_schedules(site.reservoir.gates, ["left=0", "right=0"], minute(10)),
    minute(10),
  )
  use_taken(site, "flood")
  expect was_logged("it was issued before init")
  use_next(site, "calm", forecast_of(101.0, [2.0], issued: 11))
  expect was_logged(`orders stand forecast="calm" lowest_m="101.00" highest_m="101.00"`)
}

test "a short calm forecast doesn't withdraw the orders for the rest of a flood" {
  site = idle_site()
  use(site, "flood", forecast_of(101.0, List.filled(12, 60.0)))
  expect site.load_orders().map(schedule => schedule.opening_at(minute(15))) == [600, 880]

  _ = tasks.sleep(1m)
  use_next(site, "calm", forecast_of(101.0, [10.0, 10.0, 10.0], issued: 2))
  expect was_logged("orders revised") and not was_logged("outside its targets")

  orders = site.load_orders()
  var level_m = 101.0
  for at in 2..12 * 60 {
    inflow = if at < 182 { 10.0 } else { 60.0 }
    spill = orders.sum(schedule => schedule.flow_at(minute(at)))
    level_m += (inflow - 2.0 - spill) * 60.0 / 400_000.0
    expect 100.0 <= level_m <= 102.0
  }
}

// The clock was a day ahead for the second forecast, which covers none of the first one's hours.
test "a forecast from a clock that ran ahead makes the program forget no other" {
  site = idle_site()
  use(site, "rain", forecast_of(101.0, [2.0, 2.0, 12.0]))
  Clock.now.answer_next(minute(24 * 60))
  use(site, "ahead", forecast_of(101.0, [22.0], issued: 24 * 60))
  site.restart_time(Clock.now())
  use_next(site, "fresh", forecast_of(101.0, [2.0], issued: 1))
  expect was_logged(`orders stand forecast="fresh" lowest_m="101.00" highest_m="101.09"`)
}

test "an earlier forecast counts if it was issued at most 48 hours before the new one" {
  site = idle_site()
  use(site, "long", forecast_of(101.0, List.filled(59, 2.0) + [12.0]))
  (age, highest) = each((48h, "101.09"), (48h + 1us, "101.00"), (48h + 15m, "101.00"))
  _ = tasks.sleep(age - 1m)
  use_next(site, "short", Forecast { ..forecast_of(101.0, [2.0]), issued_at: minute(0) + age })
  expect was_logged("orders stand") and was_logged("highest_m=\"{highest}\"")
}

test "no earlier forecast counts once work/timeline is removed" {
  site = idle_site()
  use(site, "rain", forecast_of(101.0, [2.0, 2.0, 12.0]))
  use_next(site, "short", forecast_of(101.0, [2.0]))
  expect logged("info: orders stand", "highest_m") == "101.09"

  io.remove("dam/work/timeline")
  use_next(site, "short", forecast_of(101.0, [2.0]))
  expect logged("info: orders stand", "highest_m") == "101.00"
}

test "a forecast that's sent again undoes its own correction" {
  site = idle_site()
  use(site, "first", forecast_of(101.5, hours(12, 5.0)))
  expect was_logged("info: orders stand")
  use_next(site, "correction", forecast_of(101.5, hours(12, 90.0)))
  expect was_logged("info: orders revised")

  use_next(site, "first", forecast_of(101.5, hours(12, 5.0)))
  expect was_logged(`info: orders revised forecast="first" lowest_m="101.49" highest_m="101.51"`)
  expect site.load_orders() == with_moves(site.reservoir, [[], [(15, 80)]])
  expect names_in("archive").size == 3
}

test "the gates stay at their last opening when the forecasts run out" {
  site = idle_site()
  use(site, "a", forecast_of(101.5, hours(3, 90.0)))
  expect site.load_orders() == with_moves(site.reservoir, [[(15, 900)], [(15, 1360)]])
}
