// A site in dam/ on a fake disk, and a fake log. A file that uses them needs this `with` line too.
import io
import json
import system { Disks, FakeDisk, FakeLog }
import ./dispatch
import ./exact_pool { Case }
import ./forecasts { Forecast }
import ./reservoirs { Reservoir }
import ./samples {
  closed_gates, example_reservoir, forecast_of, minute, river_reservoir, standing_at, storm,
}
import ./schedules { Schedule }
import ./sites { Site }

with Fs, Disk, Disks, FileInfo, FileControl = FakeDisk.new(), Log = FakeLog.new()

pub fn describe(reservoir: Reservoir) {
  Fs.files["dam/reservoir.json"] = json.encode(reservoir).into_bytes()
}

pub fn site_with(reservoir: Reservoir, pending: [Schedule]) -> Site {
  describe(reservoir)
  site = Site.open("dam")
  site.create_orders(pending, minute(0))
  io.make_folders("dam/drop")
  site
}

// The gates have long been shut.
pub fn idle_site(reservoir: Reservoir = example_reservoir()) -> Site {
  site_with(reservoir, closed_gates(reservoir))
}

pub fn flood(issued: Int = 0) -> Forecast { forecast_of(101.8, storm(90.0, 90.0), issued) }

pub fn order_text() -> Text { io.read_text("dam/desk/orders.json") }
pub fn names_in(folder: Str) -> List<Text> { io.list_names("dam/{folder}") }

pub fn use_taken(site: Site, name: Str) {
  var clock = site.load_timekeeper()
  dispatch.use_forecast(site, name, edit clock)
}

pub fn use(site: Site, name: Str, forecast: Forecast) {
  io.save("dam/work/taken/{name}", json.encode(forecast))
  use_taken(site, name)
}

// ## Between restarts
// These open the site afresh, so the test mustn't be holding it.

// The gates have long stood at these openings.
pub fn init(reservoir: Reservoir = river_reservoir(), left: Int = 0, right: Int = 0) {
  _ = site_with(reservoir, standing_at(reservoir, [left, right]))
}

// The log then shows only what this forecast did.
pub fn use_after_restart(forecast: Forecast, outcome: Str = "info: archived") {
  Log.lines.clear()
  use(Site.open("dam"), "a", forecast)
  expect was_logged(outcome)
}

pub fn saved_orders() -> List<Schedule> { Site.open("dam").load_orders() }

// Uses the forecast, and returns the pool's level in each minute under the orders that result.
pub fn levels_after(forecast: Forecast) -> List<F64> {
  use_after_restart(forecast)
  site = Site.open("dam")
  Case { reservoir: site.reservoir, forecast, pending: [] }.levels(site.load_orders())
}

pub fn are_between(levels: [F64], low_m: F64, high_m: F64) -> Bool {
  levels.all(level => low_m <= level <= high_m)
}

// Returns the outflow in each of these minutes, under the orders in the file.
pub fn outflows(from: Int, until: Int) -> List<F64> {
  orders = saved_orders()
  List.filled_by(until - from, i => 2.0 + orders.sum(each => each.flow_at(minute(from + i))))
}

pub fn is_at_most(from: Int, until: Int, outflow_m3s: F64) -> Bool {
  outflows(from, until).all(each => each <= outflow_m3s + 1e-9)
}

// ## The log

pub const targets_warning = "warn: the pool will be outside its targets"
pub const banks_warning = "warn: the outflow will be over the banks"
pub const top_error = "error: the pool will be over its flood top"

pub fn was_logged(text: Str) -> Bool { Log.lines.any(line => line.contains(text)) }
pub fn count_logged(start: Str) -> Int { Log.lines.count(line => line.starts_with(start)) }

// Returns a field of the first line that starts with this message.
pub fn logged(message: Str, field: Str) -> Text? {
  line = try Log.lines.first_where(each => each.starts_with(message))
  (try line.cut_text(" {field}=\"").1).cut('"').0
}
