// Helpers for the tests that run the real main on a simulated machine.
import json
import server/scenarios {
  CommandResult, checkpoint, main_host, read_file, run_command, start, wait, write_file,
}
import ./forecasts { Forecast }
import ./main
import ./order_file
import ./reservoirs { Level }
import ./samples { closed_gates, example_reservoir, forecast_of, minute, reservoir_file, storm }
import ./schedules { Schedule }

pub fn with_site(scene: fn()) {
  scenarios.run(main.main, autostart: false, () => {
    write_file("dam/reservoir.json", reservoir_file)
    scene()
  })
}

// Starts with closed gates whose holds are over, at minute 0.
pub fn with_idle_site(scene: fn()) {
  with_site(() => {
    write_file(
      "dam/desk/orders.json",
      order_file.encode(closed_gates(example_reservoir()), minute(0)),
    )
    scene()
  })
}

pub fn with_watcher(scene: fn()) {
  with_idle_site(() => {
    start(["watch", "dam"])
    wait(1s)
    scene()
  })
}

pub fn fails_with(arguments: Str, message: Str) {
  expect run_command(arguments) == CommandResult { exit_code: 1, stderr: "error: {message}\n" }
}

pub fn orders() -> List<Schedule> {
  order_file.decode(read_file("dam/desk/orders.json") else "", example_reservoir().gates)
}

pub fn openings_at(number: Int) -> List<Int> {
  orders().map(schedule => Int(schedule.opening_at(minute(number))))
}

pub fn names_in(folder: Str) -> List<Text> {
  var names = List<Text>()
  main_host().edit_disk(disk => {
    for path, _ in disk.files {
      if path.strip_prefix("dam/{folder}/") is some(name) { names.push(name) }
    }
  })

  names.sorted()
}

pub fn now() -> Moment { Moment.from_ms(checkpoint().at) }

pub fn flood(issued: Int = 0) -> Text { json.encode(forecast_of(101.8, storm(90.0, 90.0), issued)) }

pub fn drought(issued: Int = 0) -> Text { json.encode(forecast_of(100.3, storm(2.0, 2.0), issued)) }

// Six hours in which the pool stays at this level, if the gates are shut.
pub fn steady(level_m: Level, issued: Int) -> Text {
  json.encode(forecast_of(level_m, List.filled(6, 2.0), issued))
}

pub fn expect_orders_stand(forecast: Forecast, highest_m: Str) {
  since = checkpoint()
  write_file("dam/drop/latest", json.encode(forecast))
  wait(2s)
  expect since.log_lines()
    .any(line => line.contains("orders stand") and line.contains("highest_m=\"{highest_m}\""))
}

// ## Edits of reservoir.json

pub fn describe_river(fields: Str = `"rise_m3s": 20, "bank_m3s": 70, "flood_top_m": 103`) {
  write_file(
    "dam/reservoir.json",
    reservoir_file.replace(`"gates"`, "\"river\": \{{fields}}, \"gates\""),
  )
}

// `until` is JSON. It goes before the gate's name, so an error in it comes before that's been read.
pub fn describe_lock(until: Str, gate: Str = "left") {
  name = "\"name\": \"{gate}\""
  write_file(
    "dam/reservoir.json",
    reservoir_file.replace(name, "\"locked_until\": {until}, {name}"),
  )
}
