// Which files are rejected, and that those change nothing.
import file_details
import io
import random
import system { Disks, FakeDisk, FakeLog }
import ./fake_site { flood, idle_site, names_in, order_text, use, use_taken, was_logged }
import ./gates { Flow }
import ./reservoirs { Level, Reservoir, River }
import ./samples { example_reservoir, example_river, forecast_of, minute, river_reservoir }

with Fs, Disk, Disks, FileInfo, FileControl = FakeDisk.new(), Log = FakeLog.new()

test "an unfit forecast is rejected with the reason, and changes nothing" {
  site = idle_site()
  use(site, "calm", forecast_of(101.0, [2.0, 2.0, 2.0], issued: -120))
  (contents, reason) = each(
    (json.encode(flood(issued: -121)), "a later forecast has already been used"),
    (json.encode(flood(issued: 60)), "its issue time is in the future"),
    (json.encode(forecast_of(103.0, [90.0], issued: -50)), "it ends before a new order"),
    (json.encode(forecast_of(103.0, [90.0], issued: -45)), "it ends before a new order"),
    (json.encode(flood()).replace("101.8", "-9999"), `reason="level_m: must be`),
    (json.encode(flood()) + " ".repeat(1 << 20), "too large"),
  )
  io.save("dam/work/taken/bad", contents)
  use_taken(site, "bad")
  expect Fs.rename never called
  expect names_in("rejected").size == 1 and names_in("archive").size == 1 and was_logged(reason)
  expect site.latest_issue() == minute(-120)
}

test "a field that a forecast doesn't need is ignored" {
  site = idle_site()
  contents = json.encode(forecast_of(101.0, [2.0])).replace(`{`, `{"station": "north", `)
  io.save("dam/work/taken/a", contents)
  use_taken(site, "a")
  expect was_logged("info: orders stand") and names_in("archive").size == 1
}

test "a file of 1 MiB is used, and one that's a byte larger is rejected" {
  site = idle_site()
  (size, folder) = each((1 << 20, "archive"), ((1 << 20) + 1, "rejected"))
  io.save("dam/work/taken/a", json.encode(flood()).pad_end(size))
  use_taken(site, "a")
  expect names_in(folder).size == 1
}

test "a file that may not be read is rejected, so that it holds up no other" {
  site = idle_site()
  io.save("dam/work/taken/a", json.encode(flood()))
  file_details.chmod("dam/work/taken/a", 0)
  use_taken(site, "a")
  expect names_in("rejected").size == 1 and site.taken_names().is_empty()
}

// ## A failed gauge

fn twelve_hours(level_m: Level, inflow: Flow, issued: Int = 0) -> Forecast {
  forecast_of(level_m, List.filled(12, inflow), issued)
}

test "a level from a failed gauge is rejected, and neither withdraws orders nor supersedes" {
  site = idle_site()
  use(site, "flood", twelve_hours(101.5, 90.0))
  expect site.load_orders().all(schedule => schedule.opening_at(minute(15)) > 0)
  (orders, timeline) = (order_text(), io.read("dam/work/timeline"))

  level = each("0", "333", "-9999")
  Log.lines.clear()
  contents = json.encode(twelve_hours(101.5, 90.0, issued: 2)).replace("101.5", level)
  io.save("dam/work/taken/bad", contents)
  use_taken(site, "bad")
  expect Log.lines is [line]
    and line.starts_with("warn: rejected")
    and line.contains("is {level} m")
  expect order_text() == orders and io.read("dam/work/timeline") == timeline

  use(site, "good", twelve_hours(101.5, 90.0, issued: 1))
  expect names_in("archive").size == 2 and names_in("rejected").size == 1
}

fn is_used(reservoir: Reservoir, level_m: Level) -> Bool {
  use(idle_site(reservoir), "a", twelve_hours(level_m, 5.0))
  expect was_logged("info: archived") != was_logged("warn: rejected")
  was_logged("info: archived")
}

test "a level may be 10 m below the low target, or 10 m above the high one or any flood top" {
  (reservoir, level_m, expected) = each(
    (example_reservoir(), 90.0, true),
    (example_reservoir(), 112.0, true),
    (example_reservoir(), 89.99, false),
    (example_reservoir(), 112.01, false),
    (river_reservoir(), 113.0, true),
    (river_reservoir(), 113.01, false),
    (river_reservoir(), 89.99, false),
  )
  expect is_used(reservoir, level_m) == expected
}

// Few of these levels are exact in binary, and the gap between two may not come out as 10.
test "whatever the targets, a level is used up to exactly 10 m beyond them, and no further" (
  seed: u32,
) {
  var rng = random.new(seed)
  low_cm = rng.below([4000, 14_000, 800_000][rng.below(3)]) - 2000
  var top_cm = low_cm + 1 + rng.below(1500)
  var reservoir = Reservoir {
    ..example_reservoir(),
    low_m: F64(low_cm) / 100.0,
    high_m: F64(top_cm) / 100.0,
  }

  if rng.below(2) == 0 {
    top_cm += rng.below(300)
    reservoir.river = River { ..example_river, flood_top_m: F64(top_cm) / 100.0 }
  }

  beyond_cm = [1000, 1000, 1001, rng.below(2000)][rng.below(4)]
  level_cm = if rng.below(2) == 0 { low_cm - beyond_cm } else { top_cm + beyond_cm }
  expect is_used(reservoir, F64(level_cm) / 100.0) == (beyond_cm <= 1000)
}
