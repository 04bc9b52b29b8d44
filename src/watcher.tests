import json
import system { Disks, FakeDisk, FakeLog }
import ./fake_site { count_logged, idle_site, site_with }
import ./samples {
  closed_gates, example_reservoir, forecast_of, minute, reservoir_file, river_reservoir, with_lock,
  with_moves,
}

with Fs, Disk, Disks, FileInfo, FileControl = FakeDisk.new(), Log = FakeLog.new()

fn site_with_two_forecasts() -> Site {
  site = idle_site()
  for name in ["a", "b"] {
    io.save("dam/drop/{name}", json.encode(forecast_of(101.0, [3.0])))
  }

  site
}

test "a file that can't be moved holds up no other" {
  site = site_with_two_forecasts()
  var watcher = Watcher.new(site)
  FileControl.rename_new_in.answer_next(:failed(:denied))
  watcher.sweep()
  expect io.list_names("dam/drop") == ["a"] and io.list_names("dam/archive").size == 1
  expect Log.lines[0].starts_with(`error: can't take a forecast forecast="a"`)
}

// The first sync is of the file, before it's moved. The next is of the folder that it's moved to.
test "a file whose move fails partway keeps its turn" {
  site = site_with_two_forecasts()
  var watcher = Watcher.new(site)
  Fs.syncs_before_failure = 1
  expect watcher.sweep() fails _
  expect site.taken_names() == ["a"] and io.list_names("dam/drop") == ["b"]

  Fs.syncs_before_failure = none
  watcher.sweep()
  expect io.list_names("dam/archive").size == 2
}

// Reads drop/ after this pause, and the disk fails so many reads of files.
fn Watcher.sweep_after(edit self, pause: Duration, failing_reads: Int) {
  _ = tasks.sleep(pause)
  for _ in 0..failing_reads { Fs.read.answer_next(:failed(:other)) }
  @try_sweep()
}

// In work/taken/, it would be tried again forever, ahead of every later forecast.
test "a file that the disk can't read stays in drop/, and holds up no other" {
  site = site_with_two_forecasts()
  var watcher = Watcher.new(site)
  watcher.sweep_after(0s, failing_reads: 2)
  watcher.sweep_after(5m, failing_reads: 2)
  expect io.list_names("dam/drop") == ["a"] and io.list_names("dam/archive").size == 1
  expect Log.lines[0].starts_with(`error: can't take a forecast forecast="a"`)
}

// ## The log, when the disk fails

fn drop_flood() {
  io.save("dam/drop/a", json.encode(forecast_of(101.5, List.filled(12, 90.0))))
}

// Reads drop/ once. Its syncs fail once so many have worked.
fn Watcher.read_drop(edit self, good_syncs: Int? = none) {
  Fs.syncs_before_failure = good_syncs
  @try_sweep()
}

// The next two tests fail the sync of desk/ that follows a new order file. The fake can only count
// syncs, so these are the ones that come before it. If they change, `desk_failure` isn't logged.
const syncs_to_take = 3    // the forecast, work/taken/ and drop/
const syncs_to_record = 2  // work/latest-time or work/latest-issue, and its folder
const syncs_to_draft = 3   // work/ once any old draft is removed, the new draft, and work/ again

const desk_failure = `error: will try again reason="dam/desk/orders.json"`

test "new orders are logged once though their sync fails, and the forecast waits for a good one" {
  site = site_with(example_reservoir(), closed_gates(example_reservoir()))
  drop_flood()
  var watcher = Watcher.new(site)
  watcher.read_drop(good_syncs: syncs_to_take + 2 * syncs_to_record + syncs_to_draft)
  expect count_logged(desk_failure) == 1 and site.taken_names() == ["a"]
  expect site.load_orders().map(schedule => schedule.last().opening_mm) == [900, 1360]

  watcher.read_drop()
  for start in [`applied gate="left"`, `applied gate="right"`, "orders revised", "archived"] {
    expect count_logged("info: {start}") == 1
  }

  expect io.list_names("dam/archive").size == 1
}

test "putting off is logged once, though its sync fails" {
  reservoir = with_lock(example_reservoir(), 0, 240)
  site = site_with(reservoir, with_moves(reservoir, [[(60, 300)], []]))
  var watcher = Watcher.new(site)
  watcher.read_drop(good_syncs: syncs_to_record + syncs_to_draft)
  expect count_logged(desk_failure) == 1 and not watcher.has_put_off

  watcher.read_drop()
  expect watcher.has_put_off and count_logged("info: put off") == 1
  expect count_logged(`info: put off gate="left" until="2027-03-01T13:00:00Z"`) == 1
}

// Left is locked open as right is to open, and a flood is forecast. Returns the log of three
// readings of drop/ in a new site, in which one file call fails after so many.
fn log_of_lock_and_flood(good_calls: Int?) -> List<Text> {
  io.remove_tree("dam")
  reservoir = with_lock(river_reservoir(), 0, 720)
  site = site_with(reservoir, with_moves(reservoir, [[(-600, 1000), (60, 0)], [(60, 1360)]]))
  drop_flood()
  var watcher = Watcher.new(site)
  Log.lines.clear()
  earlier_renames = Fs.rename.calls.size
  if good_calls is some(count) { Fs.failing_calls = [count] }
  for _ in 0..3 {
    watcher.try_sweep()

    // Only the order file is put in place by `Fs.rename`.
    replaced = Fs.rename.calls[earlier_renames..].count(call => call.result is :done)
    expect count_logged("info: put off") + count_logged("info: orders revised") == replaced
  }

  Log.lines
}

fn is_of_a_change(line: Str) -> Bool {
  ["put off", "applied", "orders revised"].any(start => line.starts_with("info: {start}"))
}

test "whichever file call fails, the log tells once of each change that the desk gets" {
  usual = log_of_lock_and_flood(none)
  expect usual.any(line => line.starts_with("info: applied"))

  // The readings make fewer calls than this.
  (most_calls, good_calls) = (300, each(0..=300))
  lines = log_of_lock_and_flood(good_calls)
  if good_calls == most_calls { expect not Fs.failing_calls.is_empty() }
  expect lines.filter(line => is_of_a_change(line)) == usual.filter(line => is_of_a_change(line))
  expect usual.all(line => lines.has(line) or line.starts_with("info: archived"))
}
