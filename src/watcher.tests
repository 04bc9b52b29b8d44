import json
import system { Disks, FakeDisk, FakeLog }
import ./samples { closed_gates, forecast_of, minute, reservoir_file }

with Fs, Disk, Disks, FileInfo, FileControl = FakeDisk.new(), Log = FakeLog.new()

fn site_with_two_forecasts() -> Site {
  Fs.files["dam/reservoir.json"] = copy reservoir_file
  site = Site.open("dam")
  site.create_orders(closed_gates(site.reservoir), minute(0))
  io.make_folders("dam/drop")
  for name in ["a", "b"] {
    io.save("dam/drop/{name}", json.encode(forecast_of(101.0, [3.0])))
  }

  site
}

test "a file that can't be moved holds up no other" {
  site = site_with_two_forecasts()
  var arrivals = Inbox.new(site.drop_folder()), clock = site.load_timekeeper(), has_put_off = true
  FileControl.rename_new_in.answer_next(:failed(:denied))
  sweep(site, edit arrivals, edit clock, edit has_put_off)
  expect io.list_names("dam/drop") == ["a"] and io.list_names("dam/archive").size == 1
  expect Log.lines[0].starts_with(`error: can't take a forecast forecast="a"`)
}

// The first sync is of the file, before it's moved. The next is of the folder that it's moved to.
test "a file whose move fails partway keeps its turn" {
  site = site_with_two_forecasts()
  var arrivals = Inbox.new(site.drop_folder()), clock = site.load_timekeeper(), has_put_off = true
  Fs.syncs_before_failure = 1
  expect sweep(site, edit arrivals, edit clock, edit has_put_off) fails _
  expect site.taken_names() == ["a"] and io.list_names("dam/drop") == ["b"]

  Fs.syncs_before_failure = none
  sweep(site, edit arrivals, edit clock, edit has_put_off)
  expect io.list_names("dam/archive").size == 2
}

// Reads drop/ after this pause, and the disk fails so many reads of files.
fn sweep_after(site: Site, edit arrivals: Inbox, pause: Duration, failing_reads: Int) {
  _ = tasks.sleep(pause)
  var clock = site.load_timekeeper(), has_put_off = true
  for _ in 0..failing_reads { Fs.read.answer_next(:failed(:other)) }
  try_sweep(site, edit arrivals, edit clock, edit has_put_off)
}

// In work/taken/, it would be tried again forever, ahead of every later forecast.
test "a file that the disk can't read stays in drop/, and holds up no other" {
  site = site_with_two_forecasts()
  var arrivals = Inbox.new(site.drop_folder())
  sweep_after(site, edit arrivals, 0s, failing_reads: 2)
  sweep_after(site, edit arrivals, 5m, failing_reads: 2)
  expect io.list_names("dam/drop") == ["a"] and io.list_names("dam/archive").size == 1
  expect Log.lines[0].starts_with(`error: can't take a forecast forecast="a"`)
}
