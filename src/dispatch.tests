import system { Disks, FakeDisk, FakeLog }
import tasks
import ./samples { closed_gates, forecast_of, minute, reservoir_file, storm }

with Fs, Disk, Disks, FileInfo, FileControl = FakeDisk.new(), Log = FakeLog.new()

fn open_site() -> Site {
  Fs.files["dam/reservoir.json"] = copy reservoir_file
  site = Site.open("dam")
  site.create_orders(closed_gates(site.reservoir), minute(-20_000))
  site
}

fn use(site: Site, name: Str, forecast: Forecast) {
  io.save("dam/work/taken/{name}", json.encode(forecast))
  use_forecast(site, name)
}

fn flood(issued: Int = 0) -> Forecast { forecast_of(101.8, storm(90.0, 90.0), issued) }
fn was_logged(text: Str) -> Bool { Log.lines.any(line => line.contains(text)) }

fn order_text() -> Text { io.read_text("dam/desk/orders.json") }
fn names_in(folder: Str) -> List<Text> { io.list_names("dam/{folder}") }

// Only the order file is put in place by `Fs.rename`, and only forecasts are moved by
// `rename_new_in`.
test "the order file is written before its forecast is archived" {
  site = open_site()
  use(site, "flood.json", flood())
  expect before FileControl.rename_new_in(_, from, _, _) {
    from != "flood.json".bytes or Fs.rename returned :done
  }

  expect Fs.rename.calls.size == 1
    and Fs.rename.calls[0].args.to is :in_parent(_, path)
    and path.display() == "dam/desk/orders.json"
  expect names_in("archive") == ["2027-03-01T090000Z-1-flood.json"]
  expect site.load_orders().map(schedule => schedule.opening_at(minute(15))) == [1000, 1500]
}

test "a forecast whose orders can't be written stays for another try" {
  site = open_site()
  before_flood = order_text()
  Fs.rename.answer_next(:failed(:full))
  expect use(site, "a", flood()) fails io.Error { reason: :full, .. }
  expect order_text() == before_flood and site.taken_names() == ["a"] and not was_logged("applied")

  use_forecast(site, "a")
  expect order_text() != before_flood and names_in("archive").size == 1
}

test "a forecast that changes nothing is archived, and the order file isn't written" {
  site = open_site()
  use(site, "a", forecast_of(101.0, [3.0]))
  expect Fs.rename never called
  expect names_in("archive").size == 1 and was_logged(`orders stand forecast="a"`)
}

test "applied, refused and held changes are logged with their reasons" {
  site = open_site()
  use(site, "a", forecast_of(101.0, [3.0]))
  expect Log.lines[0]
    == `info: held gate="left" from="2027-03-01T09:15:00Z" until="2027-03-01T10:00:00Z" `
      + `reason="it's less than the hysteresis band" pending_mm=0 wanted_mm=10 ordered_mm=0`

  use(site, "b", flood())
  expect was_logged(`reason="it keeps the pool closer to its targets" pending_mm=0 wanted_mm=1000`)

  _ = tasks.sleep(20m)
  use(site, "c", forecast_of(100.1, [0.0, 0.0, 0.0], issued: 20))
  expect was_logged(
    `warn: refused gate="left" from="2027-03-01T09:30:00Z" until="2027-03-01T10:15:00Z" `
      + `reason="the gate would reverse within its minimum hold"`
  )
  expect was_logged(`warn: the pool will be outside its targets forecast="c"`)
}

test "an order that's due within five minutes isn't withdrawn" {
  site = open_site()
  use(site, "a", flood())
  (pause, opening) = each((9m, 0), (11m, 1000))
  _ = tasks.sleep(pause)
  use(site, "b", forecast_of(100.1, [0.0, 0.0, 0.0]))
  expect site.load_orders()[0].opening_at(minute(15)) == opening
}

test "old orders are forgotten, apart from those that a later forecast may need" {
  site = open_site()
  use(site, "a", flood())
  _ = tasks.sleep(12h)
  use(site, "b", forecast_of(102.0, storm(100.0, 100.0), issued: 60))
  expect site.load_orders()[0].orders[0].at == minute(15)
}

test "an unfit forecast is rejected with the reason, and changes nothing" {
  site = open_site()
  use(site, "calm", forecast_of(101.0, [2.0, 2.0, 2.0], issued: -120))
  (contents, reason) = each(
    (json.encode(flood(issued: -121)), "a later forecast has already been used"),
    (json.encode(flood(issued: 60)), "its issue time is in the future"),
    (json.encode(forecast_of(103.0, [90.0], issued: -50)), "it ends before a new order"),
    (json.encode(flood()).replace("101.8", "-9999"), `reason="level_m: must be`),
    (json.encode(flood()) + " ".repeat(1 << 20), "too large"),
  )
  io.save("dam/work/taken/bad", contents)
  use_forecast(site, "bad")
  expect Fs.rename never called
  expect names_in("rejected").size == 1 and names_in("archive").size == 1 and was_logged(reason)
  expect site.latest_issue() == minute(-120)
}

test "forecasts of one name, however long, are all kept" {
  site = open_site()
  name = each("latest.json", "n".repeat(255))
  for _ in 0..3 { use(site, name, flood()) }
  expect names_in("archive").size == 3
}
