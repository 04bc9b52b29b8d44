// Tests of `init`, and of what keeps either command from starting.
import bytes
import json
import random
import server/scenarios {
  CommandResult, becomes_true, check_concurrent, checkpoint, consistently, main_host, move_clock,
  power_loss, read_file, read_file_bytes, remove_file, run_command, send_sigterm, set_disk_fault,
  start, wait, write_file,
}
import ./gates { Millimeters }
import ./order_file
import ./samples {
  Moves, example_reservoir, forecast_of, minute, reservoir_file, river_reservoir, storm, with_lock,
  with_moves,
}
import ./scenes {
  drought, expect_orders_stand, fails_with, flood, names_in, now, openings_at, orders, steady,
  with_idle_site, with_site, with_watcher,
}
import ./timelines { Timeline }

test "init records where the gates stand, and never replaces an order file" with scenarios {
  with_site(() => {
    expect run_command("init dam right=160 left=300") == CommandResult {}
    fails_with(
      "init dam left=0 right=0",
      "desk/orders.json already exists. Remove it to start afresh",
    )
    expect openings_at(0) == [300, 160]
  })
}

test "init needs one opening for each gate, on a notch" with scenarios {
  with_site(() => {
    fails_with("init dam left=0", `gate right needs an opening`)
    fails_with("init dam left=0 left=0", `gate left is given twice`)
    fails_with("init dam middle=0", `there's no gate middle`)
    fails_with("init dam left=-100", `"left=-100" isn't GATE=MM`)
    fails_with(
      "init dam left=333 right=0",
      `gate left has no notch at 333 mm. The nearest is 300 mm`,
    )
    fails_with(
      "init dam left=1100 right=0",
      `gate left has no notch at 1100 mm. The nearest is 1000 mm`,
    )
    expect read_file("dam/desk/orders.json") is none
  })
}

test "two inits at once act as if one ran after the other" with scenarios {
  with_site(() => check_concurrent("init dam left=0 right=0", "init dam left=100 right=0", busy: [
    "another spill-orders",
  ]))
}

test "a hold outlasts a restart" with scenarios {
  with_watcher(() => {
    write_file("dam/drop/a", flood())
    wait(20m)
    power_loss()
    start(["watch", "dam"])
    write_file("dam/drop/b", drought(issued: 20))
    expect becomes_true(2s, () => names_in("archive").size == 2)
    expect [74, 75, 134, 135].map(at => openings_at(at))
      == [[1000, 1500], [0, 1500], [0, 1500], [0, 0]]
  })
}

test "a hold outlasts a restart, when the move is the oldest order that's kept" with scenarios {
  with_watcher(() => {
    write_file("dam/drop/a", flood())
    wait(20m)
    write_file("dam/drop/b", drought(issued: 20))
    wait(1m)
    write_file("dam/drop/c", flood(issued: 21))
    wait(1m)
    expect orders().all(schedule => schedule.orders[0].at == minute(15))
    expect openings_at(75) == [1000, 1500]

    power_loss()
    start(["watch", "dam"])
    write_file("dam/drop/d", drought(issued: 22))
    expect becomes_true(2s, () => names_in("archive").size == 4)
    expect [74, 75, 134, 135].map(at => openings_at(at))
      == [[1000, 1500], [0, 1500], [0, 1500], [0, 0]]
  })
}

test "after init, each gate waits for its hold" with scenarios {
  with_site(() => {
    expect run_command("init dam left=0 right=0") == CommandResult {}
    start(["watch", "dam"])
    write_file("dam/drop/flood", flood())
    expect becomes_true(2s, () => names_in("archive").size == 1)

    // The init was just after minute 0.
    expect orders().map(schedule => schedule.orders[1].at) == [minute(75), minute(135)]
  })
}

// The gates were shut until they were opened by hand at minute 300, so the pool is then at 103.2 m.
// Had they been open since the forecast's issue, it would be at 98.8 m.
test "a forecast from before the gates were opened by hand doesn't shut them again" with scenarios {
  with_idle_site(() => {
    wait(5h)
    remove_file("dam/desk/orders.json")
    expect run_command("init dam left=1000 right=1500") == CommandResult {}
    since = checkpoint()
    start(["watch", "dam"])
    write_file("dam/drop/latest", json.encode(forecast_of(101.5, storm(40.0, 90.0, hour: 10))))
    wait(2s)
    expect orders().all(schedule => schedule.orders.size == 1)
    expect names_in("rejected").size == 1 and since.was_logged("it was issued before init")
  })
}

test "a misspelled setting in reservoir.json is refused, and not left at its default"
    with scenarios {
  with_idle_site(() => {
    write_file("dam/reservoir.json", reservoir_file.replace("other_outflow_m3s", "other_outflow"))
    result = run_command("watch dam")
    expect result.exit_code == 1 and result.stderr.starts_with("error: reservoir.json: ")
    expect result.stderr.contains("other_outflow")
  })
}

test "the watcher won't start without a sound order file, or beside another" with scenarios {
  with_watcher(() => {
    fails_with("watch dam", "another spill-orders is using dam")
    send_sigterm()
    write_file("dam/reservoir.json", reservoir_file.replace("left", "west"))
    fails_with("watch dam", "desk/orders.json: its gates aren't those in reservoir.json")
    remove_file("dam/desk/orders.json")
    fails_with("watch dam", "desk/orders.json is missing. Run init to say where the gates stand")
  })
}

fn count_of_forecasts() -> Int {
  ["drop", "work/taken", "archive"].sum(folder => names_in(folder).size)
}

test "whatever fails, a forecast isn't lost, or archived before its orders are on the disk"
    with scenarios {
  with_idle_site(() => {
    write_file("dam/drop/flood", flood())
    main_host().edit_disk(disk => disk.restart(0))
    simulate(() => {
      start(["watch", "dam"])
      wait(2s)
    })

    power_loss()

    // A rename whose sync failed may leave both names after a power loss. Then both get archived.
    copies = count_of_forecasts()
    expect copies >= 1
    if not names_in("archive").is_empty() {
      expect openings_at(15) == [1000, 1500]
      timeline = bytes.try_decode<Timeline>(read_file_bytes("dam/work/timeline") else [])
      expect timeline?.periods.size == 48
    }

    start(["watch", "dam"])
    wait(5s)
    expect openings_at(15) == [1000, 1500]
    expect count_of_forecasts() == copies and names_in("archive").size == copies
  })
}

test "a full disk delays a forecast until there's room" with scenarios {
  with_watcher(() => {
    since = checkpoint()
    write_file("dam/drop/flood", flood())
    set_disk_fault(:full)
    wait(2m)
    expect since.was_logged("will try again") and names_in("archive").is_empty()
    set_disk_fault(:ok)
    expect becomes_true(32s, () => names_in("archive").size == 1)
    expect openings_at(15) == [1000, 1500]
  })
}

test "while a file of the site's is damaged, forecasts wait their turn" with scenarios {
  with_watcher(() => {
    write_file("dam/drop/calm", drought(issued: -2))
    wait(1s)
    path = each("dam/desk/orders.json", "dam/work/latest-issue", "dam/work/timeline")
    sound = read_file_bytes(path) else []
    write_file(path, "damaged")
    since = checkpoint()
    main_host().edit_disk(disk => {
      disk.write_file("dam/drop/first", drought(issued: -1))
      disk.write_file("dam/drop/second", flood())
    })

    wait(2m)
    expect since.was_logged("will try again") and read_file(path) == "damaged"
    expect names_in("work/taken") == ["first"] and names_in("drop") == ["second"]

    write_file(path, sound)
    expect becomes_true(32s, () => names_in("archive").size == 3)
    expect openings_at(15) == [1000, 1500]
  })
}

test "orders that took too long to write are planned again, and never dated in the past"
    with scenarios {
  with_watcher(() => {
    since = checkpoint()
    set_disk_fault(:slow(4m))
    write_file("dam/drop/flood", flood())
    expect becomes_true(1h, () => since.was_logged("the orders took too long to write"))
    expect orders().all(schedule => schedule.orders.size == 1)

    set_disk_fault(:ok)
    recovered = now()
    expect becomes_true(5m, () => names_in("archive").size == 1)
    expect orders().all(schedule => schedule.orders[1].at > recovered)
  })
}

// The desk may read the file for 09:15 from 09:14 on. With these delays for each sync, the writing
// ends on either side of that.
test "however slow the disk, no order reaches the desk less than a minute before it's due"
    with scenarios {
  with_watcher(() => {
    delay = 1s * each(60..=130)
    idle = read_file("dam/desk/orders.json")
    write_file("dam/drop/flood", flood())
    set_disk_fault(:slow(delay))
    while now() < minute(20) and read_file("dam/desk/orders.json") == idle { wait(1s) }

    first = orders()[0].orders.get(1)
    if delay == 60s { expect first?.at == minute(15) }
    if first is some(order) { expect now() <= order.at - 59s }  // The file is polled each second.
  })
}

// ## Short forecasts

// The last forecast is followed by an inflow of 22 from 11:00 to 11:30, and 12 from 13:00 to 15:00.
test "what's been forecast outlasts a restart, a crash, init and an emptied archive"
    with scenarios {
  with_watcher(() => {
    expect_orders_stand(forecast_of(100.5, [2.0, 2.0, 2.0, 2.0, 12.0, 12.0]), "100.68")
    wait(30m)
    expect_orders_stand(forecast_of(100.6, [2.0, 22.0], issued: 30), "100.96")
    wait(30m)

    (is_crash, is_reset) = (each(false, true), each(false, true))
    if is_crash { power_loss() } else { send_sigterm() }
    if is_reset {
      for name in names_in("archive") { remove_file("dam/archive/{name}") }
      remove_file("dam/desk/orders.json")
      expect run_command("init dam left=0 right=0") == CommandResult {}
    }

    start(["watch", "dam"])
    expect_orders_stand(forecast_of(100.6, [2.0], issued: 60), "100.87")
  })
}

// ## A clock that's wrong

test "a clock that's set back doesn't withdraw an order that was carried out" with scenarios {
  with_watcher(() => {
    write_file("dam/drop/high", steady(102.5, issued: 0))
    wait(20m + 10s)  // This includes the first reading of drop/ after 09:20.
    expect openings_at(15) == [1000, 1500]
    at_the_desk = read_file("dam/desk/orders.json")

    is_restarted = each(false, true)
    if is_restarted { send_sigterm() }
    move_clock(-15m)
    since = checkpoint()
    if is_restarted { start(["watch", "dam"]) }
    write_file("dam/drop/low", steady(100.2, issued: 5))
    wait(13m)
    expect names_in("drop") == ["low"] and read_file("dam/desk/orders.json") == at_the_desk

    refusals = since.log_lines().filter(line => line.contains("the clock is behind"))
    expect refusals.size >= 26 and refusals.all(line => line.starts_with("error: "))
    expect refusals[0].contains("2027-03-01T09:05:") and refusals[0].contains("2027-03-01T09:20:")

    expect becomes_true(3m - 1s, () => names_in("archive").size == 2)
    expect [15, 74, 75, 134, 135].map(at => openings_at(at))
      == [[1000, 1500], [1000, 1500], [0, 1500], [0, 1500], [0, 0]]
  })
}

test "a forecast waits, and isn't rejected, while the clock is a day behind" with scenarios {
  with_watcher(() => {
    send_sigterm()
    move_clock(-24h)
    start(["watch", "dam"])
    wait(5m)
    write_file("dam/drop/flood", flood(issued: 5))
    write_file("dam/drop/stray", `{"hello": 1}`)
    wait(5m)
    expect names_in("drop") == ["flood", "stray"]

    move_clock(24h)
    expect becomes_true(32s, () => names_in("drop").is_empty())
    wait(1s)
    expect names_in("archive").size == 1 and names_in("rejected").size == 1
  })
}

test "a time that was seen while the disk was full isn't forgotten" with scenarios {
  with_watcher(() => {
    set_disk_fault(:full)
    wait(10m)
    move_clock(-9m)
    set_disk_fault(:ok)
    wait(31s)
    power_loss()
    start(["watch", "dam"])
    write_file("dam/drop/flood", flood())
    expect consistently(6m, () => names_in("drop") == ["flood"])
    expect becomes_true(3m, () => names_in("archive").size == 1)
  })
}

test "the watcher won't start until a damaged record of the time is removed" with scenarios {
  with_watcher(() => {
    send_sigterm()
    at_the_desk = read_file("dam/desk/orders.json")
    write_file("dam/work/latest-time", "damaged")
    fails_with("watch dam", `"dam/work/latest-time" doesn't hold a time`)
    expect read_file("dam/desk/orders.json") == at_the_desk

    remove_file("dam/work/latest-time")
    since = checkpoint()
    start(["watch", "dam"])
    expect becomes_true(2s, () => since.was_logged("info: watching"))
  })
}

const minutes_in_a_year = 365 * 24 * 60

test "a successful init is the way out after a clock that ran far ahead" with scenarios {
  with_watcher(() => {
    move_clock(1m * minutes_in_a_year)
    if each(false, true) {
      write_file("dam/drop/ahead", flood(issued: minutes_in_a_year))
    }

    wait(2m)
    archived = names_in("archive").size
    move_clock(-1m * minutes_in_a_year)

    send_sigterm()
    expect run_command("init dam left=0 right=0").exit_code == 1
    start(["watch", "dam"])
    write_file("dam/drop/waiting", steady(101.0, issued: 2))
    wait(10m)
    expect names_in("drop") == ["waiting"]

    send_sigterm()
    remove_file("dam/desk/orders.json")
    expect run_command("init dam left=0 right=0") == CommandResult {}
    start(["watch", "dam"])
    expect_orders_stand(forecast_of(101.0, [3.0], issued: 12), "101.01")
    expect names_in("archive").size == archived + 1
  })
}

test "a forecast that's older than the last one used is still rejected after init" with scenarios {
  with_watcher(() => {
    expect_orders_stand(forecast_of(101.0, [2.0], issued: 5), "101.00")
    send_sigterm()
    remove_file("dam/desk/orders.json")
    expect run_command("init dam left=0 right=0") == CommandResult {}
    since = checkpoint()
    start(["watch", "dam"])
    write_file("dam/drop/older", flood())
    expect becomes_true(2s, () => since.was_logged("a later forecast has already been used"))
  })
}

// The watcher has surely seen the time `seen` on its clock, and nothing after `highest`.
data Dial { seen: Moment, highest: Moment }

// Lets time pass, and checks the rules. The watcher reads drop/ at least every half minute.
fn Dial.run_for(edit self, span: Duration) {
  (was, waiting, since) = (orders(), names_in("drop"), checkpoint())
  is_caught_up = now() >= @highest - 1m
  wait(span)
  for i, schedule in orders() {
    expect schedule.orders.filter(order => order.at <= @seen)
      == was[i].orders.filter(order => order.at <= @seen)
  }

  if now() < @seen - 1m {
    expect orders() == was and names_in("drop") == waiting
    expect since.was_logged("error: ")
  }

  if is_caught_up {
    expect names_in("drop").is_empty() and not since.was_logged("error: ")
  }

  (@seen, @highest) = (max(@seen, now() - 31s), max(@highest, now()))
}

// The forecasts share an issue time, so none is superseded, and no order is forgotten.
test "whatever the clock does, an order whose time has been seen to pass is never changed" (
  seed: u32,
) with scenarios {
  with_watcher(() => {
    var rng = random.new(seed), dial = Dial { seen: minute(0), highest: now() }, offset = 0s
    for number in 0..10 {
      is_restarted = rng.below(3) == 0
      if is_restarted { power_loss() }

      // The clock is put right, or moved by up to two minutes, or by up to half an hour.
      most = [0, 120, 1800][rng.below(3)]
      jump = if most == 0 { 0s - offset } else { 1s * (rng.below(2 * most) - most) }
      move_clock(jump)
      offset += jump

      if is_restarted { start(["watch", "dam"]) }
      (level_m, inflow) = if number % 2 == 0 { (102.5, 60.0) } else { (100.2, 2.0) }
      write_file("dam/drop/{number}", json.encode(forecast_of(level_m, List.filled(8, inflow))))
      dial.run_for(32s)
      dial.run_for(32s + 1s * rng.below(500))
    }

    expect names_in("rejected").is_empty()
  })
}

// ## The river

fn describe_river(fields: Str = `"rise_m3s": 20, "bank_m3s": 70, "flood_top_m": 103`) {
  write_file(
    "dam/reservoir.json",
    reservoir_file.replace(`"gates"`, "\"river\": \{{fields}}, \"gates\""),
  )
}

test "init and watch refuse a river that makes no sense, with the reason" with scenarios {
  with_site(() => {
    (fields, reason) = each(
      (
        `"rise_m3s": 5, "bank_m3s": 70, "flood_top_m": 103`,
        "rise_m3s is too small for gate right: 1360 to 1500 mm passes 5.6",
      ),
      (`"rise_m3s": 20, "bank_m3s": 2, "flood_top_m": 103`, "bank_m3s must be above other_outflow"),
      (`"rise_m3s": 20, "bank_m3s": 70, "flood_top_m": 101.9`, "flood_top_m can't be below high_m"),
      (`"bank_m3s": 70, "flood_top_m": 103`, "rise_m3s"),
      (`"rise_m3s": 20, "flood_top_m": 103`, "bank_m3s"),
      (`"rise_m3s": 20, "bank_m3s": 70`, "flood_top_m"),
    )
    describe_river(fields)
    result = run_command(each("init dam left=0 right=0", "watch dam"))
    expect result.exit_code == 1 and result.stderr.starts_with("error: reservoir.json: ")
    expect result.stderr.contains(reason) and read_file("dam/desk/orders.json") is none
  })
}

test "a river may be exactly at its limits" with scenarios {
  with_site(() => {
    describe_river(`"rise_m3s": 5.6, "bank_m3s": 2.001, "flood_top_m": 102`)
    expect run_command("init dam left=0 right=0") == CommandResult {}
  })
}

const breach_warning = "the pending orders break the rise limit"

fn steady_sixty() -> Text { json.encode(forecast_of(101.0, List.filled(12, 60.0))) }

// Plans without a river, and starts the watcher again with one at this minute.
fn add_river_at(number: Int) {
  write_file("dam/drop/a", steady_sixty())
  wait(minute(number) - now())
  expect openings_at(15) == [600, 880]
  send_sigterm()
  describe_river()
  start(["watch", "dam"])
  wait(1s)
}

fn outflow_at(number: Int) -> F64 { 2.0 + orders().sum(each => each.flow_at(minute(number))) }

test "pending orders that break a new rise limit are warned of, and then revised" with scenarios {
  with_watcher(() => {
    since = checkpoint()
    add_river_at(2)
    expect since.was_logged(breach_warning + ` from="2027-03-01T09:15:00Z"`)

    write_file("dam/drop/b", steady_sixty())
    expect becomes_true(2s, () => names_in("archive").size == 2)
    expect since.was_logged(`orders revised forecast="b"`)
    expect every at in 0..75 { outflow_at(at) <= 22.0 + 1e-9 }
  })
}

test "orders that break the limit stand once they're nearly due, and get no warning once past"
    with scenarios {
  with_watcher(() => {
    since = checkpoint()
    (at, is_warned_of) = each((11, true), (16, false))
    add_river_at(at)
    expect since.was_logged(breach_warning) == is_warned_of

    write_file("dam/drop/b", steady_sixty())
    expect becomes_true(2s, () => names_in("archive").size == 2)
    expect openings_at(15) == [600, 880] and openings_at(700) == [600, 880]
  })
}

// ## Locks

// `until` is JSON. It goes before the gate's name, so an error in it comes before that's been read.
fn describe_lock(until: Str, gate: Str = "left") {
  name = "\"name\": \"{gate}\""
  write_file(
    "dam/reservoir.json",
    reservoir_file.replace(name, "\"locked_until\": {until}, {name}"),
  )
}

test "init and watch refuse a lock that isn't a time, and name the gate" with scenarios {
  with_idle_site(() => {
    command = each("init dam left=0 right=0", "watch dam")
    if command.starts_with("init") { remove_file("dam/desk/orders.json") }
    at_the_desk = read_file("dam/desk/orders.json")

    gate = each("left", "right")
    describe_lock(each(`"soon"`, "5", "null", `"2027-03-01"`, `{"hours": 1}`), gate)
    result = run_command(command)
    expect result.exit_code == 1
      and result.stderr.starts_with("error: reservoir.json: gate {gate}: ")
    expect result.stderr.contains("locked_until")
    expect read_file("dam/desk/orders.json") == at_the_desk
  })
}

test "init takes a lock that's written as a forecast's issue time is" with scenarios {
  with_site(() => {
    describe_lock(each(`"2027-03-01T12:50:00Z"`, `"2027-03-01T13:50:00.5+01:00"`))
    expect run_command("init dam left=300 right=0") == CommandResult {}
  })
}

fn write_orders(left: Moves, right: Moves = []) {
  pending = with_moves(example_reservoir(), [left, right])
  write_file("dam/desk/orders.json", order_file.encode(pending, minute(0)))
}

fn has_orders(left: Moves, right: Moves = []) -> Bool {
  orders() == with_moves(example_reservoir(), [left, right])
}

// Starts the watcher, and returns what it logs at once.
fn start_log() -> List<Text> {
  since = checkpoint()
  start(["watch", "dam"])
  wait(1s)
  since.log_lines().filter(line => not line.starts_with("info: watching"))
}

const one_pm = `"2027-03-01T13:00:00Z"`
const put_off_line = `info: put off gate="left" until="2027-03-01T13:00:00Z"`

const crew_warning = `warn: an order that can no longer change will move a locked gate gate="left" `
  + `at="2027-03-01T10:00:00Z"`

test "a locked gate's orders are put off at the start, once, and aren't brought back"
    with scenarios {
  with_site(() => {
    write_orders([(60, 300), (120, 500), (420, 200)], [(60, 400)])
    describe_lock(`"2027-03-01T12:50:00Z"`)
    expect start_log() == [put_off_line]
    expect has_orders([(240, 500), (420, 200)], [(60, 400)])

    at_the_desk = read_file("dam/desk/orders.json")
    power_loss()
    if each(false, true) { write_file("dam/reservoir.json", reservoir_file) }
    expect start_log() == [] and read_file("dam/desk/orders.json") == at_the_desk
  })
}

test "a gate that would open and close again during its lock is left with no orders"
    with scenarios {
  with_site(() => {
    write_orders([(60, 300), (180, 0)])
    describe_lock(one_pm)
    expect start_log() == [put_off_line] and has_orders([])
  })
}

test "with nothing to put off, the order file is untouched" with scenarios {
  with_site(() => {
    write_orders([(60, 300), (180, 0)])
    at_the_desk = read_file("dam/desk/orders.json")
    describe_lock(each(`"2027-03-01T10:00:00Z"`, `"2027-02-28T13:00:00Z"`))
    expect start_log() == [] and read_file("dam/desk/orders.json") == at_the_desk
  })
}

test "an order that can no longer change stays, with one warning if it's still to come"
    with scenarios {
  with_site(() => {
    write_orders([(60, 300), (120, 500)])
    describe_lock(one_pm)
    at = each(54, 57, 61)
    wait(1m * at)
    expect start_log() == if at == 57 { [crew_warning, put_off_line] } else { [put_off_line] }
    expect has_orders(if at < 55 { [(240, 500)] } else { [(60, 300), (240, 500)] })

    since = checkpoint()
    wait(2m)
    expect since.log_lines().is_empty()
  })
}

test "the crew is warned even if there's nothing to put off" with scenarios {
  with_site(() => {
    write_orders([(60, 300)])
    describe_lock(one_pm)
    wait(57m)
    expect start_log() == [crew_warning] and has_orders([(60, 300)])
  })
}

test "an order that has to wait for the new one's hold is logged as refused" with scenarios {
  with_site(() => {
    write_orders([(60, 500), (255, 200)])
    describe_lock(one_pm)
    expect start_log() == [
      put_off_line,
      `warn: refused gate="left" from="2027-03-01T13:15:00Z" until="2027-03-01T14:00:00Z" `
        + `reason="the gate would reverse within its minimum hold" `
        + `pending_mm=200 wanted_mm=200 ordered_mm=500`,
    ]
    expect has_orders([(240, 500), (300, 200)])
  })
}

// Left was to close at 10:00 as right opens, and is locked open until 21:00.
fn describe_swap(left_mm: Millimeters, right_mm: Millimeters) {
  write_orders([(-600, left_mm), (60, 0)], [(60, right_mm)])
  write_file("dam/reservoir.json", json.encode(with_lock(river_reservoir(), 0, 720)))
}

const swap_warning = `warn: the outflow will be over the banks highest_outflow_m3s="96.40" `
  + `from="2027-03-01T11:00:00Z"`

test "orders that are put off warn of an outflow over the banks, with no forecast" with scenarios {
  with_site(() => {
    describe_swap(1000, 1360)
    expect start_log().filter(line => line.contains("banks")) == [swap_warning]
    expect has_orders([(-600, 1000), (720, 0)], [(60, 480), (120, 960), (180, 1360)])
  })
}

test "putting off gives no warning of an outflow that just reaches the banks" with scenarios {
  with_site(() => {
    describe_swap(900, 800)
    expect not start_log().any(line => line.contains("banks"))
    expect has_orders([(-600, 900), (720, 0)], [(60, 480), (120, 800)])
  })
}

test "while the clock is behind, the crew is warned, and putting off waits for it" with scenarios {
  with_site(() => {
    write_orders([(60, 300), (120, 500)])
    start(["watch", "dam"])
    wait(61m)
    send_sigterm()
    move_clock(-20m)
    describe_lock(one_pm)
    expect start_log().first() == crew_warning
    expect consistently(18m, () => has_orders([(60, 300), (120, 500)]))
    expect becomes_true(2m, () => has_orders([(60, 300), (240, 500)]))
  })
}

// The forecast is too short to change the orders, which would stand.
test "orders that a full disk kept from being put off go before any forecast" with scenarios {
  with_site(() => {
    write_orders([(120, 500)])
    _ = start_log()
    send_sigterm()
    describe_lock(one_pm)
    write_file("dam/drop/calm", json.encode(forecast_of(101.0, [2.0])))
    set_disk_fault(:full)
    expect start_log().any(line => line.contains("will try again")) and has_orders([(120, 500)])

    set_disk_fault(:ok)
    expect becomes_true(32s, () => names_in("archive").size == 1) and has_orders([(240, 500)])
  })
}

test "whatever fails, no forecast is archived until a locked gate's orders are put off for good"
    with scenarios {
  with_site(() => {
    write_orders([(120, 500)])
    describe_lock(one_pm)
    write_file("dam/drop/calm", json.encode(forecast_of(101.0, [2.0])))
    main_host().edit_disk(disk => disk.restart(0))
    simulate(() => {
      start(["watch", "dam"])
      wait(2s)
    })

    power_loss()
    expect has_orders([(240, 500)]) or (has_orders([(120, 500)]) and names_in("archive").is_empty())
    _ = start_log()
    expect has_orders([(240, 500)])
  })
}
