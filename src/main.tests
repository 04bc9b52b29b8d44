// Tests of `init`, and of what keeps either command from starting.
import json
import server/scenarios {
  CommandResult, becomes_true, check_concurrent, checkpoint, consistently, main_host, move_clock,
  power_loss, read_file, remove_file, run_command, send_sigterm, set_disk_fault, start, wait,
  write_file,
}
import ./gates { Millimeters }
import ./order_file
import ./samples {
  Moves, example_reservoir, forecast_of, minute, reservoir_file, river_reservoir, with_lock,
  with_moves,
}
import ./scenes {
  fails_with, names_in, now, openings_at, orders, with_idle_site, with_site, with_watcher,
}

test "init records where the gates stand, and never replaces an order file" with scenarios {
  with_site(() => {
    expect run_command("init dam right=160 left=300") == CommandResult {}
    fails_with(
      "init dam left=0 right=0",
      "desk/orders.json already exists. Remove it to start afresh",
    )
    expect openings_at(0) == [300, 160]
  })
}

test "init needs one opening for each gate, on a notch" with scenarios {
  with_site(() => {
    fails_with("init dam left=0", `gate right needs an opening`)
    fails_with("init dam left=0 left=0", `gate left is given twice`)
    fails_with("init dam middle=0", `there's no gate middle`)
    fails_with("init dam left=-100", `"left=-100" isn't GATE=MM`)
    fails_with(
      "init dam left=333 right=0",
      `gate left has no notch at 333 mm. The nearest is 300 mm`,
    )
    fails_with(
      "init dam left=1100 right=0",
      `gate left has no notch at 1100 mm. The nearest is 1000 mm`,
    )
    expect read_file("dam/desk/orders.json") is none
  })
}

test "two inits at once act as if one ran after the other" with scenarios {
  with_site(() => check_concurrent("init dam left=0 right=0", "init dam left=100 right=0", busy: [
    "another spill-orders",
  ]))
}

test "a misspelled setting in reservoir.json is refused, and not left at its default"
    with scenarios {
  with_idle_site(() => {
    write_file("dam/reservoir.json", reservoir_file.replace("other_outflow_m3s", "other_outflow"))
    result = run_command("watch dam")
    expect result.exit_code == 1 and result.stderr.starts_with("error: reservoir.json: ")
    expect result.stderr.contains("other_outflow")
  })
}

test "the watcher won't start without a sound order file, or beside another" with scenarios {
  with_watcher(() => {
    fails_with("watch dam", "another spill-orders is using dam")
    send_sigterm()
    write_file("dam/reservoir.json", reservoir_file.replace("left", "west"))
    fails_with("watch dam", "desk/orders.json: its gates aren't those in reservoir.json")
    remove_file("dam/desk/orders.json")
    fails_with("watch dam", "desk/orders.json is missing. Run init to say where the gates stand")
  })
}

// ## The river

fn describe_river(fields: Str = `"rise_m3s": 20, "bank_m3s": 70, "flood_top_m": 103`) {
  write_file(
    "dam/reservoir.json",
    reservoir_file.replace(`"gates"`, "\"river\": \{{fields}}, \"gates\""),
  )
}

test "init and watch refuse a river that makes no sense, with the reason" with scenarios {
  with_site(() => {
    (fields, reason) = each(
      (
        `"rise_m3s": 5, "bank_m3s": 70, "flood_top_m": 103`,
        "rise_m3s is too small for gate right: 1360 to 1500 mm passes 5.6",
      ),
      (`"rise_m3s": 20, "bank_m3s": 2, "flood_top_m": 103`, "bank_m3s must be above other_outflow"),
      (`"rise_m3s": 20, "bank_m3s": 70, "flood_top_m": 101.9`, "flood_top_m can't be below high_m"),
      (`"bank_m3s": 70, "flood_top_m": 103`, "rise_m3s"),
      (`"rise_m3s": 20, "flood_top_m": 103`, "bank_m3s"),
      (`"rise_m3s": 20, "bank_m3s": 70`, "flood_top_m"),
    )
    describe_river(fields)
    result = run_command(each("init dam left=0 right=0", "watch dam"))
    expect result.exit_code == 1 and result.stderr.starts_with("error: reservoir.json: ")
    expect result.stderr.contains(reason) and read_file("dam/desk/orders.json") is none
  })
}

test "a river may be exactly at its limits" with scenarios {
  with_site(() => {
    describe_river(`"rise_m3s": 5.6, "bank_m3s": 2.001, "flood_top_m": 102`)
    expect run_command("init dam left=0 right=0") == CommandResult {}
  })
}

const breach_warning = "the pending orders break the rise limit"

fn steady_sixty() -> Text { json.encode(forecast_of(101.0, List.filled(12, 60.0))) }

// Plans without a river, and starts the watcher again with one at this minute.
fn add_river_at(number: Int) {
  write_file("dam/drop/a", steady_sixty())
  wait(minute(number) - now())
  expect openings_at(15) == [600, 880]
  send_sigterm()
  describe_river()
  start(["watch", "dam"])
  wait(1s)
}

fn outflow_at(number: Int) -> F64 { 2.0 + orders().sum(each => each.flow_at(minute(number))) }

test "pending orders that break a new rise limit are warned of, and then revised" with scenarios {
  with_watcher(() => {
    since = checkpoint()
    add_river_at(2)
    expect since.was_logged(breach_warning + ` from="2027-03-01T09:15:00Z"`)

    write_file("dam/drop/b", steady_sixty())
    expect becomes_true(2s, () => names_in("archive").size == 2)
    expect since.was_logged(`orders revised forecast="b"`)
    expect every at in 0..75 { outflow_at(at) <= 22.0 + 1e-9 }
  })
}

test "orders that break the limit stand once they're nearly due, and get no warning once past"
    with scenarios {
  with_watcher(() => {
    since = checkpoint()
    (at, is_warned_of) = each((11, true), (16, false))
    add_river_at(at)
    expect since.was_logged(breach_warning) == is_warned_of

    write_file("dam/drop/b", steady_sixty())
    expect becomes_true(2s, () => names_in("archive").size == 2)
    expect openings_at(15) == [600, 880] and openings_at(700) == [600, 880]
  })
}

// ## Locks

// `until` is JSON. It goes before the gate's name, so an error in it comes before that's been read.
fn describe_lock(until: Str, gate: Str = "left") {
  name = "\"name\": \"{gate}\""
  write_file(
    "dam/reservoir.json",
    reservoir_file.replace(name, "\"locked_until\": {until}, {name}"),
  )
}

test "init and watch refuse a lock that isn't a time, and name the gate" with scenarios {
  with_idle_site(() => {
    command = each("init dam left=0 right=0", "watch dam")
    if command.starts_with("init") { remove_file("dam/desk/orders.json") }
    at_the_desk = read_file("dam/desk/orders.json")

    gate = each("left", "right")
    describe_lock(each(`"soon"`, "5", "null", `"2027-03-01"`, `{"hours": 1}`), gate)
    result = run_command(command)
    expect result.exit_code == 1
      and result.stderr.starts_with("error: reservoir.json: gate {gate}: ")
    expect result.stderr.contains("locked_until")
    expect read_file("dam/desk/orders.json") == at_the_desk
  })
}

test "init takes a lock that's written as a forecast's issue time is" with scenarios {
  with_site(() => {
    describe_lock(each(`"2027-03-01T12:50:00Z"`, `"2027-03-01T13:50:00.5+01:00"`))
    expect run_command("init dam left=300 right=0") == CommandResult {}
  })
}

fn write_orders(left: Moves, right: Moves = []) {
  pending = with_moves(example_reservoir(), [left, right])
  write_file("dam/desk/orders.json", order_file.encode(pending, minute(0)))
}

fn has_orders(left: Moves, right: Moves = []) -> Bool {
  orders() == with_moves(example_reservoir(), [left, right])
}

// Starts the watcher, and returns what it logs at once.
fn start_log() -> List<Text> {
  since = checkpoint()
  start(["watch", "dam"])
  wait(1s)
  since.log_lines().filter(line => not line.starts_with("info: watching"))
}

const one_pm = `"2027-03-01T13:00:00Z"`
const put_off_line = `info: put off gate="left" until="2027-03-01T13:00:00Z"`

const crew_warning = `warn: an order that can no longer change will move a locked gate gate="left" `
  + `at="2027-03-01T10:00:00Z"`

test "a locked gate's orders are put off at the start, once, and aren't brought back"
    with scenarios {
  with_site(() => {
    write_orders([(60, 300), (120, 500), (420, 200)], [(60, 400)])
    describe_lock(`"2027-03-01T12:50:00Z"`)
    expect start_log() == [put_off_line]
    expect has_orders([(240, 500), (420, 200)], [(60, 400)])

    at_the_desk = read_file("dam/desk/orders.json")
    power_loss()
    if each(false, true) { write_file("dam/reservoir.json", reservoir_file) }
    expect start_log() == [] and read_file("dam/desk/orders.json") == at_the_desk
  })
}

test "a gate that would open and close again during its lock is left with no orders"
    with scenarios {
  with_site(() => {
    write_orders([(60, 300), (180, 0)])
    describe_lock(one_pm)
    expect start_log() == [put_off_line] and has_orders([])
  })
}

test "with nothing to put off, the order file is untouched" with scenarios {
  with_site(() => {
    write_orders([(60, 300), (180, 0)])
    at_the_desk = read_file("dam/desk/orders.json")
    describe_lock(each(`"2027-03-01T10:00:00Z"`, `"2027-02-28T13:00:00Z"`))
    expect start_log() == [] and read_file("dam/desk/orders.json") == at_the_desk
  })
}

test "an order that can no longer change stays, with one warning if it's still to come"
    with scenarios {
  with_site(() => {
    write_orders([(60, 300), (120, 500)])
    describe_lock(one_pm)
    at = each(54, 57, 61)
    wait(1m * at)
    expect start_log() == if at == 57 { [crew_warning, put_off_line] } else { [put_off_line] }
    expect has_orders(if at < 55 { [(240, 500)] } else { [(60, 300), (240, 500)] })

    since = checkpoint()
    wait(2m)
    expect since.log_lines().is_empty()
  })
}

test "the crew is warned even if there's nothing to put off" with scenarios {
  with_site(() => {
    write_orders([(60, 300)])
    describe_lock(one_pm)
    wait(57m)
    expect start_log() == [crew_warning] and has_orders([(60, 300)])
  })
}

test "an order that has to wait for the new one's hold is logged as refused" with scenarios {
  with_site(() => {
    write_orders([(60, 500), (255, 200)])
    describe_lock(one_pm)
    expect start_log() == [
      put_off_line,
      `warn: refused gate="left" from="2027-03-01T13:15:00Z" until="2027-03-01T14:00:00Z" `
        + `reason="the gate would reverse within its minimum hold" `
        + `pending_mm=200 wanted_mm=200 ordered_mm=500`,
    ]
    expect has_orders([(240, 500), (300, 200)])
  })
}

// Left was to close at 10:00 as right opens, and is locked open until 21:00.
fn describe_swap(left_mm: Millimeters, right_mm: Millimeters) {
  write_orders([(-600, left_mm), (60, 0)], [(60, right_mm)])
  write_file("dam/reservoir.json", json.encode(with_lock(river_reservoir(), 0, 720)))
}

const swap_warning = `warn: the outflow will be over the banks highest_outflow_m3s="96.40" `
  + `from="2027-03-01T11:00:00Z"`

test "orders that are put off warn of an outflow over the banks, with no forecast" with scenarios {
  with_site(() => {
    describe_swap(1000, 1360)
    expect start_log().filter(line => line.contains("banks")) == [swap_warning]
    expect has_orders([(-600, 1000), (720, 0)], [(60, 480), (120, 960), (180, 1360)])
  })
}

test "putting off gives no warning of an outflow that just reaches the banks" with scenarios {
  with_site(() => {
    describe_swap(900, 800)
    expect not start_log().any(line => line.contains("banks"))
    expect has_orders([(-600, 900), (720, 0)], [(60, 480), (120, 800)])
  })
}

test "while the clock is behind, the crew is warned, and putting off waits for it" with scenarios {
  with_site(() => {
    write_orders([(60, 300), (120, 500)])
    start(["watch", "dam"])
    wait(61m)
    send_sigterm()
    move_clock(-20m)
    describe_lock(one_pm)
    expect start_log().first() == crew_warning
    expect consistently(18m, () => has_orders([(60, 300), (120, 500)]))
    expect becomes_true(2m, () => has_orders([(60, 300), (240, 500)]))
  })
}

// The forecast is too short to change the orders, which would stand.
test "orders that a full disk kept from being put off go before any forecast" with scenarios {
  with_site(() => {
    write_orders([(120, 500)])
    _ = start_log()
    send_sigterm()
    describe_lock(one_pm)
    write_file("dam/drop/calm", json.encode(forecast_of(101.0, [2.0])))
    set_disk_fault(:full)
    expect start_log().any(line => line.contains("will try again")) and has_orders([(120, 500)])

    set_disk_fault(:ok)
    expect becomes_true(32s, () => names_in("archive").size == 1) and has_orders([(240, 500)])
  })
}

test "whatever fails, no forecast is archived until a locked gate's orders are put off for good"
    with scenarios {
  with_site(() => {
    write_orders([(120, 500)])
    describe_lock(one_pm)
    write_file("dam/drop/calm", json.encode(forecast_of(101.0, [2.0])))
    main_host().edit_disk(disk => disk.restart(0))
    simulate(() => {
      start(["watch", "dam"])
      wait(2s)
    })

    power_loss()
    expect has_orders([(240, 500)]) or (has_orders([(120, 500)]) and names_in("archive").is_empty())
    _ = start_log()
    expect has_orders([(240, 500)])
  })
}
