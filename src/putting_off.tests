// What the desk and the log get when a gate is locked. Which orders take the place of those that
// are put off is in locks.tests.
import json
import random
import system { Disks, FakeDisk, FakeLog }
import time
import server/scenarios {
  becomes_true, checkpoint, consistently, main_host, move_clock, power_loss, read_file,
  send_sigterm, set_disk_fault, start, wait, write_file,
}
import ./fake_site { banks_warning, logged, saved_orders, site_with, was_logged }
import ./gates { Millimeters }
import ./locks { drawn_moves }
import ./order_file
import ./reservoirs { River }
import ./samples {
  Moves, example_reservoir, example_river, forecast_of, minute, reservoir_file, river_reservoir,
  with_lock, with_moves,
}
import ./scenes { describe_lock, names_in, orders, with_site }

fn write_orders(left: Moves, right: Moves = []) {
  pending = with_moves(example_reservoir(), [left, right])
  write_file("dam/desk/orders.json", order_file.encode(pending, minute(0)))
}

fn has_orders(left: Moves, right: Moves = []) -> Bool {
  orders() == with_moves(example_reservoir(), [left, right])
}

// Starts the watcher, and returns what it logs at once.
fn start_log() -> List<Text> {
  since = checkpoint()
  start(["watch", "dam"])
  wait(1s)
  since.log_lines().filter(line => not line.starts_with("info: watching"))
}

const one_pm = `"2027-03-01T13:00:00Z"`
const put_off_line = `info: put off gate="left" until="2027-03-01T13:00:00Z"`

const crew_warning = `warn: an order that can no longer change will move a locked gate gate="left" `
  + `at="2027-03-01T10:00:00Z"`

test "a locked gate's orders are put off at the start, once, and aren't brought back"
    with scenarios {
  with_site(() => {
    write_orders([(60, 300), (120, 500), (420, 200)], [(60, 400)])
    describe_lock(`"2027-03-01T12:50:00Z"`)
    expect start_log() == [put_off_line]
    expect has_orders([(240, 500), (420, 200)], [(60, 400)])

    at_the_desk = read_file("dam/desk/orders.json")
    power_loss()
    if each(false, true) { write_file("dam/reservoir.json", reservoir_file) }
    expect start_log() == [] and read_file("dam/desk/orders.json") == at_the_desk
  })
}

test "a gate that would open and close again during its lock is left with no orders"
    with scenarios {
  with_site(() => {
    write_orders([(60, 300), (180, 0)])
    describe_lock(one_pm)
    expect start_log() == [put_off_line] and has_orders([])
  })
}

test "with nothing to put off, the order file is untouched" with scenarios {
  with_site(() => {
    write_orders([(60, 300), (180, 0)])
    at_the_desk = read_file("dam/desk/orders.json")
    describe_lock(each(`"2027-03-01T10:00:00Z"`, `"2027-02-28T13:00:00Z"`))
    expect start_log() == [] and read_file("dam/desk/orders.json") == at_the_desk
  })
}

test "an order that can no longer change stays, with one warning if it's still to come"
    with scenarios {
  with_site(() => {
    write_orders([(60, 300), (120, 500)])
    describe_lock(one_pm)
    at = each(54, 57, 61)
    wait(1m * at)
    expect start_log() == if at == 57 { [crew_warning, put_off_line] } else { [put_off_line] }
    expect has_orders(if at < 55 { [(240, 500)] } else { [(60, 300), (240, 500)] })

    since = checkpoint()
    wait(2m)
    expect since.log_lines().is_empty()
  })
}

test "the crew is warned even if there's nothing to put off" with scenarios {
  with_site(() => {
    write_orders([(60, 300)])
    describe_lock(one_pm)
    wait(57m)
    expect start_log() == [crew_warning] and has_orders([(60, 300)])
  })
}

test "an order that has to wait for the new one's hold is logged as refused" with scenarios {
  with_site(() => {
    write_orders([(60, 500), (255, 200)])
    describe_lock(one_pm)
    expect start_log() == [
      put_off_line,
      `warn: refused gate="left" from="2027-03-01T13:15:00Z" until="2027-03-01T14:00:00Z" `
        + `reason="the gate would reverse within its minimum hold" `
        + `pending_mm=200 wanted_mm=200 ordered_mm=500`,
    ]
    expect has_orders([(240, 500), (300, 200)])
  })
}

test "while the clock is behind, the crew is warned, and putting off waits for it" with scenarios {
  with_site(() => {
    write_orders([(60, 300), (120, 500)])
    start(["watch", "dam"])
    wait(61m)
    send_sigterm()
    move_clock(-20m)
    describe_lock(one_pm)
    expect start_log().first() == crew_warning
    expect consistently(18m, () => has_orders([(60, 300), (120, 500)]))
    expect becomes_true(2m, () => has_orders([(60, 300), (240, 500)]))
  })
}

// The forecast is too short to change the orders, which would stand.
test "orders that a full disk kept from being put off go before any forecast" with scenarios {
  with_site(() => {
    write_orders([(120, 500)])
    _ = start_log()
    send_sigterm()
    describe_lock(one_pm)
    write_file("dam/drop/calm", json.encode(forecast_of(101.0, [2.0])))
    set_disk_fault(:full)
    expect start_log().any(line => line.contains("will try again")) and has_orders([(120, 500)])

    set_disk_fault(:ok)
    expect becomes_true(32s, () => names_in("archive").size == 1) and has_orders([(240, 500)])
  })
}

test "whatever fails, no forecast is archived until a locked gate's orders are put off for good"
    with scenarios {
  with_site(() => {
    write_orders([(120, 500)])
    describe_lock(one_pm)
    write_file("dam/drop/calm", json.encode(forecast_of(101.0, [2.0])))
    main_host().edit_disk(disk => disk.restart(0))
    simulate(() => {
      start(["watch", "dam"])
      wait(2s)
    })

    power_loss()
    expect has_orders([(240, 500)]) or (has_orders([(120, 500)]) and names_in("archive").is_empty())
    _ = start_log()
    expect has_orders([(240, 500)])
  })
}

// ## The banks' warning

// Left was to close at 10:00 as right opens, and is locked open until 21:00.
fn describe_swap(left_mm: Millimeters, right_mm: Millimeters) {
  write_orders([(-600, left_mm), (60, 0)], [(60, right_mm)])
  write_file("dam/reservoir.json", json.encode(with_lock(river_reservoir(), 0, 720)))
}

const swap_warning = `warn: the outflow will be over the banks highest_outflow_m3s="96.40" `
  + `from="2027-03-01T11:00:00Z"`

test "orders that are put off warn of an outflow over the banks, with no forecast" with scenarios {
  with_site(() => {
    describe_swap(1000, 1360)
    expect start_log().filter(line => line.contains("banks")) == [swap_warning]
    expect has_orders([(-600, 1000), (720, 0)], [(60, 480), (120, 960), (180, 1360)])
  })
}

test "putting off gives no warning of an outflow that just reaches the banks" with scenarios {
  with_site(() => {
    describe_swap(900, 800)
    expect not start_log().any(line => line.contains("banks"))
    expect has_orders([(-600, 900), (720, 0)], [(60, 480), (120, 800)])
  })
}

// Returns the outflow in each quarter hour from minute 15 until well after the last order.
fn outflows_at_the_desk() -> List<F64> {
  orders = saved_orders()
  List.filled_by(300, quarter => {
    2.0 + F64(orders.sum(each => each.opening_at(minute(15 + 15 * quarter)))) / 25.0
  })
}

test "whatever is put off, the warning says when and how far the outflow is over the banks" (
  seed: u32,
) with Fs, Disk, Disks, FileInfo, FileControl = FakeDisk.new(), Log = FakeLog.new() {
  var rng = random.new(seed)
  river = River { ..example_river, bank_m3s: F64(30 + rng.below(75)) }
  moves = drawn_moves(edit rng, river_reservoir(river))
  reservoir = with_lock(river_reservoir(river), rng.below(2), rng.below(1800))
  pending = with_moves(reservoir, moves)
  _ = site_with(reservoir, pending)

  var clock = Site.open("dam").load_timekeeper()
  put_off_orders(Site.open("dam"), edit clock)
  if saved_orders() == pending { return expect_no_banks_warning() }

  outflows = outflows_at_the_desk()
  first = outflows.find_where(outflow => outflow > river.bank_m3s + 1e-9)
    else return expect_no_banks_warning()
  expect logged(banks_warning, "from") == "{time.Timestamp.of(minute(15 + 15 * first))}"
  expect logged(banks_warning, "highest_outflow_m3s")
    == outflows[first..].max_by(outflow => outflow)?.to_fixed(2)
}

fn expect_no_banks_warning() { expect not was_logged(banks_warning) }
