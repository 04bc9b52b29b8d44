// A clock that's wrong never changes an order whose time has been seen to pass.
import json
import random
import server/scenarios {
  CommandResult, becomes_true, checkpoint, consistently, move_clock, power_loss, read_file,
  remove_file, run_command, send_sigterm, set_disk_fault, start, wait, write_file,
}
import ./samples { forecast_of, minute }
import ./scenes {
  expect_orders_stand, fails_with, flood, names_in, now, openings_at, orders, steady, with_watcher,
}

test "a clock that's set back doesn't withdraw an order that was carried out" with scenarios {
  with_watcher(() => {
    write_file("dam/drop/high", steady(102.5, issued: 0))
    wait(20m + 10s)  // This includes the first reading of drop/ after 09:20.
    expect openings_at(15) == [1000, 1500]
    at_the_desk = read_file("dam/desk/orders.json")

    is_restarted = each(false, true)
    if is_restarted { send_sigterm() }
    move_clock(-15m)
    since = checkpoint()
    if is_restarted { start(["watch", "dam"]) }
    write_file("dam/drop/low", steady(100.2, issued: 5))
    wait(13m)
    expect names_in("drop") == ["low"] and read_file("dam/desk/orders.json") == at_the_desk

    refusals = since.log_lines().filter(line => line.contains("the clock is behind"))
    expect refusals.size >= 26 and refusals.all(line => line.starts_with("error: "))
    expect refusals[0].contains("2027-03-01T09:05:") and refusals[0].contains("2027-03-01T09:20:")

    expect becomes_true(3m - 1s, () => names_in("archive").size == 2)
    expect [15, 74, 75, 134, 135].map(at => openings_at(at))
      == [[1000, 1500], [1000, 1500], [0, 1500], [0, 1500], [0, 0]]
  })
}

test "a forecast waits, and isn't rejected, while the clock is a day behind" with scenarios {
  with_watcher(() => {
    send_sigterm()
    move_clock(-24h)
    start(["watch", "dam"])
    wait(5m)
    write_file("dam/drop/flood", flood(issued: 5))
    write_file("dam/drop/stray", `{"hello": 1}`)
    wait(5m)
    expect names_in("drop") == ["flood", "stray"]

    move_clock(24h)
    expect becomes_true(32s, () => names_in("drop").is_empty())
    wait(1s)
    expect names_in("archive").size == 1 and names_in("rejected").size == 1
  })
}

test "a time that was seen while the disk was full isn't forgotten" with scenarios {
  with_watcher(() => {
    set_disk_fault(:full)
    wait(10m)
    move_clock(-9m)
    set_disk_fault(:ok)
    wait(31s)
    power_loss()
    start(["watch", "dam"])
    write_file("dam/drop/flood", flood())
    expect consistently(6m, () => names_in("drop") == ["flood"])
    expect becomes_true(3m, () => names_in("archive").size == 1)
  })
}

test "the watcher won't start until a damaged record of the time is removed" with scenarios {
  with_watcher(() => {
    send_sigterm()
    at_the_desk = read_file("dam/desk/orders.json")
    write_file("dam/work/latest-time", "damaged")
    fails_with("watch dam", `"dam/work/latest-time" doesn't hold a time`)
    expect read_file("dam/desk/orders.json") == at_the_desk

    remove_file("dam/work/latest-time")
    since = checkpoint()
    start(["watch", "dam"])
    expect becomes_true(2s, () => since.was_logged("info: watching"))
  })
}

const minutes_in_a_year = 365 * 24 * 60

test "a successful init is the way out after a clock that ran far ahead" with scenarios {
  with_watcher(() => {
    move_clock(1m * minutes_in_a_year)
    if each(false, true) {
      write_file("dam/drop/ahead", flood(issued: minutes_in_a_year))
    }

    wait(2m)
    archived = names_in("archive").size
    move_clock(-1m * minutes_in_a_year)

    send_sigterm()
    expect run_command("init dam left=0 right=0").exit_code == 1
    start(["watch", "dam"])
    write_file("dam/drop/waiting", steady(101.0, issued: 2))
    wait(10m)
    expect names_in("drop") == ["waiting"]

    send_sigterm()
    remove_file("dam/desk/orders.json")
    expect run_command("init dam left=0 right=0") == CommandResult {}
    start(["watch", "dam"])
    expect_orders_stand(forecast_of(101.0, [3.0], issued: 12), "101.01")
    expect names_in("archive").size == archived + 1
  })
}

// The watcher has surely seen the time `seen` on its clock, and nothing after `highest`.
data Dial { seen: Moment, highest: Moment }

// Lets time pass, and checks the rules. The watcher reads drop/ at least every half minute.
fn Dial.run_for(edit self, span: Duration) {
  (was, waiting, since) = (orders(), names_in("drop"), checkpoint())
  is_caught_up = now() >= @highest - 1m
  wait(span)
  for i, schedule in orders() {
    expect schedule.orders.filter(order => order.at <= @seen)
      == was[i].orders.filter(order => order.at <= @seen)
  }

  if now() < @seen - 1m {
    expect orders() == was and names_in("drop") == waiting
    expect since.was_logged("error: ")
  }

  if is_caught_up {
    expect names_in("drop").is_empty() and not since.was_logged("error: ")
  }

  (@seen, @highest) = (max(@seen, now() - 31s), max(@highest, now()))
}

// The forecasts share an issue time, so none is superseded, and no order is forgotten.
test "whatever the clock does, an order whose time has been seen to pass is never changed" (
  seed: u32,
) with scenarios {
  with_watcher(() => {
    var rng = random.new(seed), dial = Dial { seen: minute(0), highest: now() }, offset = 0s
    for number in 0..10 {
      is_restarted = rng.below(3) == 0
      if is_restarted { power_loss() }

      // The clock is put right, or moved by up to two minutes, or by up to half an hour.
      most = [0, 120, 1800][rng.below(3)]
      jump = if most == 0 { 0s - offset } else { 1s * (rng.below(2 * most) - most) }
      move_clock(jump)
      offset += jump

      if is_restarted { start(["watch", "dam"]) }
      (level_m, inflow) = if number % 2 == 0 { (102.5, 60.0) } else { (100.2, 2.0) }
      write_file("dam/drop/{number}", json.encode(forecast_of(level_m, List.filled(8, inflow))))
      dial.run_for(32s)
      dial.run_for(32s + 1s * rng.below(500))
    }

    expect names_in("rejected").is_empty()
  })
}
