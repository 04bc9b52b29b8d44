// What outlasts a restart or `init`, and what starts afresh.
import json
import server/scenarios {
  CommandResult, becomes_true, checkpoint, power_loss, remove_file, run_command, send_sigterm,
  start, wait, write_file,
}
import ./samples { forecast_of, minute, storm }
import ./scenes {
  drought, expect_orders_stand, flood, names_in, openings_at, orders, with_idle_site, with_site,
  with_watcher,
}

test "a hold outlasts a restart" with scenarios {
  with_watcher(() => {
    write_file("dam/drop/a", flood())
    wait(20m)
    power_loss()
    start(["watch", "dam"])
    write_file("dam/drop/b", drought(issued: 20))
    expect becomes_true(2s, () => names_in("archive").size == 2)
    expect [74, 75, 134, 135].map(at => openings_at(at))
      == [[1000, 1500], [0, 1500], [0, 1500], [0, 0]]
  })
}

test "a hold outlasts a restart, when the move is the oldest order that's kept" with scenarios {
  with_watcher(() => {
    write_file("dam/drop/a", flood())
    wait(20m)
    write_file("dam/drop/b", drought(issued: 20))
    wait(1m)
    write_file("dam/drop/c", flood(issued: 21))
    wait(1m)
    expect orders().all(schedule => schedule.orders[0].at == minute(15))
    expect openings_at(75) == [1000, 1500]

    power_loss()
    start(["watch", "dam"])
    write_file("dam/drop/d", drought(issued: 22))
    expect becomes_true(2s, () => names_in("archive").size == 4)
    expect [74, 75, 134, 135].map(at => openings_at(at))
      == [[1000, 1500], [0, 1500], [0, 1500], [0, 0]]
  })
}

test "after init, each gate waits for its hold" with scenarios {
  with_site(() => {
    expect run_command("init dam left=0 right=0") == CommandResult {}
    start(["watch", "dam"])
    write_file("dam/drop/flood", flood())
    expect becomes_true(2s, () => names_in("archive").size == 1)

    // The init was just after minute 0.
    expect orders().map(schedule => schedule.orders[1].at) == [minute(75), minute(135)]
  })
}

// The gates were shut until they were opened by hand at minute 300, so the pool is then at 103.2 m.
// Had they been open since the forecast's issue, it would be at 98.8 m.
test "a forecast from before the gates were opened by hand doesn't shut them again" with scenarios {
  with_idle_site(() => {
    wait(5h)
    remove_file("dam/desk/orders.json")
    expect run_command("init dam left=1000 right=1500") == CommandResult {}
    since = checkpoint()
    start(["watch", "dam"])
    write_file("dam/drop/latest", json.encode(forecast_of(101.5, storm(40.0, 90.0, hour: 10))))
    wait(2s)
    expect orders().all(schedule => schedule.orders.size == 1)
    expect names_in("rejected").size == 1 and since.was_logged("it was issued before init")
  })
}

test "a forecast that's older than the last one used is still rejected after init" with scenarios {
  with_watcher(() => {
    expect_orders_stand(forecast_of(101.0, [2.0], issued: 5), "101.00")
    send_sigterm()
    remove_file("dam/desk/orders.json")
    expect run_command("init dam left=0 right=0") == CommandResult {}
    since = checkpoint()
    start(["watch", "dam"])
    write_file("dam/drop/older", flood())
    expect becomes_true(2s, () => since.was_logged("a later forecast has already been used"))
  })
}

// The last forecast is followed by an inflow of 22 from 11:00 to 11:30, and 12 from 13:00 to 15:00.
test "what's been forecast outlasts a restart, a crash, init and an emptied archive"
    with scenarios {
  with_watcher(() => {
    expect_orders_stand(forecast_of(100.5, [2.0, 2.0, 2.0, 2.0, 12.0, 12.0]), "100.68")
    wait(30m)
    expect_orders_stand(forecast_of(100.6, [2.0, 22.0], issued: 30), "100.96")
    wait(30m)

    (is_crash, is_reset) = (each(false, true), each(false, true))
    if is_crash { power_loss() } else { send_sigterm() }
    if is_reset {
      for name in names_in("archive") { remove_file("dam/archive/{name}") }
      remove_file("dam/desk/orders.json")
      expect run_command("init dam left=0 right=0") == CommandResult {}
    }

    start(["watch", "dam"])
    expect_orders_stand(forecast_of(100.6, [2.0], issued: 60), "100.87")
  })
}
