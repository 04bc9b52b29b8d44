// Tests of README.md's example, of `init`, and of what keeps either command from starting.
import json
import server/scenarios {
  CommandResult, check_concurrent, checkpoint, read_file, remove_file, run_command, send_sigterm,
  start, wait, write_file,
}
import ./samples { forecast_of, minute, reservoir_file }
import ./scenes {
  describe_lock, describe_river, fails_with, openings_at, orders, with_idle_site, with_site,
  with_watcher,
}

test "the example in README.md does as it says, at any minute of a quarter hour" with scenarios {
  with_site(() => {
    at = each(0..15)
    wait(1m * at)
    expect run_command("init dam left=0 right=0") == CommandResult {}
    since = checkpoint()
    start(["watch", "dam"])
    storm = forecast_of(101.2, [10.0, 15.0, 30.0, 60.0, 90.0, 90.0, 70.0, 40.0, 20.0, 10.0], at)
    write_file("dam/drop/storm.json", json.encode(storm))
    wait(1s)
    for text in ["refused", "orders revised", "archived"] { expect since.was_logged(text) }
    expect not since.was_logged("outside its targets")
    expect orders().map(schedule => schedule.orders[1].at) == [minute(75), minute(135)]
    expect orders().all(each => each.last().action is :close and each.last().opening_mm > 0)
  })
}

test "init records where the gates stand, and never replaces an order file" with scenarios {
  with_site(() => {
    expect run_command("init dam right=160 left=300") == CommandResult {}
    fails_with(
      "init dam left=0 right=0",
      "desk/orders.json already exists. Remove it to start afresh",
    )
    expect openings_at(0) == [300, 160]
  })
}

test "init needs one opening for each gate, on a notch" with scenarios {
  with_site(() => {
    fails_with("init dam left=0", `gate right needs an opening`)
    fails_with("init dam left=0 left=0", `gate left is given twice`)
    fails_with("init dam middle=0", `there's no gate middle`)
    fails_with("init dam left=-100", `"left=-100" isn't GATE=MM`)
    fails_with(
      "init dam left=333 right=0",
      `gate left has no notch at 333 mm. The nearest is 300 mm`,
    )
    fails_with(
      "init dam left=1100 right=0",
      `gate left has no notch at 1100 mm. The nearest is 1000 mm`,
    )
    expect read_file("dam/desk/orders.json") is none
  })
}

test "two inits at once act as if one ran after the other" with scenarios {
  with_site(() => check_concurrent("init dam left=0 right=0", "init dam left=100 right=0", busy: [
    "another spill-orders",
  ]))
}

test "a misspelled setting in reservoir.json is refused, and not left at its default"
    with scenarios {
  with_idle_site(() => {
    write_file("dam/reservoir.json", reservoir_file.replace("other_outflow_m3s", "other_outflow"))
    result = run_command("watch dam")
    expect result.exit_code == 1 and result.stderr.starts_with("error: reservoir.json: ")
    expect result.stderr.contains("other_outflow")
  })
}

test "the watcher won't start without a sound order file, or beside another" with scenarios {
  with_watcher(() => {
    fails_with("watch dam", "another spill-orders is using dam")
    send_sigterm()
    write_file("dam/reservoir.json", reservoir_file.replace("left", "west"))
    fails_with("watch dam", "desk/orders.json: its gates aren't those in reservoir.json")
    remove_file("dam/desk/orders.json")
    fails_with("watch dam", "desk/orders.json is missing. Run init to say where the gates stand")
  })
}

test "init and watch refuse a river that makes no sense, with the reason" with scenarios {
  with_site(() => {
    (fields, reason) = each(
      (
        `"rise_m3s": 5, "bank_m3s": 70, "flood_top_m": 103`,
        "rise_m3s is too small for gate right: 1360 to 1500 mm passes 5.6",
      ),
      (`"rise_m3s": 20, "bank_m3s": 2, "flood_top_m": 103`, "bank_m3s must be above other_outflow"),
      (`"rise_m3s": 20, "bank_m3s": 70, "flood_top_m": 101.9`, "flood_top_m can't be below high_m"),
      (`"bank_m3s": 70, "flood_top_m": 103`, "rise_m3s"),
      (`"rise_m3s": 20, "flood_top_m": 103`, "bank_m3s"),
      (`"rise_m3s": 20, "bank_m3s": 70`, "flood_top_m"),
    )
    describe_river(fields)
    result = run_command(each("init dam left=0 right=0", "watch dam"))
    expect result.exit_code == 1 and result.stderr.starts_with("error: reservoir.json: ")
    expect result.stderr.contains(reason) and read_file("dam/desk/orders.json") is none
  })
}

test "a river may be exactly at its limits" with scenarios {
  with_site(() => {
    describe_river(`"rise_m3s": 5.6, "bank_m3s": 2.001, "flood_top_m": 102`)
    expect run_command("init dam left=0 right=0") == CommandResult {}
  })
}

test "init and watch refuse a lock that isn't a time, and name the gate" with scenarios {
  with_idle_site(() => {
    command = each("init dam left=0 right=0", "watch dam")
    if command.starts_with("init") { remove_file("dam/desk/orders.json") }
    at_the_desk = read_file("dam/desk/orders.json")

    gate = each("left", "right")
    describe_lock(each(`"soon"`, "5", "null", `"2027-03-01"`, `{"hours": 1}`), gate)
    result = run_command(command)
    expect result.exit_code == 1
      and result.stderr.starts_with("error: reservoir.json: gate {gate}: ")
    expect result.stderr.contains("locked_until")
    expect read_file("dam/desk/orders.json") == at_the_desk
  })
}

test "init takes a lock that's written as a forecast's issue time is" with scenarios {
  with_site(() => {
    describe_lock(each(`"2027-03-01T12:50:00Z"`, `"2027-03-01T13:50:00.5+01:00"`))
    expect run_command("init dam left=300 right=0") == CommandResult {}
  })
}
