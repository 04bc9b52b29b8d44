// These tests run the real main on a simulated machine.
import server/scenarios {
  CommandResult, check_all_or_nothing, check_concurrent, read_file, run_command, write_file,
}
import ./order_file
import ./samples { example_reservoir, minute, reservoir_file }
import ./schedules { Schedule }

fn with_site(scene: fn()) {
  scenarios.run(main, autostart: false, () => {
    write_file("dam/reservoir.json", reservoir_file)
    scene()
  })
}

fn orders() -> List<Schedule> {
  order_file.decode(read_file("dam/desk/orders.json") else "", example_reservoir().gates)
}

fn openings_at(number: Int) -> List<Int> {
  orders().map(schedule => Int(schedule.opening_at(minute(number))))
}

fn fails_with(arguments: Str, message: Str) {
  expect run_command(arguments) == CommandResult { exit_code: 1, stderr: "error: {message}\n" }
}

test "init records where the gates stand, and never replaces an order file" with scenarios {
  with_site(() => {
    expect run_command("init dam right=160 left=300") == CommandResult {}
    fails_with(
      "init dam left=0 right=0",
      "desk/orders.json already exists. Remove it to start afresh",
    )
    expect openings_at(0) == [300, 160]
  })
}

test "init needs one opening for each gate, on a notch" with scenarios {
  with_site(() => {
    fails_with("init dam left=0", `gate right needs an opening`)
    fails_with("init dam left=0 left=0", `gate left is given twice`)
    fails_with("init dam middle=0", `there's no gate middle`)
    fails_with("init dam left=-100", `"left=-100" isn't GATE=MM`)
    fails_with(
      "init dam left=333 right=0",
      `gate left has no notch at 333 mm. The nearest is 300 mm`,
    )
    fails_with(
      "init dam left=1100 right=0",
      `gate left has no notch at 1100 mm. The nearest is 1000 mm`,
    )
    expect read_file("dam/desk/orders.json") is none
  })
}

test "two inits at once act as if one ran after the other" with scenarios {
  with_site(() => check_concurrent("init dam left=0 right=0", "init dam left=100 right=0", busy: [
    "another spill-orders",
  ]))
}
