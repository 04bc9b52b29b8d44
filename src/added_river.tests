// A river is added to a site whose pending orders were planned without one.
import json
import server/scenarios { becomes_true, checkpoint, send_sigterm, start, wait, write_file }
import ./fake_site { names_in }
import ./samples { forecast_of, minute }
import ./scenes { describe_river, now, openings_at, orders, with_watcher }

const breach_warning = "the pending orders break the rise limit"

fn steady_sixty() -> Text { json.encode(forecast_of(101.0, List.filled(12, 60.0))) }

// Plans without a river, and starts the watcher again with one at this minute.
fn add_river_at(number: Int) {
  write_file("dam/drop/a", steady_sixty())
  wait(minute(number) - now())
  expect openings_at(15) == [600, 880]
  send_sigterm()
  describe_river()
  start(["watch", "dam"])
  wait(1s)
}

fn outflow_at(number: Int) -> F64 { 2.0 + orders().sum(each => each.flow_at(minute(number))) }

test "pending orders that break a new rise limit are warned of, and then revised" with scenarios {
  with_watcher(() => {
    since = checkpoint()
    add_river_at(2)
    expect since.was_logged(breach_warning + ` from="2027-03-01T09:15:00Z"`)

    write_file("dam/drop/b", steady_sixty())
    expect becomes_true(2s, () => names_in("archive").size == 2)
    expect since.was_logged(`orders revised forecast="b"`)
    expect every at in 0..75 { outflow_at(at) <= 22.0 + 1e-9 }
  })
}

test "orders that break the limit stand once they're nearly due, and get no warning once past"
    with scenarios {
  with_watcher(() => {
    since = checkpoint()
    (at, is_warned_of) = each((11, true), (16, false))
    add_river_at(at)
    expect since.was_logged(breach_warning) == is_warned_of

    write_file("dam/drop/b", steady_sixty())
    expect becomes_true(2s, () => names_in("archive").size == 2)
    expect openings_at(15) == [600, 880] and openings_at(700) == [600, 880]
  })
}
