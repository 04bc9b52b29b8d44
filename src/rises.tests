import ./gates { Gate }
import ./reservoirs { River }
import ./samples { Moves, example_river, left_gate, minute, river_reservoir, schedule_with }

// Each of these gates passes 4 m3/s for each 100 mm, and has no hold. The limit is 20 m3/s.
fn twin_gates() -> Reservoir {
  gates = ["a", "b"].map(name => Gate { ..left_gate(), name, hold_minutes: 0 })
  Reservoir { ..river_reservoir(), gates }
}

fn twins(first: Moves, second: Moves = []) -> List<Schedule> {
  [schedule_with(first, twin_gates().gates[0]), schedule_with(second, twin_gates().gates[1])]
}

fn breach(first: Moves, second: Moves = []) -> Moment? {
  first_breach(twin_gates(), twins(first, second), minute(0))
}

test "the limit may be reached every 60 minutes, and no sooner" {
  expect breach([(0, 500), (60, 1000)]) is none
  expect breach([(0, 500), (59, 600)]) == minute(59)
  expect breach([(0, 600)]) == minute(0)
}

test "orders at one time count together" {
  expect breach([(0, 300)], [(0, 300)]) == minute(0)
  expect breach([(-120, 1000), (0, 0)], [(0, 1000)]) is none
}

test "a rise counts from the least outflow, however brief" {
  expect breach([(-120, 1000), (-10, 0), (-5, 500), (45, 600)]) == minute(45)
}

test "after a rise that was too fast, the outflow may fall or stay, but not rise" {
  expect breach([(-15, 1000), (0, 900)]) is none
  expect breach([(-15, 1000), (0, 900)], [(0, 100)]) is none
  expect breach([(-15, 1000), (0, 800), (15, 900)]) == minute(15)
}

test "a gate whose opening before its oldest order is forgotten is taken to have been shut" {
  forgetful = twins([(-120, 400), (-15, 500), (0, 600)]).map(each => each.since(minute(-10)))
  expect first_breach(twin_gates(), forgetful, minute(0)) == minute(0)
  expect Ramp.at(twin_gates(), forgetful, minute(0))?.allowed(minute(0), [600, 0]) == [500, 0]
}

test "a ramp counts the orders before its start, and lets a closing make room for an opening" {
  ramp = Ramp.at(twin_gates(), twins([(-30, 300), (0, 1000)]), minute(0)) else panic("no river")
  expect [15, 30].map(at => ramp.allowed(minute(at), [1000, 0])) == [[500, 0], [800, 0]]
  expect ramp.allowed(minute(0), [0, 1000]) == [0, 500]
}

test "a step of exactly the limit is allowed, however it's rounded" {
  reservoir = river_reservoir(River { ..example_river, rise_m3s: 5.6 })
  (left, right) = (reservoir.gates[0], reservoir.gates[1])
  opening = 100 * each(1..=10)
  orders = [schedule_with([(-120, opening)], left), schedule_with([(-120, 1360), (0, 1500)], right)]
  expect first_breach(reservoir, orders, minute(0)) is none
  expect Ramp.at(reservoir, orders, minute(0))?.allowed(minute(0), [opening, 1500])
    == [opening, 1500]
}
