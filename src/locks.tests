import ./gates { Millimeters }
import ./reservoirs { Reservoir }
import ./samples { example_reservoir, minute, with_moves, with_lock }

type Moves = List<(Int, Millimeters)>

fn moves_of(schedule: Schedule) -> Moves {
  schedule.orders[1..].map(order => ((order.at - minute(0)).seconds() / 60, order.opening_mm))
}

// Returns each gate's moves, once those from minute 15 on have been put off.
fn after(reservoir: Reservoir, left: Moves, right: Moves = []) -> List<Moves> {
  put_off(with_moves(reservoir, [left, right]), minute(15)).map(draft => moves_of(draft.revised))
}

// Left's hold is an hour, and it's free at minute 240.
fn left_locked() -> Reservoir { with_lock(example_reservoir(), 0, 230) }

test "one order takes the place of those that are put off, and the others stay" {
  expect after(left_locked(), [(60, 300), (120, 500), (420, 200)], [(60, 400)])
    == [[(240, 500), (420, 200)], [(60, 400)]]
}

test "a gate that would be back where it stands gets no order" {
  expect after(left_locked(), [(60, 300), (180, 0)]) == [[], []]
  expect after(left_locked(), [(60, 300), (240, 0), (300, 100)]) == [[(300, 100)], []]
}

test "an order that's due as the gate is freed is merged with those that are put off" {
  expect after(left_locked(), [(60, 500), (240, 200)]) == [[(240, 200)], []]
}

test "an order that can no longer change stays, and the gate stands where that leaves it" {
  expect after(left_locked(), [(0, 300), (15, 500), (120, 100)]) == [[(0, 300), (240, 100)], []]
}

test "a later order that would reverse within the new order's hold waits for that" {
  expect after(left_locked(), [(60, 500), (255, 200), (315, 400), (600, 0)])
    == [[(240, 500), (300, 200), (360, 400), (600, 0)], []]
  expect after(left_locked(), [(60, 500), (180, 400), (255, 300)]) == [[(240, 400), (300, 300)], []]
}

test "each gate is put off until it's free" {
  expect after(with_lock(left_locked(), 1, 90), [(60, 500)], [(60, 400)])
    == [[(240, 500)], [(90, 400)]]
}
