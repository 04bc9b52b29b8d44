import random
import ./reservoirs { River }
import ./samples {
  Moves, example_reservoir, example_river, minute, river_reservoir, with_lock, with_moves,
}

fn moves_of(schedule: Schedule) -> Moves {
  schedule.orders[1..].map(order => ((order.at - minute(0)).seconds() / 60, order.opening_mm))
}

// Returns each gate's moves, once those from minute 15 on have been put off.
fn after(reservoir: Reservoir, left: Moves, right: Moves = []) -> List<Moves> {
  put_off(reservoir, with_moves(reservoir, [left, right]), minute(15))
    .map(draft => moves_of(draft.revised))
}

// Left's hold is an hour, and it's free at minute 240.
fn left_locked() -> Reservoir { with_lock(example_reservoir(), 0, 230) }

test "one order takes the place of those that are put off, and the others stay" {
  expect after(left_locked(), [(60, 300), (120, 500), (420, 200)], [(60, 400)])
    == [[(240, 500), (420, 200)], [(60, 400)]]
}

test "a gate that would be back where it stands gets no order" {
  expect after(left_locked(), [(60, 300), (180, 0)]) == [[], []]
  expect after(left_locked(), [(60, 300), (240, 0), (300, 100)]) == [[(300, 100)], []]
}

test "an order that's due as the gate is freed is merged with those that are put off" {
  expect after(left_locked(), [(60, 500), (240, 200)]) == [[(240, 200)], []]
}

test "an order that can no longer change stays, and the gate stands where that leaves it" {
  expect after(left_locked(), [(0, 300), (15, 500), (120, 100)]) == [[(0, 300), (240, 100)], []]
}

test "a later order that would reverse within the new order's hold waits for that" {
  expect after(left_locked(), [(60, 500), (255, 200), (315, 400), (600, 0)])
    == [[(240, 500), (300, 200), (360, 400), (600, 0)], []]
  expect after(left_locked(), [(60, 500), (180, 400), (255, 300)]) == [[(240, 400), (300, 300)], []]
}

test "each gate is put off until it's free" {
  expect after(with_lock(left_locked(), 1, 90), [(60, 500)], [(60, 400)])
    == [[(240, 500)], [(90, 400)]]
}

// ## With a river
// Each gate passes 4 m3/s for each 100 mm. The limit is 20 m3/s.

fn river_locked() -> Reservoir { with_lock(river_reservoir(), 0, 230) }

test "a freed gate opens at once as far as the rise limit allows, and the rest an hour later" {
  expect after(river_locked(), [(60, 300), (120, 500)]) == [[(240, 500)], []]
  expect after(river_locked(), [(60, 500), (120, 900), (420, 200)])
    == [[(240, 500), (300, 900), (420, 200)], []]
}

test "a freed gate leaves room for the other's openings, before and after" {
  expect after(river_locked(), [(60, 500)], [(210, 240)])
    == [[(240, 200), (270, 500)], [(210, 240)]]
  expect after(river_locked(), [(60, 500)], [(240, 240)])
    == [[(240, 200), (300, 500)], [(240, 240)]]
  expect after(river_locked(), [(60, 500)], [(285, 400)])
    == [[(240, 100), (300, 200), (345, 500)], [(285, 400)]]
}

test "an opening that counted on the locked gate's closing is cut short" {
  expect after(river_locked(), [(-120, 500), (60, 0)], [(60, 960)])
    == [[(-120, 500), (240, 0)], [(60, 480), (120, 960)]]
}

test "another gate's orders that already broke the limit stay" {
  expect after(river_locked(), [(60, 500)], [(210, 960)]) == [[(270, 500)], [(210, 960)]]
}

// Draws a day's orders that keep the holds and any rise limit.
pub fn drawn_moves(edit rng: random.Rng, reservoir: Reservoir) -> List<Moves> {
  var orders = with_moves(reservoir, reservoir.gates.map(_ => Moves()))
  for at in -120..1440 by 15 {
    var next = copy orders
    for edit schedule in next {
      notch = schedule.gate.nearest_notch(rng.below(schedule.gate.travel_mm + 1))
      if rng.below(3) == 0 and notch != schedule.last().opening_mm {
        _ = schedule.try_move(minute(at), notch)
      }
    }

    if rises.first_breach(reservoir, next, minute(at)) is none { orders = next }
  }

  orders.map(schedule => moves_of(schedule))
}

fn opening_at(moves: Moves, time: Int) -> Int { moves.last_where(move => move.0 <= time)?.1 else 0 }

test "whatever is put off, locked gates stand still, the rise limit is kept, and all catch up" (
  seed: u32,
) {
  var rng = random.new(seed), reservoir = example_reservoir()
  rise_m3s = F64(6 + rng.below(40))
  if rng.below(4) > 0 { reservoir.river = River { ..example_river, rise_m3s } }
  for edit gate in reservoir.gates { gate.hold_minutes = rng.below(150) }
  [left, right] = drawn_moves(edit rng, reservoir) else panic("there are two gates")

  locks = [rng.below(1500), rng.below(2) * rng.below(1500)]
  reservoir = with_lock(with_lock(reservoir, 0, locks[0]), 1, locks[1])
  revised = after(reservoir, left, right)
  for i, was in [left, right] {
    expect revised[i].filter(move => move.0 < max(locks[i], 15)) == was.filter(move => move.0 < 15)
    expect opening_at(revised[i], 9000) == opening_at(was, 9000)
  }

  if reservoir.river is none {
    if locks[1] == 0 { expect revised[1] == right }
    free = max(locks[0].round_up(15), 15)
    expect opening_at(revised[0], free) == opening_at(left, free)
    return
  }

  spills = List.filled_by(300, quarter => {
    0.04 * F64(revised.sum(moves => opening_at(moves, 15 * (quarter - 3))))
  })

  for i in 4..spills.size {
    expect spills[i] <= spills[i - 1] + 1e-9
      or spills[i - 4..i].all(earlier => spills[i] - earlier <= rise_m3s + 1e-9)
  }
}
