import random
import ./exact_pool { Case }
import ./gates { Flow, Gate, Millimeters }
import ./reservoirs { Area }
import ./samples { Moves, forecast_of, horizon_of, left_gate, minute, schedule_with }

// The one gate passes 4 m3/s for each 100 mm.
fn gain_of(area_m2: Area, horizon: Horizon, pending: Moves, revised: Moves) -> Gain {
  reservoir = Reservoir { area_m2, low_m: 100.0, high_m: 102.0, gates: [left_gate()] }
  Baseline.new(reservoir, horizon, [schedule_with(pending)], minute(0))
    .judge([schedule_with(revised)]).gain
}

// At the quarter hour, either change gains 3 mm. When the pool comes back to its target, the larger
// has gained 12 mm, and the smaller 7.5 mm.
test "a gain counts where it's largest, even between two quarter hours" {
  (opening, gain) = each((500, Gain.meaningful), (400, Gain.too_small))
  expect gain_of(4e5, horizon_of(102.03, [0.0]), [(-60, 300)], [(-60, 300), (0, opening)]) == gain
  expect gain_of(4e5, horizon_of(99.97, [40.0]), [(-60, 700)], [(-60, 700), (0, 1000 - opening)])
    == gain
}

// The inflow stops at 09:55, with shut gates 4 mm too high and the smaller opening 0.7 mm too high.
test "a pool that's outside its targets between two quarter hours isn't kept between them" {
  (opening, gain) = each((700, Gain.meaningful), (500, Gain.too_small))
  expect gain_of(3.6e6, horizon_of(101.96, [44.0, 0.0], issued: -5), [], [(45, opening)]) == gain
}

test "orders that bring the pool exactly to a target keep it between them, however it's rounded" {
  expect gain_of(4e5, horizon_of(101.982, [5.0, 5.0]), [(0, 100), (105, 0)], [(0, 100)])
    is :meaningful
}

test "a gain at one time that's lost again at another is no better, however it's rounded" {
  horizon = horizon_of(103.0 + F64(each(0..20)) / 7.0, [20.0, 20.0, 20.0, 20.0, 20.0])
  early: Moves = [(-60, 500), (0, 600), (60, 400), (120, 500)]
  late: Moves = [(-60, 500), (180, 600), (240, 400), (300, 500)]
  expect gain_of(4e5, horizon, early, late) is :no_better
  expect gain_of(4e5, horizon, late, early) is :no_better
}

// In the 45 minutes, these openings gain 1.2 and 0.9 times the limit.
test "the limit is what the gates pass in a quarter hour, however large the pool" {
  (opening, gain) = each((400, Gain.meaningful), (300, Gain.too_small))
  expect gain_of(each(4e6, 1e9, 1e12), horizon_of(103.0, [40.0]), [], [(15, opening)]) == gain
}

// ## With a river

// The one gate has no hold, and passes 1 m3/s for each 25 mm. It's over the banks beyond 500 mm.
fn with_river(rise_m3s: F64 = 40.0) -> Reservoir {
  gate = Gate { ..left_gate(), band_mm: 25, hold_minutes: 0 }
  river = River { rise_m3s, bank_m3s: 20.0, flood_top_m: 103.0 }
  Reservoir { area_m2: 4e5, low_m: 100.0, high_m: 102.0, gates: [gate], river }
}

fn verdict(
  horizon: Horizon,
  pending: Moves,
  revised: Moves,
  rise_m3s: F64 = 40.0,
) -> (Measure, Gain) {
  reservoir = with_river(rise_m3s)
  as_is = Baseline.new(reservoir, horizon, [schedule_with(pending, reservoir.gates[0])], minute(15))
  judged = as_is.judge([schedule_with(revised, reservoir.gates[0])])
  (judged.measure, judged.gain)
}

test "the flood top comes before the banks, and the banks before the targets" {
  (at_banks, over): (Moves, Moves) = ([(-120, 500)], [(-120, 500), (15, 1000)])
  expect verdict(horizon_of(102.9, [40.0, 40.0]), at_banks, over) == (:flood_top, :meaningful)
  expect verdict(horizon_of(102.9, [40.0, 40.0]), over, at_banks) == (:flood_top, :worse)
  expect verdict(horizon_of(101.9, [40.0, 40.0]), at_banks, over) == (:banks, :worse)
  expect verdict(horizon_of(101.9, [40.0, 40.0]), over, at_banks) == (:banks, :meaningful)
}

// With the gate open, the pool falls 9 cm an hour until the flood. Once it has shut, its outflow
// has to go over the banks.
test "the flood top comes before draining, and draining before the banks" {
  (open, shut): (Moves, Moves) = ([(-120, 500)], [(-120, 500), (15, 0), (120, 1000)])
  storm = horizon_of(99.9, [10.0, 10.0, 60.0])
  expect verdict(storm, open, shut) == (:draining, :meaningful)
  expect verdict(storm, shut, open) == (:draining, :worse)

  later: Moves = [(-120, 500), (15, 0), (120, 500)]
  flood = horizon_of(99.9, [10.0, 10.0, 375.0])
  expect verdict(flood, open, later) == (:flood_top, :worse)
  expect verdict(flood, later, open) == (:flood_top, :meaningful)
}

// Shutting the gate for the last quarter hour gains 9 mm, or 11 mm.
test "draining less has to make the least gain for the targets" {
  (opening, gain) = each((100, Gain.too_small), (125, Gain.meaningful))
  expect verdict(horizon_of(99.0, [0.0]), [(-120, opening)], [(-120, opening), (45, 0)])
    == (:draining, gain)
}

test "the least gain for the river is a tenth of its banks, unless it's kept within them" {
  (from, to, gain) =
    each((1000, 950, Gain.meaningful), (1000, 975, Gain.too_small), (525, 500, Gain.meaningful))
  expect verdict(horizon_of(101.0, [30.0]), [(-120, from)], [(-120, from), (15, to)])
    == (:banks, gain)
}

test "orders that keep the rise limit replace any that don't, and never the other way" {
  (sudden, shut): (Moves, Moves) = ([(15, 1000)], [])
  flood = horizon_of(104.0, [40.0])
  expect verdict(flood, sudden, shut, rise_m3s: 10.0) == (:rise_limit, :meaningful)
  expect verdict(flood, shut, sudden, rise_m3s: 10.0) == (:rise_limit, :worse)
}

// The gate stood at 500 mm, and makes a few small moves about the banks.
fn drawn_moves(edit rng: random.Rng) -> Moves {
  var moves: Moves = [(-120, 500)]
  for at in 15..120 by 15 {
    opening = 425 + 25 * rng.below(8)
    if rng.below(3) == 0 and opening != moves[moves.size - 1].1 { moves.push((at, opening)) }
  }

  moves
}

test "the four measures agree with exact arithmetic" (seed: u32) {
  var rng = random.new(seed)
  reservoir = with_river()
  for _ in 0..30 {
    level_m = [99.8, 102.0, 103.0][rng.below(3)] + F64(rng.below(61) - 40) / 1000.0
    inflows: List<Flow> = [F64(17 + rng.below(8)), F64(17 + rng.below(8))]
    forecast = forecast_of(level_m, inflows, issued: -rng.below(15))
    pending = [schedule_with(drawn_moves(edit rng), reservoir.gates[0])]
    revised = [schedule_with(drawn_moves(edit rng), reservoir.gates[0])]
    case = Case { reservoir, forecast, pending }
    gain = Baseline.new(reservoir, case.horizon(), pending, minute(15)).judge(revised).gain
    worth = case.worth(revised)
    expect worth is :at_limit or (gain is :meaningful) == (worth is :meaningful)
  }
}
