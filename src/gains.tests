import ./gates { Millimeters }
import ./reservoirs { Area }
import ./samples { horizon_of, left_gate, minute, schedule_with }

// The one gate passes 4 m3/s for each 100 mm.
fn gain_of(
  area_m2: Area,
  horizon: Horizon,
  pending: [(Int, Millimeters)],
  revised: [(Int, Millimeters)],
) -> Gain {
  reservoir = Reservoir { area_m2, low_m: 100.0, high_m: 102.0, gates: [left_gate()] }
  Baseline.new(reservoir, horizon, [schedule_with(pending)], minute(0))
    .judge([schedule_with(revised)]).1
}

// At the quarter hour, either change gains 3 mm. When the pool comes back to its target, the larger
// has gained 12 mm, and the smaller 7.5 mm.
test "a gain counts where it's largest, even between two quarter hours" {
  (opening, gain) = each((500, Gain.meaningful), (400, Gain.too_small))
  expect gain_of(4e5, horizon_of(102.03, [0.0]), [(-60, 300)], [(-60, 300), (0, opening)]) == gain
  expect gain_of(4e5, horizon_of(99.97, [40.0]), [(-60, 700)], [(-60, 700), (0, 1000 - opening)])
    == gain
}

// The inflow stops at 09:55, with shut gates 4 mm too high and the smaller opening 0.7 mm too high.
test "a pool that's outside its targets between two quarter hours isn't kept between them" {
  (opening, gain) = each((700, Gain.meaningful), (500, Gain.too_small))
  expect gain_of(3.6e6, horizon_of(101.96, [44.0, 0.0], issued: -5), [], [(45, opening)]) == gain
}

test "orders that bring the pool exactly to a target keep it between them, however it's rounded" {
  expect gain_of(4e5, horizon_of(101.982, [5.0, 5.0]), [(0, 100), (105, 0)], [(0, 100)])
    is :meaningful
}

test "a gain at one time that's lost again at another is no better, however it's rounded" {
  horizon = horizon_of(103.0 + F64(each(0..20)) / 7.0, [20.0, 20.0, 20.0, 20.0, 20.0])
  early: List<(Int, Millimeters)> = [(-60, 500), (0, 600), (60, 400), (120, 500)]
  late: List<(Int, Millimeters)> = [(-60, 500), (180, 600), (240, 400), (300, 500)]
  expect gain_of(4e5, horizon, early, late) is :no_better
  expect gain_of(4e5, horizon, late, early) is :no_better
}

// In the 45 minutes, these openings gain 1.2 and 0.9 times the limit.
test "the limit is what the gates pass in a quarter hour, however large the pool" {
  (opening, gain) = each((400, Gain.meaningful), (300, Gain.too_small))
  expect gain_of(each(4e6, 1e9, 1e12), horizon_of(103.0, [40.0]), [], [(15, opening)]) == gain
}
