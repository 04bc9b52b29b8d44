import ./samples { closed_gates, example_reservoir, example_river, minute, standing_at, with_lock }

fn example_ladder() -> Ladder {
  Ladder.of(example_reservoir(), example_river, closed_gates(example_reservoir()), minute(0))
}

test "the example's gates open by a notch at a time, and can fill the banks exactly" {
  ladder = example_ladder()
  expect ladder.widest() == 10 + 18 and ladder.rungs[28].openings == [1000, 1500]
  expect ladder.bankfull_m3s == 68.0 and ladder.rungs.any(rung => rung.spill_m3s == 68.0)
}

test "a wider position never closes a gate further, wherever that stands" {
  ladder = example_ladder()
  standing_mm = 100 * each(0..=10)
  openings = List.filled_by(57, i => ladder.opening(i - 28, 0, standing_mm))
  expect openings.is_sorted() and [0, 28, 56].map(i => Int(openings[i])) == [0, standing_mm, 1000]
}

test "a ladder leaves a locked gate where it stands, and fills the banks with the other" {
  reservoir = with_lock(example_reservoir(), 0, 50)
  ladders = Ladders.of(reservoir, example_river, standing_at(reservoir, [900, 0]), minute(0))
  locked = ladders.at(minute(45))
  expect locked.widest() == 18 and locked.rungs.all(rung => rung.openings[0] == 900)
  expect locked.rungs[0].spill_m3s == 36.0 and locked.bankfull_m3s == 68.0
  expect ladders.at(minute(60)).rungs == example_ladder().rungs
}
