import ./samples { example_reservoir, example_river }

test "the example's gates open by a notch at a time, and can fill the banks exactly" {
  ladder = Ladder.of(example_reservoir(), example_river)
  expect ladder.widest() == 10 + 18 and ladder.rungs[28].openings == [1000, 1500]
  expect ladder.bankfull_m3s == 68.0 and ladder.rungs.any(rung => rung.spill_m3s == 68.0)
}

test "a wider position never closes a gate further, wherever that stands" {
  ladder = Ladder.of(example_reservoir(), example_river)
  standing_mm = 100 * each(0..=10)
  openings = List.filled_by(57, i => ladder.opening(i - 28, 0, standing_mm))
  expect openings.is_sorted() and [0, 28, 56].map(i => Int(openings[i])) == [0, standing_mm, 1000]
}
