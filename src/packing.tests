import ./samples { example_reservoir, left_gate }

expect fullest(example_reservoir(), [0, 0], [1000, 1500], 50.3) == [600, 640]
expect fullest(example_reservoir(), [300, 160], [1000, 1500], 10.0) == [300, 160]

test "a large gate is opened in place of a small one, if only one of them fits" {
  gates = [30.0, 60.0].map(flow => {
    Gate { ..left_gate(), name: "{flow}", band_mm: 1000, full_flow_m3s: flow }
  })

  expect fullest(Reservoir { ..example_reservoir(), gates }, [0, 0], [1000, 1000], 65.0)
    == [0, 1000]
}

test "no notches of the example's gates get much nearer to a limit than those that are found" {
  reservoir = example_reservoir()
  limit_m3s = F64(each(0..=100)) + 1e-9
  found = fullest(reservoir, [0, 0], [1000, 1500], limit_m3s)
  expect reservoir.spill(found) <= limit_m3s
  expect every i, gate in reservoir.gates { gate.is_notch(found[i]) }
  for left in 0..=1000 by 100 {
    for right in 0..=1360 by 80 {
      other_m3s = reservoir.spill([left, right])
      expect other_m3s > limit_m3s or other_m3s < reservoir.spill(found) + 1e-9
    }
  }
}
