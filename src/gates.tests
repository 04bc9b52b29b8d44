fn gate(travel_mm: Millimeters, band_mm: Millimeters) -> Gate {
  Gate { name: "left", travel_mm, band_mm, hold_minutes: 60, full_flow_m3s: 40.0 }
}

fn notches(of: Gate) -> List<Int> {
  var found = List<Int>()
  for opening in 0..=2 * of.travel_mm {
    if of.is_notch(opening) { found.push(opening) }
  }

  found
}

expect notches(gate(300, 100)) == [0, 100, 200, 300]
expect notches(gate(350, 100)) == [0, 100, 200, 350]
expect notches(gate(100, 100)) == [0, 100]
expect gate(1000, 100).flow(250) == 10.0

test "the nearest notch is the one that a search finds" {
  small = gate(each(7..=15), each(1..=7))
  for wanted in 0..=small.travel_mm {
    expect notches(small).min_by(notch => ((notch - wanted).abs(), -notch))
      == small.nearest_notch(wanted)
  }
}
