// Finds the notches at which the gates spill as much as a limit allows.
import ./gates { Gate, Millimeters }
import ./reservoirs { Reservoir }

// Each gate is also tried these numbers of notches from its even share.
const shifts = [-1, 1, -2, 2, -3, 3]

// Each gate is opened to a notch between its `least` and its `most`. The gates share the flow
// evenly, unless another split gets nearer to the limit. Returns `least` if even that is too much.
pub fn fullest(
  reservoir: Reservoir,
  least: [Millimeters],
  most: [Millimeters],
  limit_m3s: F64,
) -> List<Millimeters> {
  even = fill_evenly(reservoir, least, most, limit_m3s)
  if even == least or even == most { return even }

  var best = copy even
  for i, gate in reservoir.gates {
    var from = copy least, to = copy most
    for notches in shifts {
      from[i] = gate.notch_within((even[i] + notches * gate.band_mm).clamp(least[i], most[i]))
      to[i] = from[i]
      other = fill_evenly(reservoir, from, to, limit_m3s)
      if reservoir.spill(best) + reservoir.rounding_m3s() < reservoir.spill(other) <= limit_m3s {
        best = other
      }
    }
  }

  best
}

// Takes every gate the same share of its way, and then each in turn as far as the rest allows.
fn fill_evenly(
  reservoir: Reservoir,
  least: [Millimeters],
  most: [Millimeters],
  limit_m3s: F64,
) -> List<Millimeters> {
  (least_m3s, most_m3s) = (reservoir.spill(least), reservoir.spill(most))
  if most_m3s <= limit_m3s { return most }
  if least_m3s >= limit_m3s { return least }

  share = (limit_m3s - least_m3s) / (most_m3s - least_m3s)
  var openings = List.filled_by(least.size, i => {
    widened(reservoir.gates[i], least[i], share * F64(most[i] - least[i]), most[i])
  })

  for i, gate in reservoir.gates {
    spare_m3s = limit_m3s - reservoir.spill(openings)
    openings[i] = widened(gate, openings[i], spare_m3s / gate.flow(1), most[i])
  }

  openings
}

// Returns the widest notch that's at most `by_mm` above this one, and no more than `most`.
pub fn widened(gate: Gate, notch: Millimeters, by_mm: F64, most: Millimeters) -> Millimeters {
  gate.notch_within(notch + by_mm.floor().to_int_clamped(0, most - notch))
}
