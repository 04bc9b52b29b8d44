// The first order file, which says where each gate stands.
import error
import ./gates { Gate, Millimeters }
import ./schedules { Schedule }

// Takes one NAME=MM for each gate. There's no default, since a wrong guess would move a gate.
pub fn standing_schedules(expected: [Gate], positions: [Text], now: Moment) -> List<Schedule> {
  var openings = Map<Text, Millimeters>()
  for position in positions {
    (name, opening) = parse_position(position) else fail error.other("{position} isn't GATE=MM")
    if not expected.any(gate => gate.name == name) { fail error.other("there's no gate {name}") }
    if openings.has(name) { fail error.other("gate {name} is given twice") }
    openings[name] = opening
  }

  expected.map(gate => {
    opening = openings.get(gate.name) else fail error.other("gate {gate.name} needs an opening")
    Schedule.standing(gate, opening, now) else {
      nearest = gate.nearest_notch(min(opening, gate.travel_mm))
      fail error.other("gate {gate.name} has no notch at {opening} mm. The nearest is {nearest} mm")
    }
  })
}

fn parse_position(text: Str) -> (Str, Millimeters)? {
  (name, digits) = text.cut_last('=')
  (name, try Millimeters.of(try (try digits).to_int()))
}
