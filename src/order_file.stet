// The file that the control desk reads. It's also the program's only record of the gates, so the
// two can't disagree after a crash.
import json { Json }
import ./gates { Gate }
import ./schedules { Order, Schedule }

data OrderFile { revised_at: Moment, gates: List<GateOrders> }
data GateOrders { name: Text, orders: List<Order> }

OrderFile is Json { is_saved = true }

// The file doesn't suit the reservoir, as after an edit of either.
pub type Mismatch = other_gates | breaks_rules(gate: Text)

pub Mismatch is Shown {
  fn text(self) -> LogLine {
    match self {
      :other_gates => "its gates aren't those in reservoir.json"
      :breaks_rules(gate) => "the orders for {gate} don't fit that gate's travel, band and hold"
    }
  }
}

pub fn encode(in_force: [Schedule], revised_at: Moment) -> Text {
  listed =
    in_force.map(schedule => GateOrders { name: schedule.gate.name, orders: schedule.orders })
  json.pretty(json.encode(OrderFile { revised_at, gates: listed })) + "\n"
}

// Returns a schedule for each of these gates, in their order.
pub fn decode(contents: [u8], expected: [Gate]) -> List<Schedule> {
  file = json.decode_saved<OrderFile>(contents)
  if file.gates.size != expected.size { fail Mismatch.other_gates }
  expected.map(gate => {
    listed = file.gates.first_where(each => each.name == gate.name) else fail Mismatch.other_gates
    Schedule.of(gate, listed.orders) else fail Mismatch.breaks_rules(gate.name)
  })
}
