// The file that the control desk reads. It's also the program's only record of the gates, so the
// two can't disagree after a crash.
import json { Json }
import ./gates { Gate }
import ./reservoirs { Gates }
import ./schedules { Order, Schedule }

data OrderFile { revised_at: Moment, gates: List<GateOrders> }
data GateOrders { name: Text, orders: List<Order> }

OrderFile is Json { is_saved = true }

// The file doesn't suit the reservoir, as after an edit of either.
pub type Mismatch = other_gates | breaks_rules(gate: Text)

pub Mismatch is Shown {
  fn text(self) -> LogLine {
    match self {
      :other_gates => "its gates aren't those in reservoir.json"
      :breaks_rules(gate) => "the orders for {gate} don't fit that gate's travel, band and hold"
    }
  }
}

pub fn encode(in_force: [Schedule], revised_at: Moment) -> Text {
  claim json.decode_saved<OrderFile>(result) == file_of(in_force, revised_at)

  json.pretty(json.encode(file_of(in_force, revised_at))) + "\n"
}

fn file_of(in_force: [Schedule], revised_at: Moment) -> OrderFile {
  listed =
    in_force.map(schedule => GateOrders { name: schedule.gate.name, orders: schedule.orders })
  OrderFile { revised_at, gates: listed }
}

// Returns a schedule for each of these gates, in their order.
pub fn decode(contents: [u8], expected: [Gate]) -> List<Schedule> {
  claim if succeeds {
    result.size == expected.size
      and every i, schedule in result { identical(schedule.gate, expected[i]) }
  }

  json.decode_saved<OrderFile>(contents).schedules_of(expected)
}

fn OrderFile.schedules_of(self, expected: [Gate]) -> List<Schedule> {
  if @gates.size != expected.size { fail Mismatch.other_gates }
  expected.map(gate => {
    listed = @gates.first_where(each => each.name == gate.name) else fail Mismatch.other_gates
    Schedule.of(gate, listed.orders) else fail Mismatch.breaks_rules(gate.name)
  })
}

// So a restart, or the next revision, starts from just the orders that were saved.
pub proof fn reads_back(saved: [Schedule], gates: Gates, revised_at: Moment) {
  require gates.size == saved.size and every i, gate in gates { identical(gate, saved[i].gate) }
  claim decode(encode(saved, revised_at), gates) returns loaded
    and every i, schedule in loaded { schedule.orders == saved[i].orders }

  prove file_of(saved, revised_at).schedules_of(gates) returns loaded
    and every i, schedule in loaded { schedule.orders == saved[i].orders }
}
