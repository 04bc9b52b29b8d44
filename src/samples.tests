// Values that several files' tests use.
import json
import ./forecasts { Forecast, Inflows }
import ./gates { Flow, Gate, Millimeters }
import ./horizons { Horizon }
import ./reservoirs { Level, Reservoir, River }
import ./schedules { Schedule }

// A test's clock starts at 2027-03-01T09:00:00Z.
pub fn minute(number: Int) -> Moment { Moment.from_seconds(1_803_891_600) + 1m * number }

pub const reservoir_file: [u8] = embed "../example/reservoir.json"

pub fn example_reservoir() -> Reservoir { json.decode_strict<Reservoir>(reservoir_file) }

pub const example_river = River { rise_m3s: 20.0, bank_m3s: 70.0, flood_top_m: 103.0 }

pub fn river_reservoir(river: River = example_river) -> Reservoir {
  Reservoir { ..example_reservoir(), river }
}

// Locks one gate until this minute.
pub fn with_lock(take reservoir: Reservoir, gate: Size, until: Int) -> Reservoir {
  reservoir.gates[gate].locked_until = minute(until)
  reservoir
}

pub fn left_gate() -> Gate {
  Gate { name: "left", travel_mm: 1000, band_mm: 100, hold_minutes: 60, full_flow_m3s: 40.0 }
}

// One gate's moves. Each is a minute and an opening.
pub type Moves = List<(Int, Millimeters)>

// Returns the schedule of a gate that has long been closed, and then makes these moves.
pub fn schedule_with(moves: Moves, gate: Gate = left_gate()) -> Schedule {
  var schedule = Schedule.standing(gate, 0, minute(-20_000)) else panic("closed is a notch")
  for (at, opening) in moves { expect schedule.try_move(minute(at), opening) }
  schedule
}

// Returns a schedule for each gate, with moves that were ordered before any lock.
pub fn with_moves(reservoir: Reservoir, moves: [Moves]) -> List<Schedule> {
  List.filled_by(moves.size, i => {
    gate = reservoir.gates[i]
    orders = schedule_with(moves[i], Gate { ..gate, locked_until: none }).orders
    Schedule.of(gate, orders) else panic("a lock doesn't rule out old orders")
  })
}

pub fn forecast_of(level_m: Level, hourly_inflow_m3s: Inflows, issued: Int = 0) -> Forecast {
  Forecast { issued_at: minute(issued), level_m, hourly_inflow_m3s }
}

pub fn horizon_of(level_m: Level, hourly_inflow_m3s: Inflows, issued: Int = 0) -> Horizon {
  Horizon.of(forecast_of(level_m, hourly_inflow_m3s, issued))
}

// Returns so many hours of one inflow. Add these up for an inflow in steps.
pub fn hours(count: Size, inflow: Flow) -> List<Flow> { List.filled(count, inflow) }

// Returns two days of inflows, which rise from `base` to `peak` at that hour and fall back.
pub fn storm(base: F64, peak: F64, hour: Int = 14, width: Int = 4) -> List<Flow> {
  var flows = List<Flow>()
  for at in 0..48 {
    flows.push(base + (peak - base) * (-(F64(at - hour) / F64(width)).powi(2)).exp())
  }

  flows
}

pub fn closed_gates(reservoir: Reservoir) -> List<Schedule> {
  reservoir.gates.map(gate => schedule_with([], gate))
}

// Returns the schedules of gates that have long stood at these openings.
pub fn standing_at(reservoir: Reservoir, openings: [Int]) -> List<Schedule> {
  List.filled_by(openings.size, i => {
    Schedule.standing(reservoir.gates[i], openings[i], minute(-20_000)) else panic("not a notch")
  })
}
