// What the operators say about their reservoir.
import json { Json }
import ./gates { Flow, Gate, Millimeters }

// In meters above any datum. The range leaves out -9999, which gauges send for "no reading".
pub type Level = F64 where -1000.0 <= it <= 9000.0
pub type Area = F64 where 1.0 <= it <= 1e12

pub data Reservoir {
  area_m2: Area,
  low_m: Level,
  high_m: Level,
  other_outflow_m3s: Flow = 0.0,  // what leaves by other ways than the gates
  gates: Gates,
  river: River? = none,
}
  where low_m < high_m, "low_m must be below high_m",
    river is not some(below) or below.bank_m3s > other_outflow_m3s,
    "bank_m3s must be above other_outflow_m3s",
    river is not some(below) or below.flood_top_m >= high_m, "flood_top_m can't be below high_m"

// The river below the dam. The outflow may rise by `rise_m3s` in an hour, and goes over the banks
// above `bank_m3s`. To prevent that, the pool may store a flood up to `flood_top_m`.
pub data River { rise_m3s: Flow, bank_m3s: Flow, flood_top_m: Level }

pub Reservoir is Json

pub type Gates = List<Gate>
  where it.size > 0 and has_unique_names(it), "must have at least one gate, each with its own name"

fn has_unique_names(list: [Gate]) -> Bool {
  list.all(gate => list.count(other => other.name == gate.name) == 1)
}

// Returns the flow through the gates when they're all fully open.
pub fn Reservoir.capacity(self) -> F64 { @gates.sum(gate => gate.full_flow_m3s) }

// The same, for the gates that aren't locked at this time.
pub fn Reservoir.free_capacity(self, time: Moment) -> F64 {
  @gates.sum(gate => if gate.is_locked_at(time) { 0.0 } else { gate.full_flow_m3s })
}

// Returns `start`, and each later time at which a gate is freed, in order.
pub fn Reservoir.stages_from(self, start: Moment) -> List<Moment> {
  var times = @gates.filter_map(gate => gate.free_at()).filter(free => free > start)
  times.push(start)
  times.sort()
  times.dedup()
  times
}

// Returns the flow through the gates at these openings.
pub fn Reservoir.spill(self, openings: [Millimeters]) -> F64 {
  var total_m3s = 0.0
  for i, gate in @gates { total_m3s += gate.flow(openings[i]) }
  total_m3s
}

pub fn Reservoir.outflow(self, openings: [Millimeters]) -> F64 {
  @spill(openings) + @other_outflow_m3s
}

// Returns more than rounding can add to an outflow, which may reach a limit exactly.
pub fn Reservoir.rounding_m3s(self) -> F64 { 1e-12 * (@capacity() + @other_outflow_m3s) }

// Returns how far the outflow is over the banks, or 0 if it's within them.
pub fn Reservoir.over_banks(self, outflow_m3s: F64) -> F64 {
  river = @river else return 0.0
  if outflow_m3s - river.bank_m3s > @rounding_m3s() { outflow_m3s - river.bank_m3s } else { 0.0 }
}

// Returns a gate that the rise limit would never let open fully.
pub fn Reservoir.stuck_gate(self) -> read Gate? {
  river = try @river
  @gates.first_where(gate => gate.last_step_m3s() > river.rise_m3s + @rounding_m3s() / 2.0)
}

// The levels that the pool should stay between.
pub data Bounds { low_m: F64, high_m: F64 }

pub fn Reservoir.targets(self) -> Bounds { Bounds { low_m: @low_m, high_m: @high_m } }
pub fn River.under_top(self) -> Bounds { Bounds { low_m: -F64.infinity(), high_m: @flood_top_m } }

pub fn Bounds.has(self, level: F64) -> Bool { @low_m <= level <= @high_m }

// Returns how many meters the level is beyond the bounds, or 0 if it's between them.
pub fn Bounds.miss(self, level: F64) -> F64 {
  if level > @high_m { level - @high_m } else if level < @low_m { @low_m - level } else { 0.0 }
}
