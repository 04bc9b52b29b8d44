// What the operators say about their reservoir.
import json { Json }
import ./gates { Flow, Gate }

// In meters above any datum. The range leaves out -9999, which gauges send for "no reading".
pub type Level = F64 where -1000.0 <= it <= 9000.0
pub type Area = F64 where 1.0 <= it <= 1e12

pub data Reservoir {
  area_m2: Area,
  low_m: Level,
  high_m: Level,
  other_outflow_m3s: Flow = 0.0,  // what leaves by other ways than the gates
  gates: Gates,
} where low_m < high_m, "low_m must be below high_m"

pub Reservoir is Json

pub type Gates = List<Gate>
  where it.size > 0 and has_unique_names(it), "must have at least one gate, each with its own name"

fn has_unique_names(list: [Gate]) -> Bool {
  list.all(gate => list.count(other => other.name == gate.name) == 1)
}

// Returns the flow through the gates when they're all fully open.
pub fn Reservoir.capacity(self) -> F64 { @gates.sum(gate => gate.full_flow_m3s) }

// Returns how many meters the level is beyond its targets, or 0 if it's between them.
pub fn Reservoir.miss(self, level: F64) -> F64 {
  if level > @high_m { level - @high_m } else if level < @low_m { @low_m - level } else { 0.0 }
}
