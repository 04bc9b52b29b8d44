// What the two searches share. Both look for a setting of the gates for each quarter hour, and
// leave the longest of the gates' holds between two moves.
//
// ./no_miss_search only finds plans that keep the pool between its targets. ./least_miss_search is
// slower, and also finds the best that can be done for a pool that has to go outside them.
import ./gates { Millimeters }
import ./horizons { Horizon }
import ./pool { quarters_in }
import ./schedules { Schedule }
import ./reservoirs

// Going back and going forward round a level differently, though by far less than this.
const slack_m = 1e-7

pub fn with_slack(levels: reservoirs.Bounds) -> reservoirs.Bounds {
  reservoirs.Bounds { low_m: levels.low_m - slack_m, high_m: levels.high_m + slack_m }
}

// An opening for each gate, and what they spill together. Any locks allow it from the quarter hour
// `first` on.
pub data Setting { openings: List<Millimeters>, flow: F64, first: Int = 0 }

// Leaves out the gates that are locked throughout.
pub fn movable_in(past: [Schedule], horizon: Horizon) -> List<Schedule> {
  past.filter(schedule => not schedule.gate.is_locked_at(horizon.ends_at() - 1us))
}

// Returns the quarter hours between two moves of these gates, or none if there are no gates.
pub fn longest_hold(movable: [Schedule]) -> Int? {
  max(quarters_in(try movable.map(schedule => schedule.gate.hold()).max()), 1)
}
