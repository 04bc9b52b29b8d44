// How much warning the control desk gets of a change.
import ./pool { step_length }

// Orders that are due sooner than this are left as they are.
const notice = 5m

// A new order file is in place at least this long before the first order that it changes.
pub const desk_reading_time = 1m

// Returns the first time at which an order can still change.
pub fn start_from(now: Moment) -> Moment { (now + notice).round_up(step_length) }
