// Puts off the orders that would move a gate while a crew has it locked.
import ./drafts { Draft, next_turn }
import ./planner { are_drafts_of }
import ./schedules { Order, Schedule }

// Returns the orders from this time on that would move the gate while it's locked.
pub fn orders_in_lock(schedule: Schedule, from: Moment) -> List<Order> {
  schedule.orders[1..].filter(order => order.at >= from and schedule.gate.is_locked_at(order.at))
}

pub fn has_orders_to_put_off(schedule: Schedule, start: Moment) -> Bool {
  claim result == not schedule.keeps_lock(start)

  not orders_in_lock(schedule, start).is_empty()
}

// From `start` on, each gate goes to its pending opening as soon as its lock and its hold allow.
pub fn put_off(pending: [Schedule], start: Moment) -> List<Draft> {
  claim are_drafts_of(result, pending, start)

  var drafts = pending.map(schedule => Draft.new(schedule, start)), at = start
  loop {
    for edit draft in drafts { draft.steer(at, draft.pending.opening_at(at)) }
    at = next_turn(drafts, at) else return drafts
  }
}
