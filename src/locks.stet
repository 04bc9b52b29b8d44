// Works out what takes the place of the orders that would move a gate while a crew has it locked.
import ./drafts { Draft, are_drafts_of, next_turn, steer_or_cut_short }
import ./gates { Millimeters }
import ./packing
import ./pool { step_length }
import ./reservoirs { Reservoir }
import ./rises { Ramp }
import ./schedules { Order, Schedule }

// Returns the orders from this time on that would move the gate while it's locked.
pub fn orders_in_lock(schedule: Schedule, from: Moment) -> List<Order> {
  schedule.orders[1..].filter(order => order.at >= from and schedule.gate.is_locked_at(order.at))
}

pub fn has_orders_to_put_off(schedule: Schedule, start: Moment) -> Bool {
  claim result == not schedule.keeps_lock(start)

  not orders_in_lock(schedule, start).is_empty()
}

// From `start` on, each gate goes to its pending opening as soon as its lock, its hold and any rise
// limit allow.
pub fn put_off(reservoir: Reservoir, pending: [Schedule], start: Moment) -> List<Draft> {
  claim are_drafts_of(result, pending, start)

  at_once = resume_at_once(pending, start)
  if rises.first_breach(reservoir, at_once.map(draft => draft.revised), start) is none {
    at_once
  } else {
    resume_in_stages(reservoir, pending, start)
  }
}

fn resume_at_once(pending: [Schedule], start: Moment) -> List<Draft> {
  claim are_drafts_of(result, pending, start)

  var drafts = pending.map(schedule => Draft.new(schedule, start)), at = start
  loop {
    for edit draft in drafts { draft.steer(at, draft.pending.opening_at(at)) }
    at = next_turn(drafts, at) else return drafts
  }
}

// The gates that were put off give way to the others. Another's opening is only cut short if it
// would break the limit all the same, and the pending orders didn't.
fn resume_in_stages(reservoir: Reservoir, pending: [Schedule], start: Moment) -> List<Draft> {
  claim are_drafts_of(result, pending, start)

  is_put_off = pending.map(schedule => has_orders_to_put_off(schedule, start))
  was_within_limit = rises.first_breach(reservoir, pending, start) is none
  var ramp = Ramp.at(reservoir, pending, start) else panic("only a river has a rise limit")
  var drafts = pending.map(schedule => Draft.new(schedule, start)), at = start
  loop {
    wanted = pending.map(schedule => schedule.opening_at(at))
    reachable = List.filled_by(drafts.size, i => drafts[i].reachable(at, wanted[i]))
    least: List<Millimeters> = List.filled_by(drafts.size, i => {
      if is_put_off[i] { min(reachable[i], ramp.openings[i]) } else { reachable[i] }
    })

    var allowed =
      packing.fullest(reservoir, least, reachable, room_m3s(ramp, pending, is_put_off, at))
    if was_within_limit { allowed = ramp.allowed(at, allowed) }
    ramp.record(at, allowed)
    steer_or_cut_short(edit drafts, at, wanted, reachable, allowed)
    at = next_turn(drafts, at) else return drafts
  }
}

// Returns the most that may be spilled at this time, if the gates that weren't put off are still to
// open as ordered in the coming hour.
fn room_m3s(ramp: Ramp, pending: [Schedule], is_put_off: [Bool], at: Moment) -> F64 {
  var room = ramp.most_m3s(at)
  for quarters in 1..rises.window_quarters {
    later = at + step_length * quarters
    var rise_m3s = 0.0
    for i, schedule in pending {
      if not is_put_off[i] { rise_m3s += schedule.flow_at(later) - schedule.flow_at(at) }
    }

    room = min(room, ramp.most_m3s(later) - rise_m3s)
  }

  room
}
