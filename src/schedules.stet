// One gate's orders. The rules for the machinery are claims on the Schedule type, so they hold for
// whatever the planner makes and whatever is read from the order file.
import json { Json }
import ./gates { Gate, Millimeters }

// `stand` is no move. It records where the operators said that the gate stood. Nobody knows which
// way the gate went before that, so a move in either direction waits for the hold.
pub type Action = stand | open | close

pub data Order { at: Moment, action: Action, opening_mm: Millimeters }
pub Order is Json

// The first order is where the gate was left by any earlier ones, which have been forgotten.
pub type Schedule { pub readonly gate: Gate, pub readonly orders: List<Order> }
  claim @orders.size > 0
  claim every order in @orders { @gate.is_notch(order.opening_mm) }
  claim every i in 1..@orders.size { may_follow(@gate, @orders[i - 1], @orders[i]) }

fn may_follow(gate: Gate, last: Order, next: Order) -> Bool {
  is_labeled = match next.action {
    :stand => false
    :open => next.opening_mm > last.opening_mm
    :close => next.opening_mm < last.opening_mm
  }

  is_labeled
    and next.at > last.at
    and (next.action == last.action or next.at - last.at >= gate.hold())
}

// Returns none if the orders break one of this gate's rules.
pub fn Schedule.of(gate: Gate, orders: [Order]) -> Schedule? {
  claim if result is some(schedule) { identical(schedule.gate, gate) and schedule.orders == orders }

  if orders.is_empty() or not orders.all(order => gate.is_notch(order.opening_mm)) { return none }
  if not every i in 1..orders.size { may_follow(gate, orders[i - 1], orders[i]) } { return none }
  Schedule { gate, orders }
}

// Returns none unless the opening is one of the gate's notches.
pub fn Schedule.standing(gate: Gate, opening_mm: Millimeters, since: Moment) -> Schedule? {
  Schedule.of(gate, [Order { at: since, action: :stand, opening_mm }])
}

pub fn Schedule.last(self) -> Order { @orders[@orders.size - 1] }

// Returns the position of the order that's in force. The first also covers all earlier times.
fn Schedule.position_at(self, time: Moment) -> Size {
  claim result < @orders.size
  claim result == 0 or @orders[result].at <= time
  claim result == @orders.size - 1 or time < @orders[result + 1].at

  max(@orders.partition_point(order => order.at <= time) - 1, 0)
}

pub fn Schedule.order_at(self, time: Moment) -> Order { @orders[@position_at(time)] }
pub fn Schedule.opening_at(self, time: Moment) -> Millimeters { @order_at(time).opening_mm }
pub fn Schedule.flow_at(self, time: Moment) -> F64 { @gate.flow(@opening_at(time)) }
pub fn Schedule.order_after(self, time: Moment) -> Order? { @orders.get(@position_at(time) + 1) }

fn Schedule.move_to(self, at: Moment, opening_mm: Millimeters) -> Order {
  Order { at, action: if opening_mm > @last().opening_mm { :open } else { :close }, opening_mm }
}

// Returns what the last order would be, if the gate were at this opening from this time.
pub fn Schedule.last_after(self, at: Moment, opening_mm: Millimeters) -> Order {
  if opening_mm == @last().opening_mm { @last() } else { @move_to(at, opening_mm) }
}

// A lock only applies to new orders, since the gate may have moved before the crew came.
fn Schedule.may_add(self, order: Order) -> Bool {
  not @gate.is_locked_at(order.at) and may_follow(@gate, @last(), order)
}

// True if the last order leaves the gate at this opening, or it may move there at this time.
pub fn Schedule.may_be_at(self, at: Moment, opening_mm: Millimeters) -> Bool {
  opening_mm == @last().opening_mm or @may_add(@move_to(at, opening_mm))
}

// Returns this opening, or the one that the gate's hold or lock keeps it at.
pub fn Schedule.reachable(self, at: Moment, opening_mm: Millimeters) -> Millimeters {
  if @may_be_at(at, opening_mm) { opening_mm } else { @last().opening_mm }
}

// Returns this opening, or the one that the gate is locked at.
pub fn Schedule.unless_locked(self, at: Moment, opening_mm: Millimeters) -> Millimeters {
  if @gate.is_locked_at(at) { @last().opening_mm } else { opening_mm }
}

// Adds a move to this notch and returns true, or returns false if the gate may not make it yet.
pub fn Schedule.try_move(edit self, at: Moment, opening_mm: Millimeters) -> Bool {
  require @gate.is_notch(opening_mm) and opening_mm != @last().opening_mm
  claim identical(@gate, old @gate)
  claim @orders == if result { old @orders + [@last()] } else { old @orders }
  claim if result { @last().at == at and @last().opening_mm == opening_mm }
  claim if @gate.is_locked_at(at) { not result }

  // Nothing is refused once the hold and any lock are over.
  claim if at - (old self).last().at > @gate.hold() and not @gate.is_locked_at(at) { result }

  order = @move_to(at, opening_mm)
  if not @may_add(order) { return false }
  @orders.push(order)
  true
}

// Forgets the orders that had been replaced by this time. The last move is always kept, for its
// hold.
pub fn Schedule.since(self, time: Moment) -> Schedule {
  claim result.forgets_only_before(self, time)
  claim result.orders.size == 1 or time < result.orders[1].at

  Schedule { gate: @gate, orders: @orders[@position_at(time)..] }
}

pub spec fn Schedule.is_end_of(self, whole: Schedule) -> Bool {
  identical(@gate, whole.gate)
    and @orders.size <= whole.orders.size
    and @orders == whole.orders[whole.orders.size - @orders.size..]
}

// True if any orders of `whole` that are missing here had been replaced by this time.
pub spec fn Schedule.forgets_only_before(self, whole: Schedule, time: Moment) -> Bool {
  @is_end_of(whole) and (@orders.size == whole.orders.size or @orders[0].at <= time)
}

// Drops the orders from this time on, apart from the first, which says where the gate stands.
pub fn Schedule.before(self, time: Moment) -> Schedule {
  claim result.revises(self, time)

  count = max(@orders.partition_point(order => order.at < time), 1)
  Schedule { gate: @gate, orders: @orders[..count] }
}

// Does the same in place.
pub fn Schedule.withdraw_from(edit self, time: Moment) {
  @orders.truncate(max(@orders.partition_point(order => order.at < time), 1))
}

// True if both are for one gate, and differ only in their orders from `start` on.
pub spec fn Schedule.revises(self, pending: Schedule, start: Moment) -> Bool {
  identical(@gate, pending.gate)
    and @orders[0] == pending.orders[0]
    and every i, order in pending.orders {
      if order.at < start { i < @orders.size and @orders[i] == order }
    }
    and every i, order in @orders {
      if order.at < start { i < pending.orders.size and pending.orders[i] == order }
    }
}

// True if no order from `start` on moves the gate while it's locked.
pub spec fn Schedule.keeps_lock(self, start: Moment) -> Bool {
  every i in 1..@orders.size {
    @orders[i].at < start or not @gate.is_locked_at(@orders[i].at)
  }
}

// The proofs below word the rules as the spec does, by openings and times alone.

pub proof fn stays_within_travel(schedule: Schedule) {
  claim every order in schedule.orders { 0 <= order.opening_mm <= schedule.gate.travel_mm }
}

// However a gate's schedule is revised, its opening at any time stays or changes by a band or more.
pub proof fn changes_by_a_band(pending: Schedule, revised: Schedule, time: Moment) {
  require identical(pending.gate, revised.gate)
  claim pending.opening_at(time) == revised.opening_at(time)
    or (pending.opening_at(time) - revised.opening_at(time)).abs() >= pending.gate.band_mm

  // Both openings are notches of the one gate.
  gates.notches_are_a_band_apart(pending.gate, pending.opening_at(time), revised.opening_at(time))
}

// Forgetting old orders changes no opening from the time of the cut on.
pub proof fn forgetting_changes_nothing(
  whole: Schedule,
  kept: Schedule,
  cut: Moment,
  time: Moment,
) {
  require kept.forgets_only_before(whole, cut) and time >= cut
  claim kept.order_at(time) == whole.order_at(time)
}

// Nor does a revision change any opening before its start.
pub proof fn revising_leaves_the_past(
  pending: Schedule,
  revised: Schedule,
  start: Moment,
  time: Moment,
) {
  require revised.revises(pending, start) and time < start
  claim revised.order_at(time) == pending.order_at(time)
}

// While the crew is at work, the gate stays where the orders that can no longer change leave it.
pub proof fn stands_still_while_locked(schedule: Schedule, start: Moment, time: Moment) {
  require schedule.keeps_lock(start)
  require schedule.gate.locked_until is some(until) and start <= time < until
  claim schedule.opening_at(time) == schedule.before(start).last().opening_mm
}

pub proof fn reverses_only_after_the_hold(schedule: Schedule, i: Size) {
  require 2 <= i < schedule.orders.size
  claim {
    (start, last, next) = (schedule.orders[i - 2], schedule.orders[i - 1], schedule.orders[i])
    if (last.opening_mm - start.opening_mm).sign() != (next.opening_mm - last.opening_mm).sign() {
      next.at.seconds() - last.at.seconds() >= 60 * schedule.gate.hold_minutes
    }
  }
}

// The oldest order that's kept has no earlier opening to go by, only its action. If that's `stand`,
// a move either way waits.
pub proof fn holds_after_the_oldest_order(schedule: Schedule) {
  require schedule.orders.size >= 2
  claim {
    (oldest, next) = (schedule.orders[0], schedule.orders[1])
    goes_on = (oldest.action is :open and next.opening_mm > oldest.opening_mm)
      or (oldest.action is :close and next.opening_mm < oldest.opening_mm)
    goes_on or next.at.seconds() - oldest.at.seconds() >= 60 * schedule.gate.hold_minutes
  }
}

// `history` is every order since `init`, and `kept` is the part that's still in the order file.
// However that part is revised, the forgotten orders and the revised ones make a schedule again,
// which ends in the revised ones. So this applies to the next revision too, and the proofs above
// hold for the gate's whole life.
pub proof fn history_stays_a_schedule(
  history: Schedule,
  kept: Schedule,
  revised: Schedule,
  start: Moment,
) {
  require kept.is_end_of(history) and revised.revises(kept, start)
  require history.orders.size + revised.orders.size <= Size.max_items()
  claim {
    forgotten = history.orders[..history.orders.size - kept.orders.size]
    Schedule.of(history.gate, forgotten + revised.orders) is some(longer)
      and revised.is_end_of(longer)
  }
}

// A gate doesn't reverse within the hold of the oldest order that's kept, though the order before
// that one, which shows which way the gate went, has been forgotten.
pub proof fn hold_outlasts_forgetting(
  history: Schedule,
  kept: Schedule,
  revised: Schedule,
  start: Moment,
) {
  require kept.is_end_of(history) and revised.revises(kept, start)
  require kept.orders.size < history.orders.size and revised.orders.size >= 2
  claim {
    forgotten = history.orders[history.orders.size - kept.orders.size - 1]
    (last, next) = (kept.orders[0], revised.orders[1])
    if (last.opening_mm - forgotten.opening_mm).sign()
        != (next.opening_mm - last.opening_mm).sign() {
      next.at.seconds() - last.at.seconds() >= 60 * history.gate.hold_minutes
    }
  }
}
