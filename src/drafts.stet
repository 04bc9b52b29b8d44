// A revision of one gate's schedule, in the making. The planner says what opening it wants at each
// time, and the draft decides what the gate is really ordered to do.
import ./gates { Millimeters }
import ./pool { step_length }
import ./rises { Ramp }
import ./schedules { Schedule }

// A draft takes each change that it applies to be `for_targets`. ./revisions puts in the real
// reason once the whole plan has been judged.
pub table Outcome   | verdict: LogLine | reason: Str {
  for_targets       | "applied"        | "it keeps the pool closer to its targets"
  for_rise          | "applied"        | "the pending orders break the rise limit"
  for_top           | "applied"        | "it keeps the pool under its flood top, or nearer to that"
  for_less_draining | "applied"        | "the pending orders drain the pool"
  for_banks         | "applied"        | "it keeps the outflow within the banks, or nearer to that"
  below_band        | "held"           | "it's less than the hysteresis band"
  no_gain           | "held"           | "it wouldn't keep the pool any closer to its targets"
  small_gain        | "held"           | "it would gain too little for the pool to be worth new orders"
  small_river_gain  | "held"           | "it would gain too little for the river to be worth new orders"
  riskier           | "held"           | "it would do worse by the flood top or by the river"
  drains_more       | "held"           | "it would drain the pool more than the pending orders"
  within_hold       | "refused"        | "the gate would reverse within its minimum hold"
  too_fast          | "refused"        | "the outflow would rise by more than its limit in an hour"
}

// What became of a wish for another opening than the pending one, or of a pending one that the gate
// can no longer reach.
pub data Decision {
  at: Moment,
  outcome: Outcome,
  pending_mm: Millimeters,
  wanted_mm: Millimeters,
  ordered_mm: Millimeters,
}

// Only the orders from `start` on may differ between the two schedules.
pub type Draft {
  pub readonly pending: Schedule,
  pub readonly revised: Schedule,
  pub readonly start: Moment,
  pub readonly decisions: List<Decision> = [],
}
  claim @revised.revises(@pending, @start)
  claim @revised.keeps_lock(@start)

pub fn Draft.new(pending: Schedule, start: Moment) -> Draft {
  claim identical(result.pending, pending) and result.start == start

  Draft { pending, revised: pending.before(start), start }
}

// Orders the gate as near to `wanted_mm` as its rules allow. Call this in order of time.
pub fn Draft.steer(edit self, at: Moment, wanted_mm: Millimeters) {
  require at >= @start and wanted_mm <= @pending.gate.travel_mm
  claim identical(@pending, old @pending) and @start == old @start

  // A wish within the band never takes the gate anywhere but to its pending opening.
  claim if (wanted_mm - @pending.opening_at(at)).abs() < @pending.gate.band_mm {
    identical(@revised.orders, old @revised.orders)
      or @revised.last().opening_mm == @pending.opening_at(at)
  }

  if @pending.gate.is_locked_at(at) { return }

  pending_mm = @pending.opening_at(at)
  target = @target(pending_mm, wanted_mm)
  is_reached = target == @revised.last().opening_mm or @revised.try_move(at, target)
  if is_reached and wanted_mm == pending_mm { return }

  outcome: Outcome = if not is_reached {
    :within_hold
  } else if @pending.gate.is_below_band(wanted_mm - pending_mm) {
    :below_band
  } else {
    :for_targets
  }

  ordered_mm = @revised.last().opening_mm
  @decisions.push(Decision { at, outcome, pending_mm, wanted_mm, ordered_mm })
}

// The band also applies to where the gate stands, or a wish that hovers between two notches would
// flip it from one to the other.
fn Draft.target(self, pending_mm: Millimeters, wanted_mm: Millimeters) -> Millimeters {
  gate = @pending.gate
  standing_mm = @revised.last().opening_mm
  if gate.is_below_band(wanted_mm - pending_mm) {
    pending_mm
  } else if gate.is_below_band(wanted_mm - standing_mm) {
    standing_mm
  } else {
    gate.nearest_notch(wanted_mm)
  }
}

// Returns the opening at which `steer` would leave the gate.
pub fn Draft.reachable(self, at: Moment, wanted_mm: Millimeters) -> Millimeters {
  @revised.reachable(at, @target(@pending.opening_at(at), wanted_mm))
}

// Takes the place of `steer` when the rise limit only lets the gate open as far as `ordered_mm`.
pub fn Draft.cut_short(edit self, at: Moment, wanted_mm: Millimeters, ordered_mm: Millimeters) {
  require at >= @start and @pending.gate.is_notch(ordered_mm)
  claim identical(@pending, old @pending) and @start == old @start

  if ordered_mm != @revised.last().opening_mm and not @revised.try_move(at, ordered_mm) {
    panic("a gate that may open may also open less far")
  }

  pending_mm = @pending.opening_at(at)
  @decisions.push(Decision { at, outcome: :too_fast, pending_mm, wanted_mm, ordered_mm })
}

// Returns the first time after `at` when the gate may have to move to follow its pending orders.
pub fn Draft.next_turn(self, at: Moment) -> Moment? {
  next = if @pending.gate.is_locked_at(at) {
    try @pending.gate.free_at()
  } else if @revised.last().opening_mm != @pending.opening_at(at) {
    at.round_down(step_length) + step_length
  } else {
    (try @pending.order_after(at)).at
  }

  // A lock may last until the last Moment that there is.
  if next > at { next } else { none }
}

// ## A draft for each gate

pub spec fn are_drafts_of(drafts: [Draft], pending: [Schedule], start: Moment) -> Bool {
  drafts.size == pending.size and every i, draft in drafts {
    identical(draft.pending, pending[i]) and draft.start == start
  }
}

pub spec fn are_like(drafts: [Draft], earlier: [Draft]) -> Bool {
  drafts.size == earlier.size and every i, draft in drafts {
    identical(draft.pending, earlier[i].pending) and draft.start == earlier[i].start
  }
}

// Steers each gate, and cuts short any openings that would raise the outflow too fast.
pub fn steer_within(edit ramp: Ramp, edit drafts: List<Draft>, at: Moment, wanted: [Millimeters]) {
  claim are_like(drafts, old drafts)

  reachable = List.filled_by(drafts.size, i => drafts[i].reachable(at, wanted[i]))
  allowed = ramp.allowed(at, reachable)
  ramp.record(at, allowed)
  steer_or_cut_short(edit drafts, at, wanted, reachable, allowed)
}

// `reachable` is where `steer` would leave each gate, and `allowed` is as much of that as the rise
// limit has room for.
pub fn steer_or_cut_short(
  edit drafts: List<Draft>,
  at: Moment,
  wanted: [Millimeters],
  reachable: [Millimeters],
  allowed: [Millimeters],
) {
  claim are_like(drafts, old drafts)

  for i, edit draft in drafts {
    if allowed[i] == reachable[i] {
      draft.steer(at, wanted[i])
    } else {
      draft.cut_short(at, wanted[i], allowed[i])
    }
  }
}

pub fn next_turn(drafts: [Draft], at: Moment) -> Moment? {
  drafts.filter_map(draft => draft.next_turn(at)).min()
}
