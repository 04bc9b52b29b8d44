// The moves that the gates can make at one quarter hour of a flood's plan, given their holds,
// their locks and the rise limit.
import ./gates { Millimeters }
import ./ladders { Ladders, first_where }
import ./reservoirs { Reservoir }
import ./rises { Ramp }
import ./schedules { Schedule }

// The gates, as the plan has left them so far. Positions are those of the ladder for the time.
pub type Spillway {
  reservoir: read Reservoir,
  ladders: read Ladders,
  schedules: List<Schedule>,
  ramp: Ramp,
}

// What comes of asking for a position. The spill was `from_m3s`, and can rise again from
// `rises_at`.
pub data Move { gates: List<Moved>, from_m3s: F64, spill_m3s: F64, rises_at: Moment }

// One gate after a move, and when its hold and any lock next let it go each way.
pub data Moved { opening_mm: Millimeters, spill_m3s: F64, opens_at: Moment, closes_at: Moment }

pub fn Spillway.at(
  reservoir: Reservoir,
  ladders: Ladders,
  pending: [Schedule],
  start: Moment,
) -> Spillway {
  schedules = pending.map(schedule => schedule.before(start))
  Spillway { reservoir, ladders, ramp: ramp_at(reservoir, schedules, start), schedules }
}

fn ramp_at(reservoir: Reservoir, schedules: [Schedule], start: Moment) -> Ramp {
  from reservoir

  recent = schedules.map(schedule => schedule.since(start - rises.window))
  Ramp.at(reservoir, recent, start) else panic("a flood is only planned for a river")
}

// Takes back the moves from this time on.
pub fn Spillway.go_back(edit self, at: Moment) {
  for edit schedule in @schedules { schedule.withdraw_from(at) }
  @ramp = ramp_at(@reservoir, @schedules, at)
}

pub fn Spillway.standing_m3s(self) -> F64 { @reservoir.spill(@ramp.openings) }

pub fn Spillway.wanted(self, at: Moment, position: Int) -> List<Millimeters> {
  List.filled_by(@schedules.size, i => @ladders.at(at).opening(position, i, @ramp.openings[i]))
}

fn Spillway.reachable(self, at: Moment, position: Int, gate: Size) -> Millimeters {
  @schedules[gate].reachable(at, @ladders.at(at).opening(position, gate, @ramp.openings[gate]))
}

// Returns what the gates would spill at this position, but for the rise limit.
fn Spillway.spill_at(self, at: Moment, position: Int) -> F64 {
  var total_m3s = 0.0
  for i, gate in @reservoir.gates { total_m3s += gate.flow(@reachable(at, position, i)) }
  total_m3s
}

pub fn Spillway.is_within(self, at: Moment, position: Int, most_m3s: F64) -> Bool {
  @spill_at(at, position) <= most_m3s + @reservoir.rounding_m3s() / 4.0
}

// Returns the widest position that spills no more than this, or else the narrowest of all.
pub fn Spillway.widest_within(self, at: Moment, most_m3s: F64) -> Int {
  widest = @ladders.at(at).widest()
  first_where(-widest, widest, position => not @is_within(at, position + 1, most_m3s))
}

pub fn Spillway.nearest(self, at: Moment, spill_m3s: F64) -> Int {
  below = @widest_within(at, spill_m3s)
  above = min(below + 1, @ladders.at(at).widest())
  if spill_m3s - @spill_at(at, below) <= @spill_at(at, above) - spill_m3s { below } else { above }
}

pub fn Spillway.move_to(self, at: Moment, position: Int) -> Move {
  reachable = List.filled_by(@schedules.size, i => @reachable(at, position, i))
  openings = @ramp.allowed(at, reachable)
  spill_m3s = @reservoir.spill(openings)
  gates = List.filled_by(openings.size, i => {
    gate = @reservoir.gates[i]
    last = @schedules[i].last_after(at, openings[i])
    free_at = gate.free_at() else at
    Moved {
      opening_mm: openings[i],
      spill_m3s: gate.flow(openings[i]),
      opens_at: max(free_at, if last.action is :open { at } else { last.at + gate.hold() }),
      closes_at: max(free_at, if last.action is :close { at } else { last.at + gate.hold() }),
    }
  })

  Move { gates, from_m3s: @standing_m3s(), spill_m3s, rises_at: @ramp.settles_at(at, spill_m3s) }
}

pub fn Spillway.make(edit self, at: Moment, move: Move) {
  for i, edit schedule in @schedules {
    opening_mm = move.gates[i].opening_mm
    if opening_mm != schedule.last().opening_mm and not schedule.try_move(at, opening_mm) {
      panic("a move keeps the holds")
    }
  }

  @ramp.record(at, move.gates.map(gate => gate.opening_mm))
}
