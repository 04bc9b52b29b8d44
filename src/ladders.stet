// The order in which the gates open for a flood. It keeps them near one share of their travel, and
// passes through the openings that come nearest to filling the banks.
import ./gates { Millimeters }
import ./packing
import ./reservoirs { Reservoir, River }
import ./schedules { Schedule }

// A gate with very fine notches takes at most this many steps to the banks, and as many beyond.
const shares = 200

// The first rung is shut and the last is fully open, but for the gates that are locked at the time
// `from`. Each opens one gate further than the last.
pub type Ladder {
  from: Moment,
  bankfull: List<Millimeters>,
  pub readonly rungs: List<Rung>,
  pub readonly bankfull_m3s: F64,
}

pub data Rung { openings: List<Millimeters>, spill_m3s: F64 }

// A plan goes on to a new ladder whenever a gate is freed.
pub type Ladders { stages: List<Ladder> }

// How a freed gate joins the others: with an even share, or only once they've opened as far within
// the banks as they could without it.
pub type Joining = evenly | last

pub fn Ladders.of(
  reservoir: Reservoir,
  river: River,
  pending: [Schedule],
  start: Moment,
  joining: Joining = :evenly,
) -> Ladders {
  past = pending.map(schedule => schedule.before(start))
  var stages = List<Ladder>()
  for from in reservoir.stages_from(start) {
    through = if joining is :last { stages.last()?.bankfull } else { none }
    stages.push(Ladder.of(reservoir, river, past, from, through))
  }

  Ladders { stages }
}

pub fn Ladders.at(self, time: Moment) -> read Ladder {
  @stages.last_where(ladder => ladder.from <= time)
    else panic("nothing is planned before the start")
}

// The ladder passes `through` any openings that are given, if they're within the banks.
fn Ladder.of(
  reservoir: Reservoir,
  river: River,
  past: [Schedule],
  from: Moment,
  through: List<Millimeters>? = none,
) -> Ladder {
  shut = past.map(schedule => schedule.unless_locked(from, 0))
  full = past.map(schedule => schedule.unless_locked(from, schedule.gate.travel_mm))
  room_m3s = river.bank_m3s - reservoir.other_outflow_m3s + reservoir.rounding_m3s() / 2.0
  midway = if through is some(openings) and reservoir.spill(openings) <= room_m3s {
    openings
  } else {
    shut
  }

  bankfull = packing.fullest(reservoir, midway, full, room_m3s)

  var rungs: List<Rung> = [Rung { openings: shut, spill_m3s: reservoir.spill(shut) }]
  climb(edit rungs, reservoir, midway)
  climb(edit rungs, reservoir, bankfull)
  climb(edit rungs, reservoir, full)
  Ladder { from, bankfull, rungs, bankfull_m3s: reservoir.spill(bankfull) }
}

fn climb(edit rungs: List<Rung>, reservoir: Reservoir, to: [Millimeters]) {
  from = rungs[rungs.size - 1].openings
  var openings = copy from
  for share in 1..=shares {
    for i, gate in reservoir.gates {
      notch = gate.notch_within(from[i] + (to[i] - from[i]) * share / shares)
      if notch == openings[i] { continue }
      openings[i] = notch
      rungs.push(Rung { openings, spill_m3s: reservoir.spill(openings) })
    }
  }
}

// A position says how to move from wherever the gates stand, which may be between rungs. It's 0 to
// stay, `widest()` to open fully and `-widest()` to shut. No move both opens and closes gates,
// since that would start needless holds.
pub fn Ladder.widest(self) -> Int { @rungs.size - 1 }

pub fn Ladder.opening(self, position: Int, gate: Size, standing_mm: Millimeters) -> Millimeters {
  if position < 0 {
    min(standing_mm, @rungs[@widest() + position].openings[gate])
  } else {
    max(standing_mm, @rungs[position].openings[gate])
  }
}

// Returns the spill of the lowest rung that passes, or else of the highest.
pub fn Ladder.lowest_spill_where(self, passes: fn(F64) -> Bool) -> F64 {
  @rungs[first_where(0, @widest(), rung => passes(@rungs[rung].spill_m3s))].spill_m3s
}

// Returns the first number from `low` that passes, or else `high`. Any after that should pass too.
pub fn first_where(low: Int, high: Int, passes: fn(Int) -> Bool) -> Int {
  var from = low, to = high
  while from < to {
    middle = from + (to - from) / 2
    if passes(middle) { to = middle } else { from = middle + 1 }
  }

  to
}
