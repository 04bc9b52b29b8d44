// Looks ahead from a move, to see whether the pool can still be kept under a ceiling and off a
// floor.
import ./ladders { Ladders }
import ./moves { Move }
import ./pool { Step }
import ./reservoirs { Bounds, Reservoir }
import ./rises

// What the gates can spill in one quarter hour, given their locks.
pub data Reach { least_m3s: F64, bankfull_m3s: F64, most_m3s: F64, pace_m3s: F64 }

// What a freed gate adds to the most can only be used as fast as the rise limit allows.
pub fn reaches_in(reservoir: Reservoir, ladders: Ladders, quarters: [List<Step>]) -> List<Reach> {
  var reaches = List<Reach>()
  for quarter, steps in quarters {
    ladder = ladders.at(steps[0].at)
    pace_m3s = rises.pace(reservoir, steps[0].at)
    var most_m3s = ladder.rungs[ladder.widest()].spill_m3s
    if quarter > 0 {
      earlier = reaches[max(quarter - rises.window_quarters, 0)]
      most_m3s = min(most_m3s, earlier.most_m3s + pace_m3s)
    }

    reaches.push(Reach {
      least_m3s: ladder.rungs[0].spill_m3s,
      bankfull_m3s: ladder.bankfull_m3s,
      most_m3s,
      pace_m3s,
    })
  }

  reaches
}

// `caps_m3s` has the most that may be spilled in each quarter hour, and `highest_m` the highest
// level at its start from which spilling that much is soon enough.
//
// Gates may open a little slower than the pace. Where the cap can go no higher to make up for that,
// the pool is aimed `spare_m` under the ceiling.
pub type Ceiling {
  reservoir: read Reservoir,
  quarters: [List<Step>],
  reaches: [Reach],
  rounding_m3s: F64,
  spare_m: F64,
  pub readonly bounds: Bounds,
  pub readonly caps_m3s: List<F64>,
  highest_m: List<F64>,
  droughts_m: List<F64>,
}

pub fn Ceiling.new(
  reservoir: Reservoir,
  quarters: [List<Step>],
  bounds: Bounds,
  reaches: [Reach],
  spare_m: F64 = 0.0,
) -> Ceiling {
  var ceiling = Ceiling {
    reservoir,
    quarters,
    reaches,
    rounding_m3s: reservoir.rounding_m3s(),
    spare_m,
    bounds,
    caps_m3s: reaches.map(reach => reach.bankfull_m3s),
    highest_m: List.filled(quarters.size + 1, bounds.high_m),
    droughts_m: droughts_in(reservoir, quarters, reaches),
  }

  ceiling.refresh(0, quarters.size - 1)
  ceiling
}

// Returns how far the pool would fall from the start of each quarter hour, with the free gates
// shut. No more is kept for a drought than fits between the targets.
fn droughts_in(reservoir: Reservoir, quarters: [List<Step>], reaches: [Reach]) -> List<F64> {
  var droughts_m = List.filled(quarters.size, 0.0), fall_m = 0.0
  for quarter, steps in reverse quarters {
    for step in reverse steps {
      rise_m = step.rise(reservoir, reaches[quarter].least_m3s)
      fall_m = (fall_m - rise_m).clamp(0.0, reservoir.high_m - reservoir.low_m)
    }

    droughts_m[quarter] = fall_m
  }

  droughts_m
}

// Raises any lower caps in these quarter hours. Call `refresh` before they're planned again.
pub fn Ceiling.raise(edit self, first: Size, last: Size, cap_m3s: F64) {
  for edit old_m3s in @caps_m3s[first..=last] { old_m3s = max(old_m3s, cap_m3s) }
}

// Works out the highest levels for these quarter hours.
pub fn Ceiling.refresh(edit self, first: Size, last: Int) {
  for quarter in reverse first..=last {
    var level_m = @highest_m[quarter + 1]
    for step in reverse @quarters[quarter] {
      rise_m = step.rise(@reservoir, @spill_at_cap(quarter))
      level_m = min(level_m, @aim_in(quarter))
      if rise_m < 0.0 { level_m = max(level_m, @bounds.low_m) }
      level_m -= rise_m
    }

    @highest_m[quarter] = level_m
  }
}

// False if the gates may open as far as they can.
pub fn Ceiling.is_capped(self, quarter: Size) -> Bool {
  @caps_m3s[quarter] < @reaches[quarter].most_m3s - @rounding_m3s
}

fn Ceiling.spill_at_cap(self, quarter: Size) -> F64 {
  min(@caps_m3s[quarter], @reaches[quarter].most_m3s)
}

// Returns how much more would be spilled in these quarter hours, in all, if they had this cap.
pub fn Ceiling.gain_m3s(self, first: Size, last: Size, cap_m3s: F64) -> F64 {
  var total_m3s = 0.0
  for quarter in first..=last {
    total_m3s += max(min(cap_m3s, @reaches[quarter].most_m3s) - @caps_m3s[quarter], 0.0)
  }

  total_m3s
}

fn Ceiling.aim_in(self, quarter: Size) -> F64 {
  if @is_capped(quarter) { @bounds.high_m } else { @bounds.high_m - @spare_m }
}

// True if, after this move, opening as fast as possible would keep the pool under the ceiling. It's
// also true if that would first draw it down to the floor, since then more haste can't help. So a
// plan that waits for as long as this allows has the gates well open just as the pool is emptiest.
pub fn Ceiling.is_soon_enough(self, first: Size, from_m: F64, move: Move) -> Bool {
  var level_m = from_m, spill_m3s = move.spill_m3s, rises_at = move.rises_at

  // Gates that close from over the banks mustn't have to open again in the same flood.
  var is_easing = move.from_m3s > max(move.spill_m3s, @reaches[first].bankfull_m3s + @rounding_m3s)
  for quarter in first..@quarters.size {
    steps = @quarters[quarter]
    if quarter > first {
      (at, cap_m3s) = (steps[0].at, @spill_at_cap(quarter))
      is_easing = is_easing and cap_m3s > @reaches[quarter].bankfull_m3s
      if spill_m3s < cap_m3s and at >= rises_at and not is_easing {
        pace_m3s = @reaches[quarter].pace_m3s
        wider_m3s = min(min(spill_m3s + pace_m3s, cap_m3s), @most_spill(move, at))
        if wider_m3s > spill_m3s { (spill_m3s, rises_at) = (wider_m3s, at + rises.window) }
      }

      if spill_m3s >= cap_m3s { return level_m <= @highest_m[quarter] }
    }

    for step in steps {
      rise_m = step.rise(@reservoir, spill_m3s)
      level_m += rise_m
      if level_m > @aim_in(quarter) { return false }
      if level_m <= @bounds.low_m and rise_m < 0.0 { return true }
    }
  }

  true
}

// Returns what the gates could spill at this time, as far as their holds and locks go.
fn Ceiling.most_spill(self, move: Move, at: Moment) -> F64 {
  var total_m3s = 0.0
  for i, gate in move.gates {
    total_m3s += if at < gate.opens_at { gate.spill_m3s } else { @reservoir.gates[i].full_flow_m3s }
  }

  total_m3s
}

// Returns the quarter hour in which this move leaves the pool below the floor, or too low for
// a drought, though each gate shuts as soon as its hold and any lock allow.
pub fn Ceiling.goes_below_floor_in(self, first: Size, from_m: F64, move: Move) -> Size? {
  var level_m = from_m
  for quarter in first..@quarters.size {
    steps = @quarters[quarter]
    spill_m3s = move.gates.sum(gate => {
      if quarter == first or steps[0].at < gate.closes_at { gate.spill_m3s } else { 0.0 }
    })

    if spill_m3s <= @reaches[quarter].least_m3s {
      fall_m = @droughts_m[quarter]
      is_short = quarter > first and fall_m > 0.0 and level_m - fall_m < @bounds.low_m
      return if is_short { quarter } else { none }
    }

    for step in steps {
      rise_m = step.rise(@reservoir, spill_m3s)
      level_m += rise_m
      if level_m < @bounds.low_m and rise_m < 0.0 { return quarter }
    }
  }

  none
}

// True if a steady spill leaves the pool rising above the ceiling, by the end of quarter hour
// `last`.
pub fn Ceiling.is_topped_by(self, first: Size, last: Size, from_m: F64, spill_m3s: F64) -> Bool {
  var level_m = from_m
  for steps in @quarters[first..=last] {
    for step in steps {
      rise_m = step.rise(@reservoir, spill_m3s)
      level_m += rise_m
      if level_m > @bounds.high_m and rise_m > 0.0 { return true }
    }
  }

  false
}
