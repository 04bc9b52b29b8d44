// Searches for a plan that keeps the pool between its targets, with the holds and notches in mind.
//
// It covers the plans that move all the free gates to one share of their travel, and then leave
// them for the longest of their holds. Going back from the horizon's end, it finds the levels from
// which such a move can save the pool at each quarter hour. Going forward, it then makes each move
// as late as it can.
import ./horizons { Horizon }
import ./pool { Step, quarters_in }
import ./reservoirs { Bounds, Reservoir }
import ./schedules { Schedule }
import ./searching { Setting, longest_hold, movable_in, with_slack }

// The gates open in twentieths of their travel, or as near to that as their notches are.
const shares = 20

// The plan stays the first of these shares of the targets' range inside each target that it can.
const margins = [0.1, 0.05, 0.02, 0.001]

// Returns a setting for each quarter hour from `start` on, or none if no such plan will do.
pub fn plan(
  reservoir: Reservoir,
  horizon: Horizon,
  pending: [Schedule],
  start: Moment,
) -> List<Setting>? {
  (level_m, quarters) = pool.quarters_from(reservoir, horizon, pending, start)
  past = pending.map(schedule => schedule.before(start))
  movable = movable_in(past, horizon)
  hold = try longest_hold(movable)
  settings = settings_of(reservoir, past, start)
  choices = first_choices(past, movable, start, settings, hold)
  for margin in margins {
    room = (reservoir.high_m - reservoir.low_m) * margin
    allowed = Bounds { low_m: reservoir.low_m + room, high_m: reservoir.high_m - room }
    search = NoMissSearch { reservoir, quarters, settings, hold, allowed }
    if search.plan_from(level_m, choices) is some(found) { return found }
  }

  none
}

fn settings_of(reservoir: Reservoir, past: [Schedule], start: Moment) -> List<Setting> {
  var settings = List<Setting>()
  for from in reservoir.stages_from(start) {
    for share in 0..=shares {
      openings = past.map(schedule => {
        gate = schedule.gate
        schedule.unless_locked(from, gate.nearest_notch(gate.travel_mm * share / shares))
      })

      if settings.any(setting => setting.openings == openings) { continue }
      first = quarters_in(from - start)
      settings.push(Setting { openings, flow: reservoir.spill(openings), first })
    }
  }

  settings
}

// A setting, and the fewest quarter hours that it has to be kept for.
data Choice { setting: Setting, quarters: Int }

// At the start, the gates may wait where they are for their holds to end, or make any move that
// those holds allow.
fn first_choices(
  past: [Schedule],
  movable: [Schedule],
  start: Moment,
  settings: [Setting],
  hold: Int,
) -> List<Choice> {
  var wait = 1
  for schedule in movable {
    wait = max(wait, quarters_in(schedule.last().at + schedule.gate.hold() - start))
  }

  standing = Setting {
    openings: past.map(schedule => schedule.last().opening_mm),
    flow: pool.spill_at(past, start),
  }

  var choices: List<Choice> = [Choice { setting: standing, quarters: wait }]
  for setting in settings {
    if every i, schedule in past { schedule.may_be_at(start, setting.openings[i]) } {
      choices.push(Choice { setting, quarters: hold })
    }
  }

  choices
}

// Joins the ranges that overlap.
fn merge(edit ranges: List<Bounds>) {
  ranges.sort_by(range => range.low_m)
  var apart = List<Bounds>()
  for range in ranges {
    if apart.last() is some(last) and range.low_m <= last.high_m {
      apart[apart.size - 1].high_m = max(last.high_m, range.high_m)
    } else {
      apart.push(range)
    }
  }

  ranges = apart
}

// `hold` is in quarter hours. The pool has to be in `allowed` at the end of every step.
type NoMissSearch {
  reservoir: read Reservoir,
  quarters: [List<Step>],
  settings: [Setting],
  hold: Int,
  allowed: Bounds,
}

// Returns the levels from which this flow takes the pool to one of `ends`, over these quarter
// hours. Slivers are left out, since there could be any number of them.
fn NoMissSearch.back_from(self, ends: [Bounds], flow: F64, first: Int, end: Int) -> List<Bounds> {
  sliver_m = (@allowed.high_m - @allowed.low_m) / 1000.0
  var rise_m = 0.0, low_m = -F64.infinity(), high_m = F64.infinity()
  for steps in @quarters[first..end] {
    if ends.is_empty() or low_m > high_m { return [] }
    for step in steps {
      rise_m += step.rise(@reservoir, flow)
      low_m = max(low_m, @allowed.low_m - rise_m)
      high_m = min(high_m, @allowed.high_m - rise_m)
    }
  }

  ends
    .map(range => Bounds {
      low_m: max(range.low_m - rise_m, low_m),
      high_m: min(range.high_m - rise_m, high_m),
    })
    .filter(range => range.high_m - range.low_m >= sliver_m)
}

// Returns, for each quarter hour and for the horizon's end, the levels from which a move then can
// keep the pool in range for the rest of the horizon.
fn NoMissSearch.savable_levels(self) -> List<List<Bounds>> {
  end = @quarters.size
  var savable = List.filled(end, List<Bounds>())
  savable.push([@allowed])

  // For each setting, the levels that are safe at the time in hand, if no hold is left by then.
  var safe = List.filled(@settings.size, List<Bounds>())
  for at in reverse 0..=end {
    merge(edit savable[at])
    for i, setting in @settings {
      if at < end { safe[i] = @back_from(safe[i], setting.flow, at, at + 1) }
      safe[i].extend(savable[at])
      merge(edit safe[i])

      // These are the moves whose holds end now. The horizon's end cuts the last ones short.
      last = if at == end { end - 1 } else { at - @hold }
      for moved in max(at - @hold, setting.first)..=last {
        savable[moved].append(@back_from(safe[i], setting.flow, moved, at))
      }
    }
  }

  savable
}

// A setting that's kept until the quarter hour `end`, and the level that it leaves.
data Leg { setting: Setting, end: Int, level_m: F64 }

fn NoMissSearch.plan_from(self, level_m: F64, first_choices: [Choice]) -> List<Setting>? {
  savable = @savable_levels()
  middle_m = (@allowed.low_m + @allowed.high_m) / 2.0
  later_choices = @settings.map(setting => Choice { setting, quarters: @hold })
  var planned = List<Setting>(), reached_m = level_m
  while planned.size < @quarters.size {
    choices = if planned.is_empty() { first_choices } else { later_choices[..] }
    legs = choices.filter_map(choice => @longest_leg(choice, planned.size, reached_m, savable))
    best = try legs.max_by(leg => (leg.end, -(leg.level_m - middle_m).abs()))
    planned.grow_to(best.end, best.setting)
    reached_m = best.level_m
  }

  planned
}

// Returns the longest that this choice can be kept, and still leave a pool that can be saved.
fn NoMissSearch.longest_leg(
  self,
  choice: Choice,
  first: Int,
  from_m: F64,
  savable: [List<Bounds>],
) -> Leg? {
  if first < choice.setting.first { return none }

  earliest = min(first + choice.quarters, @quarters.size)
  var longest: (Int, F64)? = none, level_m = from_m
  for end in first + 1..=@quarters.size {
    var is_allowed = true
    for step in @quarters[end - 1] {
      level_m += step.rise(@reservoir, choice.setting.flow)
      is_allowed = is_allowed and with_slack(@allowed).has(level_m)
    }

    if not is_allowed { break }
    if end >= earliest and savable[end].any(range => with_slack(range).has(level_m)) {
      longest = (end, level_m)
    }
  }

  longest.map(((end, left_m)) => Leg { setting: choice.setting, end, level_m: left_m })
}
