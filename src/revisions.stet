// Decides whether a forecast is worth new orders, and says what became of each change.
import ./drafts { Decision, Draft, Outcome }
import ./flooding { Flooding }
import ./horizons { Horizon }
import ./gains { Baseline, Gain }
import ./planner
import ./pool { Outlook, step_length }
import ./reservoirs { Reservoir }
import ./rises
import ./schedules { Schedule }

// A run of like decisions about one gate. `first` is the earliest, and stands for them all.
pub data Change { gate: Text, first: Decision, until: Moment }

// `schedules` is none if the pending orders stand. `outlook` and `flooding` are for the orders that
// are now in force.
pub data Revision {
  schedules: List<Schedule>?,
  changes: List<Change>,
  outlook: Outlook,
  flooding: Flooding?,
}

// Revises the pending orders from `start` on.
pub fn revise(
  reservoir: Reservoir,
  horizon: Horizon,
  pending: [Schedule],
  start: Moment,
) -> Revision {
  claim if result.schedules is some(revised) {
    revised.size == pending.size
      and every i, schedule in revised { schedule.revises(pending[i], start) }
  }

  claim if result.schedules is some(revised) {
    pool.outlook(reservoir, horizon, revised).miss < pool.outlook(reservoir, horizon, pending).miss
  }

  claim if result.schedules is some(revised) {
    rises.first_breach(reservoir, revised, start) is none
  }

  // Only a meaningful change is used, and the one that the planner proposes is never held.
  claim if result.schedules is some(revised) {
    Baseline.new(reservoir, horizon, pending, start).is_meaningful(revised)
  } else {
    not Baseline.new(reservoir, horizon, pending, start)
      .is_meaningful(planner.propose(reservoir, horizon, pending, start).schedules())
  }

  as_is = Baseline.new(reservoir, horizon, pending, start)
  proposal = planner.propose(reservoir, horizon, pending, start)
  revised = proposal.schedules()

  // This is worked out afresh, so that the decision doesn't rest on the planner's word.
  (outlook, gain) = as_is.judge(revised)
  changes = proposal.drafts.flat_map(draft => changes_in(draft, gain))
  if gain is :meaningful {
    Revision {
      schedules: revised,
      changes,
      outlook,
      flooding: Flooding.of(reservoir, horizon, revised),
    }
  } else {
    Revision {
      schedules: none,
      changes,
      outlook: as_is.outlook,
      flooding: Flooding.of(reservoir, horizon, pending),
    }
  }
}

table held_as(gain: Gain) -> Outcome? {
  :no_better  => :no_gain
  :too_small  => :small_gain
  :meaningful => none
}

fn changes_in(draft: Draft, gain: Gain) -> List<Change> {
  var changes = List<Change>(), has_diverged = false
  for made in draft.decisions {
    // Once an unused draft has left the pending orders, its refusals are about moves that won't be
    // made either.
    has_diverged = has_diverged or made.ordered_mm != made.pending_mm
    decision = if held_as(gain) is some(held) and has_diverged and made.outcome is not :below_band {
      Decision { ..made, outcome: held, ordered_mm: made.pending_mm }
    } else {
      made
    }

    until = decision.at + step_length
    if changes.last() is some(last) and last.is_continued_by(decision) {
      changes[changes.size - 1].until = until
    } else {
      changes.push(Change { gate: draft.pending.gate.name, first: decision, until })
    }
  }

  changes
}

fn Change.is_continued_by(self, next: Decision) -> Bool {
  next == Decision { ..@first, at: @until, wanted_mm: next.wanted_mm }
}
