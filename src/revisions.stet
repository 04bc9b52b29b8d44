// Decides whether a forecast is worth new orders, and says what became of each change.
import ./drafts { Decision, Draft, Outcome }
import ./flooding { Flooding }
import ./horizons { Horizon }
import ./gains { Baseline, Gain, Judgement, Measure }
import ./planner
import ./pool { Outlook, step_length }
import ./reservoirs { Reservoir }
import ./rises
import ./schedules { Schedule }

// A run of like decisions about one gate. `first` is the earliest, and stands for them all.
pub data Change { gate: Text, first: Decision, until: Moment }

// `schedules` is none if the pending orders stand. `outlook` and `flooding` are for the orders that
// are now in force.
pub data Revision {
  schedules: List<Schedule>?,
  changes: List<Change>,
  outlook: Outlook,
  flooding: Flooding?,
}

// Revises the pending orders from `start` on.
pub fn revise(
  reservoir: Reservoir,
  horizon: Horizon,
  pending: [Schedule],
  start: Moment,
) -> Revision {
  claim if result.schedules is some(revised) {
    revised.size == pending.size
      and every i, schedule in revised { schedule.revises(pending[i], start) }
  }

  claim if result.schedules is some(revised) {
    every schedule in revised { schedule.keeps_lock(start) }
  }

  claim if result.schedules is some(revised) and reservoir.river is none {
    pool.outlook(reservoir, horizon, revised).miss < pool.outlook(reservoir, horizon, pending).miss
  }

  // Unless the pending orders break the rise limit, new ones do better by the first of the flood
  // top, draining, the banks and the targets by which they differ by more than rounding.
  claim if result.schedules is some(revised)
      and rises.first_breach(reservoir, pending, start) is none
      and Flooding.of(reservoir, horizon, revised, start) is some(new)
      and Flooding.of(reservoir, horizon, pending, start) is some(as_was) {
    new.top.is_better_than(as_was.top)
      or (not as_was.top.is_better_than(new.top) and new.drain.is_less_than(as_was.drain))
      or (not as_was.top.is_better_than(new.top)
        and not as_was.drain.is_less_than(new.drain)
        and not as_was.overflow.is_better_than(new.overflow)
        and (new.overflow.is_better_than(as_was.overflow)
          or pool.outlook(reservoir, horizon, revised).miss
            < pool.outlook(reservoir, horizon, pending).miss))
  }

  // Nor do they drain a pool that the pending ones wouldn't, except to do better by the flood top.
  claim if result.schedules is some(revised)
      and rises.first_breach(reservoir, pending, start) is none
      and Flooding.of(reservoir, horizon, revised, start) is some(new)
      and Flooding.of(reservoir, horizon, pending, start) is some(as_was) {
    if new.drain.is_any() and not as_was.drain.is_any() { new.top.is_better_than(as_was.top) }
  }

  claim if result.schedules is some(revised) {
    rises.first_breach(reservoir, revised, start) is none
  }

  // Only a meaningful change is used, and the one that the planner proposes is never held.
  claim if result.schedules is some(revised) {
    Baseline.new(reservoir, horizon, pending, start).is_meaningful(revised)
  } else {
    not Baseline.new(reservoir, horizon, pending, start)
      .is_meaningful(planner.propose(reservoir, horizon, pending, start).schedules())
  }

  as_is = Baseline.new(reservoir, horizon, pending, start)
  proposal = planner.propose(reservoir, horizon, pending, start)
  revised = proposal.schedules()

  // This is worked out afresh, so that the decision doesn't rest on the planner's word.
  judged = as_is.judge(revised)
  changes = proposal.drafts.flat_map(draft => changes_in(draft, judged))
  if judged.gain is :meaningful {
    Revision { schedules: revised, changes, outlook: judged.outlook, flooding: judged.flooding }
  } else {
    Revision { schedules: none, changes, outlook: as_is.outlook, flooding: as_is.flooding }
  }
}

// What becomes of the changes that a plan was able to make.
table outcome_of(gain: Gain, measure: Measure) -> Outcome {
  :meaningful | :rise_limit => :for_rise
  :meaningful | :flood_top  => :for_top
  :meaningful | :draining   => :for_less_draining
  :meaningful | :banks      => :for_banks
  :meaningful | :targets    => :for_targets
  :too_small  | :banks      => :small_river_gain
  :too_small  | _           => :small_gain
  :no_better  | _           => :no_gain
  :worse      | :targets    => :no_gain
  :worse      | :draining   => :drains_more
  :worse      | _           => :riskier
}

fn changes_in(draft: Draft, judged: Judgement) -> List<Change> {
  outcome = outcome_of(judged.gain, judged.measure)
  var changes = List<Change>(), has_diverged = false
  for made in draft.decisions {
    // Once an unused draft has left the pending orders, its refusals are about moves that won't be
    // made either.
    has_diverged = has_diverged or made.ordered_mm != made.pending_mm
    decision = if judged.gain is :meaningful {
      if made.outcome is :for_targets { Decision { ..made, outcome } } else { made }
    } else if has_diverged and made.outcome is not :below_band {
      Decision { ..made, outcome, ordered_mm: made.pending_mm }
    } else {
      made
    }

    add_decision(edit changes, draft.pending.gate.name, decision)
  }

  changes
}

// Adds to one gate's changes. Call this in order of time.
pub fn add_decision(edit changes: List<Change>, gate: Str, decision: Decision) {
  until = decision.at + step_length
  if changes.last() is some(last) and last.is_continued_by(decision) {
    changes[changes.size - 1].until = until
  } else {
    changes.push(Change { gate, first: decision, until })
  }
}

fn Change.is_continued_by(self, next: Decision) -> Bool {
  next == Decision { ..@first, at: @until, wanted_mm: next.wanted_mm }
}
