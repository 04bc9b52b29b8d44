// Chooses a plan by the pool's targets, which are all that counts without a river.
import ./drafts { are_drafts_of }
import ./gains { Baseline }
import ./guides { follow }
import ./least_miss_search
import ./no_miss_search
import ./operating_rule { Course, margin, usual_rules }
import ./pool { Outlook }
import ./proposals { Proposal }
import ./reservoirs { Bounds, Reservoir }

// A plan that goes outside the targets gives way to one that goes this much less far.
const clear_gain_m = 0.2

// Returns the usual plan, unless one is found that does better overall within narrower levels.
pub fn plan_without_river(course: Course, as_is: Baseline, start: Moment) -> Proposal {
  claim are_drafts_of(result.drafts, as_is.pending, start)
  claim after follow(_, _, _, _) returned tried { result.is_no_worse_than(tried) }

  var best = usual_plan(course, as_is, start)
  loop {
    best = clearly_better_plan(best, course, as_is, start) else return best
  }
}

// Returns the calmest of the operating rule's plans that do best by the pool. If that takes the
// pool outside its targets, this searches for one that doesn't.
pub fn usual_plan(course: Course, as_is: Baseline, start: Moment) -> Proposal {
  claim are_drafts_of(result.drafts, as_is.pending, start)
  claim after follow(_, _, _, _) returned tried { result.is_no_worse_than(tried) }

  var best: Proposal? = none
  for rule in usual_rules {
    other = follow(course, :rule(rule), as_is, start)
    if best is none or (best is some(leader) and other.rank() < leader.rank()) { best = other }
  }

  by_rule = best else panic("there's at least one rule")
  if not by_rule.outlook.is_outside_targets() { return by_rule }

  settings =
    no_miss_search.plan(course.reservoir, course.horizon, as_is.pending, start) else return by_rule
  searched = follow(course, :settings(settings), as_is, start)
  if searched.rank() < by_rule.rank() { searched } else { by_rule }
}

fn clearly_better_plan(
  plan: Proposal,
  course: Course,
  as_is: Baseline,
  start: Moment,
) -> Proposal? {
  claim if result is some(better) {
    are_drafts_of(better.drafts, as_is.pending, start) and better.beats(plan)
  }

  claim after follow(_, _, _, _) returned tried { (result else plan).is_no_worse_than(tried) }

  reservoir = course.reservoir
  margin_m = (reservoir.high_m - reservoir.low_m) * margin

  // A plan that would be held leaves the pending orders in force.
  to_beat = if plan.gain is :meaningful { plan.outlook } else { as_is.outlook }
  for within in narrower_levels(reservoir, to_beat) {
    settings = least_miss_search.plan(
      reservoir, course.horizon, as_is.pending, start, within, margin_m,
    ) else continue
    other = follow(course, :settings(settings), as_is, start)
    if other.beats(plan) { return other }
  }

  none
}

// Returns levels that go no further outside either target than this outlook does, and clearly less
// far outside one. A plan would use any room below the low target to draw the pool down ahead of a
// flood, so the levels that leave it the least come first.
fn narrower_levels(reservoir: Reservoir, outlook: Outlook) -> List<Bounds> {
  dip_m = max(reservoir.low_m - outlook.lowest_m, 0.0)
  high_m = max(outlook.highest_m, reservoir.high_m)
  var narrower = List<Bounds>(), room_m = 0.0
  while room_m < dip_m - clear_gain_m {
    narrower.push(Bounds { low_m: reservoir.low_m - room_m, high_m })
    room_m = max(2.0 * room_m, clear_gain_m)
  }

  low_m = reservoir.low_m - dip_m
  if dip_m >= clear_gain_m {
    narrower.push(Bounds { low_m: low_m + clear_gain_m, high_m })
  }

  if high_m - reservoir.high_m >= clear_gain_m {
    narrower.push(Bounds { low_m, high_m: high_m - clear_gain_m })
  }

  narrower
}
