// Works out the openings that keep the pool between its targets.
//
// It tries several forms of the operating rule, and takes the calmest plan of those that do best by
// the pool.
//
// The rule doesn't foresee that a move starts a hold. So if all its plans take the pool outside its
// targets, the planner searches for one that doesn't. Failing that, it has ./rescue look for one
// that goes clearly less far outside them.
//
// Nor does it foresee a river's limits. Plans for those come from ./floods, and ./shortlists
// chooses among them.
import ./drafts { Draft, are_drafts_of, are_like, next_turn, steer_within }
import ./floods { Flood, Wish }
import ./gains { Baseline, Gain, Judgement }
import ./gates { Gate, Millimeters }
import ./guides { Guide, follow }
import ./horizons { Horizon }
import ./operating_rule { Course, Rule, margin, usual_rules }
import ./pool { Outlook, step_length }
import ./proposals { Proposal }
import ./rescue
import ./reservoirs { Bounds, Reservoir, River }
import ./rises { Ramp }
import ./schedules { Schedule }
import ./search { Setting }
import ./shortlists { Shortlist }

// A plan that goes outside the targets gives way to one that goes this much less far.
const clear_gain_m = 0.2

// A flood's plans follow these rules, and each is tried with and without that margin.
const flood_rules = [
  Rule { look_ahead: 12h, guard: 12h },
  Rule { look_ahead: 4h, guard: 4h },
  Rule { look_ahead: 2h, guard: 1h },
]

pub fn propose(
  reservoir: Reservoir,
  horizon: Horizon,
  pending: [Schedule],
  start: Moment,
) -> Proposal {
  claim are_drafts_of(result.drafts, pending, start)

  // No safe plan is passed over for one that isn't. Apart from that, no meaningful plan is passed
  // over for one that would be held, unless it drains the pool.
  claim after follow(_, _, _, _) returned tried {
    if tried.is_safe() { result.is_safe() }
      and if tried.gain is :meaningful
          and not tried.drains()
          and tried.is_safe() == result.is_safe() {
            result.gain is :meaningful
          }
  }

  // The pool is only drained if no plan that's tried does as well by the flood top without that.
  claim after follow(_, _, _, _) returned tried {
    if reservoir.river is not none
        and result.flooding is some(ours)
        and tried.flooding is some(theirs) {
      if ours.drain.is_any() and not theirs.drain.is_any() { ours.top.is_better_than(theirs.top) }
    }
  }

  course = Course.new(reservoir, horizon, pending)
  as_is = Baseline.new(reservoir, horizon, pending, start)
  river = reservoir.river else return plan_without_river(course, as_is, start)

  // In a flood that isn't safe, a usual plan could do better just by overshooting the low target.
  var plans = flood_plans(course, river, as_is, start)
  if not plans.best().is_safe() {
    if plans.draining is not none { add_usual_plans(edit plans, course, as_is, start) }
    return plans.best()
  }

  usual = usual_plan(course, as_is, start)
  if plans.best().beats(usual) { plans.best() } else { usual }
}

fn usual_plan(course: Course, as_is: Baseline, start: Moment) -> Proposal {
  claim are_drafts_of(result.drafts, as_is.pending, start)
  claim after follow(_, _, _, _) returned tried { result.is_no_worse_than(tried) }

  var best: Proposal? = none
  for rule in usual_rules {
    other = follow(course, :rule(rule), as_is, start)
    if best is none or (best is some(leader) and other.rank() < leader.rank()) { best = other }
  }

  by_rule = best else panic("there's at least one rule")
  if not by_rule.outlook.is_outside_targets() { return by_rule }

  settings = search.plan(course.reservoir, course.horizon, as_is.pending, start) else return by_rule
  searched = follow(course, :settings(settings), as_is, start)
  if searched.rank() < by_rule.rank() { searched } else { by_rule }
}

// Returns the usual plan, unless one is found that does better overall within narrower levels.
fn plan_without_river(course: Course, as_is: Baseline, start: Moment) -> Proposal {
  claim are_drafts_of(result.drafts, as_is.pending, start)
  claim after follow(_, _, _, _) returned tried { result.is_no_worse_than(tried) }

  var best = usual_plan(course, as_is, start)
  loop {
    best = rescue_of(best, course, as_is, start) else return best
  }
}

fn rescue_of(plan: Proposal, course: Course, as_is: Baseline, start: Moment) -> Proposal? {
  claim if result is some(better) {
    are_drafts_of(better.drafts, as_is.pending, start) and better.beats(plan)
  }

  claim after follow(_, _, _, _) returned tried { (result else plan).is_no_worse_than(tried) }

  reservoir = course.reservoir
  margin_m = (reservoir.high_m - reservoir.low_m) * margin

  // A plan that would be held leaves the pending orders in force.
  to_beat = if plan.gain is :meaningful { plan.outlook } else { as_is.outlook }
  for within in narrower_levels(reservoir, to_beat) {
    settings =
      rescue.plan(reservoir, course.horizon, as_is.pending, start, within, margin_m) else continue
    other = follow(course, :settings(settings), as_is, start)
    if other.beats(plan) { return other }
  }

  none
}

// Returns levels that go no further outside either target than this outlook does, and clearly less
// far outside one. A plan would use any room below the low target to draw the pool down ahead of a
// flood, so the levels that leave it the least come first.
fn narrower_levels(reservoir: Reservoir, outlook: Outlook) -> List<Bounds> {
  dip_m = max(reservoir.low_m - outlook.lowest_m, 0.0)
  high_m = max(outlook.highest_m, reservoir.high_m)
  var narrower = List<Bounds>(), room_m = 0.0
  while room_m < dip_m - clear_gain_m {
    narrower.push(Bounds { low_m: reservoir.low_m - room_m, high_m })
    room_m = max(2.0 * room_m, clear_gain_m)
  }

  low_m = reservoir.low_m - dip_m
  if dip_m >= clear_gain_m {
    narrower.push(Bounds { low_m: low_m + clear_gain_m, high_m })
  }

  if high_m - reservoir.high_m >= clear_gain_m {
    narrower.push(Bounds { low_m, high_m: high_m - clear_gain_m })
  }

  narrower
}

// ## With a river

fn flood_plans(course: Course, river: River, as_is: Baseline, start: Moment) -> Shortlist {
  claim result.has_drafts_of(as_is.pending, start)
  claim after follow(_, _, _, _) returned tried { result.covers(tried) }

  flood = Flood.new(course.reservoir, river, course.horizon, as_is.pending, start)
  var plans = plans_with_margin(course, flood, margin, as_is, start)
  if plans.best().is_safe() and not plans.best().outlook.is_outside_targets() { return plans }

  plans.add_all(plans_with_margin(course, flood, floods.least_margin, as_is, start))

  // A gate that's freed in a flood finds the others open by more than their share.
  is_any_freed =
    course.reservoir.stages_from(start).any(at => start < at < course.horizon.ends_at())
  if is_any_freed and not plans.best().is_safe() {
    lopsided = Flood.new(course.reservoir, river, course.horizon, as_is.pending, start, :last)
    plans.add_all(plans_with_margin(course, lopsided, floods.least_margin, as_is, start))
  }

  if not plans.best().is_riskier { return plans }

  add_handovers(edit plans, :river, course, river, as_is, start)
  if as_is.flooding is some(seen)
      and seen.drain.is_any()
      and (plans.best().drains() or plans.best().is_riskier) {
    add_handovers(edit plans, :flood_top, course, river, as_is, start)
  }

  plans
}

// What the pending orders are kept for. The river's sake may justify a dip, but only the flood
// top's can justify draining the pool.
type Sake = river | flood_top

// The pending orders may do better by the flood top or the banks than any fresh plan, as they do if
// they take the pool below its low target. That mustn't leave all of them standing. So this keeps
// them for as short a time as will do no worse, and plans the rest afresh.
fn add_handovers(
  edit plans: Shortlist,
  sake: Sake,
  course: Course,
  river: River,
  as_is: Baseline,
  start: Moment,
) {
  claim if (old plans).has_drafts_of(as_is.pending, start) {
    plans.has_drafts_of(as_is.pending, start)
  }

  claim every plan: Proposal {
    if (old plans).covers(plan) { plans.covers(plan) }
  }

  claim after follow(_, _, _, _) returned tried { plans.covers(tried) }

  var from = start + step_length, to = course.horizon.ends_at().round_up(step_length)
  while from < to {
    handover = (from + (to - from) / 2).round_down(step_length)
    flood = Flood.new(course.reservoir, river, course.horizon, as_is.pending, handover)

    // A rule would refill the pool before the flood, and so need it to be drained for longer.
    wishes = match sake {
      :river => wishes_by_rule(course, flood, margin, flood_rules[0])
      :flood_top => flood.plan(margin, (_, _) => none)
    }

    other = follow(course, :wishes(wishes), as_is, start)
    is_too_soon = match sake {
      :river => other.is_riskier
      :flood_top =>
        other.is_worse_by_top(as_is.flooding) or other.is_worse_by_top(plans.draining?.flooding)
    }

    if is_too_soon { from = handover + step_length } else { to = handover }
    plans.add(other)
  }
}

// A rule lowers the pool early, and so may leave no water with which to raise the outflow ahead of
// a flood. The plan that follows none only moves the gates when it has to.
fn plans_with_margin(
  course: Course,
  flood: Flood,
  room: F64,
  as_is: Baseline,
  start: Moment,
) -> Shortlist {
  claim result.has_drafts_of(as_is.pending, start)
  claim after follow(_, _, _, _) returned tried { result.covers(tried) }

  var plans = Shortlist()
  plans.add(follow(course, :wishes(flood.plan(room, (_, _) => none)), as_is, start))
  for rule in flood_rules {
    other = follow(course, :wishes(wishes_by_rule(course, flood, room, rule)), as_is, start)
    plans.add(other, prefers_calm: true)
  }

  plans
}

// One of the usual plans may do as well and drain the pool less, or not at all. The others are left
// out, since they could do better just by starting to drain it ahead of a flood.
fn add_usual_plans(edit plans: Shortlist, course: Course, as_is: Baseline, start: Moment) {
  claim if (old plans).has_drafts_of(as_is.pending, start) {
    plans.has_drafts_of(as_is.pending, start)
  }

  claim every plan: Proposal {
    if (old plans).covers(plan) { plans.covers(plan) }
  }

  claim after follow(_, _, _, _) returned tried { tried.drains() or plans.covers(tried) }

  var guides = usual_rules.map(rule => Guide.rule(rule))
  if search.plan(course.reservoir, course.horizon, as_is.pending, start) is some(settings) {
    guides.push(:settings(settings))
  }

  for guide in guides {
    other = follow(course, guide, as_is, start)
    if not other.drains() or other.drains_less_than(plans.best()) { plans.add(other) }
  }
}

fn wishes_by_rule(course: Course, flood: Flood, room: F64, rule: Rule) -> List<Wish> {
  first = course.steps.size - flood.quarters.size
  flood.plan(room, (quarter, level_m) => course.wanted_flow(first + quarter, level_m, rule))
}
