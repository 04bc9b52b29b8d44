// Chooses a plan for a reservoir with a river. The plans that keep a river's limits come from
// ./floods, and a Shortlist keeps the best of those that are tried.
import ./floods { Flood, Wish }
import ./gains { Baseline }
import ./guides { Guide, follow }
import ./no_miss_search
import ./operating_rule { Course, Rule, margin, usual_rules }
import ./pool { step_length }
import ./proposals { Proposal }
import ./reservoirs { River }
import ./shortlists { Shortlist }
import ./target_plans { usual_plan }

// A flood's plans follow these rules, and each is tried with and without the margin for noise.
const flood_rules = [
  Rule { look_ahead: 12h, guard: 12h },
  Rule { look_ahead: 4h, guard: 4h },
  Rule { look_ahead: 2h, guard: 1h },
]

pub fn plan_with_river(course: Course, river: River, as_is: Baseline, start: Moment) -> Proposal {
  // In a flood that isn't safe, a usual plan could do better just by overshooting the low target.
  var plans = flood_plans(course, river, as_is, start)
  if not plans.best().is_safe() {
    if plans.draining is not none { add_usual_plans(edit plans, course, as_is, start) }
    return plans.best()
  }

  usual = usual_plan(course, as_is, start)
  if plans.best().beats(usual) { plans.best() } else { usual }
}

fn flood_plans(course: Course, river: River, as_is: Baseline, start: Moment) -> Shortlist {
  claim result.has_drafts_of(as_is.pending, start)
  claim after follow(_, _, _, _) returned tried { result.covers(tried) }

  flood = Flood.new(course.reservoir, river, course.horizon, as_is.pending, start)
  var plans = plans_with_margin(course, flood, margin, as_is, start)
  if plans.best().is_safe() and not plans.best().outlook.is_outside_targets() { return plans }

  plans.add_all(plans_with_margin(course, flood, floods.least_margin, as_is, start))

  // A gate that's freed in a flood finds the others open by more than their share.
  is_any_freed =
    course.reservoir.stages_from(start).any(at => start < at < course.horizon.ends_at())
  if is_any_freed and not plans.best().is_safe() {
    lopsided = Flood.new(course.reservoir, river, course.horizon, as_is.pending, start, :last)
    plans.add_all(plans_with_margin(course, lopsided, floods.least_margin, as_is, start))
  }

  if not plans.best().is_riskier { return plans }

  add_handovers(edit plans, :river, course, river, as_is, start)
  if as_is.flooding is some(seen)
      and seen.drain.is_any()
      and (plans.best().drains() or plans.best().is_riskier) {
    add_handovers(edit plans, :flood_top, course, river, as_is, start)
  }

  plans
}

// What the pending orders are kept for. The river's sake may justify a dip, but only the flood
// top's can justify draining the pool.
type Sake = river | flood_top

// The pending orders may do better by the flood top or the banks than any fresh plan, as they do if
// they take the pool below its low target. That mustn't leave all of them standing. So this keeps
// them for as short a time as will do no worse, and plans the rest afresh.
fn add_handovers(
  edit plans: Shortlist,
  sake: Sake,
  course: Course,
  river: River,
  as_is: Baseline,
  start: Moment,
) {
  claim if (old plans).has_drafts_of(as_is.pending, start) {
    plans.has_drafts_of(as_is.pending, start)
  }

  claim every plan: Proposal {
    if (old plans).covers(plan) { plans.covers(plan) }
  }

  claim after follow(_, _, _, _) returned tried { plans.covers(tried) }

  var from = start + step_length, to = course.horizon.ends_at().round_up(step_length)
  while from < to {
    handover = (from + (to - from) / 2).round_down(step_length)
    flood = Flood.new(course.reservoir, river, course.horizon, as_is.pending, handover)

    // A rule would refill the pool before the flood, and so need it to be drained for longer.
    wishes = match sake {
      :river => wishes_by_rule(course, flood, margin, flood_rules[0])
      :flood_top => flood.plan(margin, (_, _) => none)
    }

    other = follow(course, :wishes(wishes), as_is, start)
    is_too_soon = match sake {
      :river => other.is_riskier
      :flood_top =>
        other.is_worse_by_top(as_is.flooding) or other.is_worse_by_top(plans.draining?.flooding)
    }

    if is_too_soon { from = handover + step_length } else { to = handover }
    plans.add(other)
  }
}

// A rule lowers the pool early, and so may leave no water with which to raise the outflow ahead of
// a flood. The plan that follows none only moves the gates when it has to.
fn plans_with_margin(
  course: Course,
  flood: Flood,
  room: F64,
  as_is: Baseline,
  start: Moment,
) -> Shortlist {
  claim result.has_drafts_of(as_is.pending, start)
  claim after follow(_, _, _, _) returned tried { result.covers(tried) }

  var plans = Shortlist()
  plans.add(follow(course, :wishes(flood.plan(room, (_, _) => none)), as_is, start))
  for rule in flood_rules {
    other = follow(course, :wishes(wishes_by_rule(course, flood, room, rule)), as_is, start)
    plans.add(other, prefers_calm: true)
  }

  plans
}

// One of the usual plans may do as well and drain the pool less, or not at all. The others are left
// out, since they could do better just by starting to drain it ahead of a flood.
fn add_usual_plans(edit plans: Shortlist, course: Course, as_is: Baseline, start: Moment) {
  claim if (old plans).has_drafts_of(as_is.pending, start) {
    plans.has_drafts_of(as_is.pending, start)
  }

  claim every plan: Proposal {
    if (old plans).covers(plan) { plans.covers(plan) }
  }

  claim after follow(_, _, _, _) returned tried { tried.drains() or plans.covers(tried) }

  var guides = usual_rules.map(rule => Guide.rule(rule))
  if no_miss_search.plan(course.reservoir, course.horizon, as_is.pending, start) is some(settings) {
    guides.push(:settings(settings))
  }

  for guide in guides {
    other = follow(course, guide, as_is, start)
    if not other.drains() or other.drains_less_than(plans.best()) { plans.add(other) }
  }
}

fn wishes_by_rule(course: Course, flood: Flood, room: F64, rule: Rule) -> List<Wish> {
  first = course.steps.size - flood.quarters.size
  flood.plan(room, (quarter, level_m) => course.wanted_flow(first + quarter, level_m, rule))
}
