// Turns what a rule or a search wants of the gates into orders that keep the gates' own rules.
import ./drafts { Draft, are_drafts_of, steer_within }
import ./floods { Wish }
import ./gains { Baseline }
import ./gates { Gate, Millimeters }
import ./later_orders
import ./operating_rule { Course, Rule }
import ./pool { step_length }
import ./proposals { Proposal }
import ./rises { Ramp }
import ./schedules { Schedule }
import ./searching { Setting }

// What a plan follows. `settings` has an entry for each step from the first that may be revised.
// The pending orders are kept until the first of the `wishes`.
pub type Guide = rule(Rule) | settings(List<Setting>) | wishes(List<Wish>)

// Follows the guide step by step. The level follows what the gates are really ordered to do, so a
// rule's later steps make up for a change that was held or refused.
pub fn follow(course: Course, guide: Guide, as_is: Baseline, start: Moment) -> Proposal {
  claim are_drafts_of(result.drafts, as_is.pending, start)
  claim (result.gain is :meaningful) == as_is.is_meaningful(result.schedules())
  claim identical(result.flooding, as_is.judge(result.schedules()).flooding)

  reservoir = course.reservoir
  var drafts = as_is.pending.map(schedule => Draft.new(schedule, start))
  var ramp = Ramp.at(reservoir, as_is.pending, start)
  var level: F64 = course.horizon.level_m
  for i, step in course.steps {
    if step.at >= start {
      wanted = guide.wanted_openings(course, i, level, as_is.pending, start)
      if edit ramp is some(limit) {
        steer_within(edit limit, edit drafts, step.at, wanted)
      } else {
        for number, edit draft in drafts { draft.steer(step.at, wanted[number]) }
      }
    }

    level += step.rise(reservoir, drafts.sum(draft => draft.revised.flow_at(step.at)))
  }

  if edit ramp is some(limit) {
    later_orders.keep_together(reservoir, edit limit, edit drafts, course.horizon.ends_at())
  } else {
    for edit draft in drafts { later_orders.keep(edit draft, course.horizon.ends_at()) }
  }

  Proposal.of(drafts, as_is)
}

// Returns the opening that the guide wants of each gate in step `i`, from this level.
fn Guide.wanted_openings(
  self,
  course: Course,
  i: Size,
  level_m: F64,
  pending: [Schedule],
  start: Moment,
) -> List<Millimeters> {
  at = course.steps[i].at
  match self {
    :rule(rule) => {
      flow = course.wanted_flow(i, level_m, rule) - pool.locked_spill_at(pending, at)
      capacity = course.reservoir.free_capacity(at)
      pending.map(schedule => if schedule.gate.is_locked_at(at) {
        schedule.opening_at(at)
      } else {
        opening_for(schedule.gate, flow, capacity)
      })
    }
    :settings(settings) => settings[(at - start).seconds() / step_length.seconds()].openings
    :wishes(wishes) => match wishes.partition_point(wish => wish.at <= at) {
      0 => pending.map(schedule => schedule.opening_at(at))
      count => wishes[count - 1].openings
    }
  }
}

// Every gate that's free opens by the same share of its travel, as far as it can.
fn opening_for(gate: Gate, flow: F64, capacity: F64) -> Millimeters {
  (flow / capacity * F64(gate.travel_mm)).round().to_int_clamped(0, gate.travel_mm)
}
