// Works out the openings that keep the pool between its targets.
//
// The planner tries several plans, and proposes the best. ./target_plans says which are tried
// without a river, and ./river_plans with one. Each is made by `follow`, in ./guides.
import ./drafts { are_drafts_of }
import ./gains { Baseline }
import ./guides { follow }
import ./horizons { Horizon }
import ./operating_rule { Course }
import ./proposals { Proposal }
import ./reservoirs { Reservoir }
import ./river_plans { plan_with_river }
import ./schedules { Schedule }
import ./target_plans { plan_without_river }

pub fn propose(
  reservoir: Reservoir,
  horizon: Horizon,
  pending: [Schedule],
  start: Moment,
) -> Proposal {
  claim are_drafts_of(result.drafts, pending, start)

  // No safe plan is passed over for one that isn't. Apart from that, no meaningful plan is passed
  // over for one that would be held, unless it drains the pool.
  claim after follow(_, _, _, _) returned tried {
    if tried.is_safe() { result.is_safe() }
      and if tried.gain is :meaningful
          and not tried.drains()
          and tried.is_safe() == result.is_safe() {
            result.gain is :meaningful
          }
  }

  // The pool is only drained if no plan that's tried does as well by the flood top without that.
  claim after follow(_, _, _, _) returned tried {
    if reservoir.river is not none
        and result.flooding is some(ours)
        and tried.flooding is some(theirs) {
      if ours.drain.is_any() and not theirs.drain.is_any() { ours.top.is_better_than(theirs.top) }
    }
  }

  course = Course.new(reservoir, horizon, pending)
  as_is = Baseline.new(reservoir, horizon, pending, start)
  river = reservoir.river else return plan_without_river(course, as_is, start)
  plan_with_river(course, river, as_is, start)
}
