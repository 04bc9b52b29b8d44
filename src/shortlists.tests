import ./draining { Drain }
import ./flooding { Flooding }
import ./gains { Gain }

// A plan that passes the flood top by `miss`, and drains the pool by `fall_m`.
fn plan_with(miss: F64, fall_m: F64, gain: Gain) -> Proposal {
  top = Outlook { lowest_m: 99.0, highest_m: 104.0, miss, rounding_m: 0.0, miss_rounding: 0.0 }
  flooding = Flooding { top, is_over_top: true, drain: Drain { fall_m } }
  Proposal { drafts: [], outlook: top, flooding, gain, is_riskier: false }
}

// They're tried in every order, and split between two lists at every place.
fn best_of(plans: [Proposal; 3]) -> Proposal {
  (first, step, split) = (each(0..3), each(1, 2), each(0..=3))
  var lists = [Shortlist(), Shortlist()]
  for i in 0..3 {
    lists[if i < split { 0 } else { 1 }].add(plans[(first + step * i) % 3])
  }

  var all = copy lists[0]
  all.add_all(lists[1])
  all.best()
}

test "a plan that drains the pool is chosen if no other does as well by the flood top" {
  least = plan_with(2.0, 1.0, :meaningful)
  expect best_of([plan_with(3.0, 0.0, :meaningful), least, plan_with(2.0, 1.5, :meaningful)])
    == least
}

test "it's ruled out even by a plan that gains too little to be used" {
  sparing = plan_with(3.0, 0.0, :meaningful)
  expect best_of([sparing, plan_with(2.0, 1.0, :meaningful), plan_with(2.0, 0.0, :too_small)])
    == sparing
}
