// Chooses among the plans that are tried for a river.
//
// A plan may only drain the pool if it does better by the flood top than every plan that doesn't,
// even one that gains too little to be used. No ranking of two plans can tell that, so the best of
// each kind is kept until all have been tried.
import ./drafts { are_drafts_of }
import ./pool { Outlook }
import ./proposals { Proposal }
import ./schedules { Schedule }

// `tops` says how each plan that doesn't drain the pool did by the flood top.
pub type Shortlist {
  sparing: Proposal? = none,
  pub readonly draining: Proposal? = none,
  tops: List<Outlook> = [],
}
  claim @sparing is not some(plan) or not plan.drains()
  claim @draining is not some(plan) or plan.drains()

pub fn Shortlist.new() -> Shortlist { Shortlist {} }

pub spec fn Shortlist.has_drafts_of(self, pending: [Schedule], start: Moment) -> Bool {
  (@sparing is not some(plan) or are_drafts_of(plan.drafts, pending, start))
    and (@draining is not some(plan) or are_drafts_of(plan.drafts, pending, start))
}

// True if this plan has been taken into account.
pub spec fn Shortlist.covers(self, plan: Proposal) -> Bool {
  if plan.drains() {
    @draining is some(best) and best.is_no_worse_than(plan)
  } else {
    @sparing is some(best)
      and best.is_no_worse_than(plan)
      and (plan.flooding is not some(seen) or any top in @tops { identical(top, seen.top) })
  }
}

// A tie goes to the earlier plan, or with `prefers_calm`, to this one if it has no more orders.
pub fn Shortlist.add(edit self, take plan: Proposal, prefers_calm: Bool = false) {
  claim @covers(old plan)
  claim every other: Proposal {
    if (old self).covers(other) { @covers(other) }
  }

  if plan.drains() {
    if replaces(plan, @draining, prefers_calm) { @draining = plan }
  } else {
    if plan.flooding is some(seen) { @tops.push(seen.top) }
    if replaces(plan, @sparing, prefers_calm) { @sparing = plan }
  }
}

fn replaces(plan: Proposal, best: Proposal?, prefers_calm: Bool) -> Bool {
  leader = best else return true
  plan.beats(leader)
    or (prefers_calm and plan.order_count() <= leader.order_count() and not leader.beats(plan))
}

pub fn Shortlist.add_all(edit self, take other: Shortlist) {
  claim every plan: Proposal {
    if (old self).covers(plan) or (old other).covers(plan) { @covers(plan) }
  }

  Shortlist { sparing, draining, tops } = take other
  @tops.append(tops)
  if take sparing is some(plan) { @add(plan) }
  if take draining is some(plan) { @add(plan) }
}

pub fn Shortlist.best(self) -> read Proposal {
  draining = @draining else return @sparing else panic("a plan has been tried")
  sparing = @sparing else return draining
  is_needed = draining.flooding is some(seen) and @tops.all(top => seen.top.is_better_than(top))
  if is_needed and draining.beats(sparing) { draining } else { sparing }
}
