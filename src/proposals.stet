// A finished plan, what it would do, and which of two plans is the better.
import ./drafts { Draft }
import ./flooding { Flooding }
import ./gains { Baseline, Gain, Judgement }
import ./pool { Outlook }
import ./schedules { Schedule }

// `is_riskier` is true if the plan does worse than the pending orders by the flood top, by
// draining the pool or by the banks, and that isn't made up for by the flood top.
pub data Proposal {
  drafts: List<Draft>,
  outlook: Outlook,
  flooding: Flooding?,
  gain: Gain,
  is_riskier: Bool,
}

pub fn Proposal.of(take drafts: List<Draft>, as_is: Baseline) -> Proposal {
  claim identical(result.drafts, old drafts)
  claim (result.gain is :meaningful) == as_is.is_meaningful(result.schedules())
  claim identical(result.flooding, as_is.judge(result.schedules()).flooding)

  judged = as_is.judge(drafts.map(draft => draft.revised))
  Proposal {
    drafts,
    outlook: judged.outlook,
    flooding: judged.flooding,
    gain: judged.gain,
    is_riskier: is_riskier(judged, as_is),
  }
}

// A plan that ends the draining is used whatever that does to the banks, but another may end it
// and spare them too.
fn is_riskier(judged: Judgement, as_is: Baseline) -> Bool {
  if judged.gain is :worse { return judged.measure is not :targets }
  judged.measure is :draining
    and judged.flooding is some(new)
    and as_is.flooding is some(as_was)
    and as_was.overflow.is_better_than(new.overflow)
}

pub fn Proposal.schedules(self) -> List<Schedule> { @drafts.map(draft => draft.revised) }
pub fn Proposal.order_count(self) -> Int { @drafts.sum(draft => draft.revised.orders.size) }
pub fn Proposal.drains(self) -> Bool { @flooding is some(seen) and seen.drain.is_any() }

// True if the plan stays within any river's banks, and keeps the pool at or under the flood top
// without draining it.
pub fn Proposal.is_safe(self) -> Bool {
  @flooding is not some(seen)
    or (not seen.is_over_top and not seen.drain.is_any() and seen.overflow.peak_m3s == 0.0)
}

// ## Comparing plans
// There are two orders, since a tie means different things. Among the operating rule's plans,
// `rank` picks the calmest of those that do equally well. Between plans that were found in
// different ways, `beats` says whether one really does better, and leaves a tie to the caller.

// Both orders put a safe plan first, and then a meaningful one, since any other would be held.
pub spec fn Proposal.is_no_worse_than(self, other: Proposal) -> Bool {
  if @is_safe() == other.is_safe() {
    @gain is :meaningful or other.gain is not :meaningful
  } else {
    @is_safe()
  }
}

// The least is the best. It compares misses exactly, and of a river it only asks what's safe.
pub fn Proposal.rank(self) -> (Bool, Bool, F64, Int) {
  (not @is_safe(), @gain is not :meaningful, @outlook.miss, @order_count())
}

// Goes by every measure in turn. Plans that pass the same water in different ways tie, whatever the
// rounding.
pub fn Proposal.beats(self, other: Proposal) -> Bool {
  if @is_safe() != other.is_safe() { return @is_safe() }
  if (@gain is :meaningful) != (other.gain is :meaningful) { return @gain is :meaningful }
  if @flooding is some(ours) and other.flooding is some(theirs) {
    if ours.top.is_better_than(theirs.top) { return true }
    if theirs.top.is_better_than(ours.top) { return false }
    if ours.drain.is_less_than(theirs.drain) { return true }
    if theirs.drain.is_less_than(ours.drain) { return false }
    if ours.overflow.has_lower_peak_than(theirs.overflow) { return true }
    if theirs.overflow.has_lower_peak_than(ours.overflow) { return false }
    if ours.overflow.is_better_than(theirs.overflow) { return true }
    if theirs.overflow.is_better_than(ours.overflow) { return false }
  }

  @outlook.is_better_than(other.outlook)
}

pub fn Proposal.drains_less_than(self, other: Proposal) -> Bool {
  @flooding is some(ours)
    and other.flooding is some(theirs)
    and ours.drain.is_less_than(theirs.drain)
}

pub fn Proposal.is_worse_by_top(self, other: Flooding?) -> Bool {
  @flooding is some(ours) and other is some(theirs) and theirs.top.is_better_than(ours.top)
}
