// An earlier, longer forecast may have left orders beyond a plan's horizon. They're kept, though
// one may now have to wait.
import ./drafts { Draft, are_like, next_turn, steer_within }
import ./pool { step_length }
import ./reservoirs { Reservoir }
import ./rises { Ramp }

// Without a river, each gate goes back to its pending orders by itself, after any hold.
pub fn keep(edit draft: Draft, end: Moment) {
  claim identical(draft.pending, old draft.pending) and draft.start == old draft.start

  first = draft.pending.orders.first_where(order => order.at >= end) else return
  until = draft.pending.last().at + draft.pending.gate.hold() + step_length
  var at = first.at
  while at < until {
    draft.steer(at, draft.pending.opening_at(at))
    at = draft.next_turn(at) else return
  }
}

// With a river, the gates go back to their pending openings together, since one's old opening and
// another's new one could add up to more than the banks hold.
pub fn keep_together(reservoir: Reservoir, edit ramp: Ramp, edit drafts: List<Draft>, end: Moment) {
  claim are_like(drafts, old drafts)

  firsts =
    drafts.filter_map(draft => draft.pending.orders.first_where(order => order.at >= end)?.at)
  var at = firsts.min() else return
  while drafts.any(draft => at <= settled_at(draft)) {
    var wanted = drafts.map(draft => draft.pending.opening_at(at))
    reachable = List.filled_by(drafts.size, i => drafts[i].reachable(at, wanted[i]))
    is_held_open = any i, opening in reachable { opening > wanted[i] }
    if is_held_open and reservoir.over_banks(reservoir.outflow(reachable)) > 0.0 {
      for i, edit opening in wanted { opening = min(opening, ramp.openings[i]) }
    }

    steer_within(edit ramp, edit drafts, at, wanted)
    at = next_turn(drafts, at) else return
  }
}

// Returns when the gate has no order left to follow, and no hold or rise to wait for.
fn settled_at(draft: Draft) -> Moment {
  max(draft.pending.last().at, draft.revised.last().at)
    + max(draft.pending.gate.hold(), rises.window)
    + step_length
}
