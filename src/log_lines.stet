// Words what the log says of the orders, and of their changes.
import logging
import time
import ./drafts { Draft }
import ./flooding { OverBanks }
import ./locks
import ./reservoirs { Reservoir }
import ./revisions { Change, Revision }
import ./rises
import ./schedules { Schedule }

pub fn log_revision(name: Str, revision: Revision) {
  log_changes(revision.changes)

  var fields: List<(LogLine, LogLine)> = [
    ("forecast", "{name}"),
    ("lowest_m", "{revision.outlook.lowest_m.to_fixed(2)}"),
    ("highest_m", "{revision.outlook.highest_m.to_fixed(2)}"),
  ]
  if revision.flooding is some(flooding) {
    fields.push(("highest_outflow_m3s", "{flooding.highest_m3s.to_fixed(2)}"))
  }

  logging.info(if revision.schedules is none { "orders stand" } else { "orders revised" }, fields)
  if revision.outlook.is_outside_targets() {
    logging.warn("the pool will be outside its targets", fields)
  }

  flooding = revision.flooding else return
  if flooding.is_over_top { logging.error("the pool will be over its flood top", fields) }
  if flooding.over_banks_from is some(from) { warn_of_banks(fields, from) }
}

pub fn log_putting_off(reservoir: Reservoir, drafts: [Draft], start: Moment) {
  for draft in drafts { log_delays(draft) }
  if OverBanks.of(reservoir, drafts.map(draft => draft.revised), start) is some(over) {
    warn_of_banks([("highest_outflow_m3s", "{over.highest_m3s.to_fixed(2)}")], over.from)
  }
}

fn log_delays(draft: Draft) {
  gate = draft.pending.gate
  if locks.has_orders_to_put_off(draft.pending, draft.start) and gate.free_at() is some(free) {
    logging.info("put off", [("gate", "{gate.name}"), ("until", "{time.Timestamp.of(free)}")])
  }

  var refusals = List<Change>()
  for decision in draft.decisions { revisions.add_decision(edit refusals, gate.name, decision) }
  log_changes(refusals)
}

// Warns of the orders that are still to move a locked gate, since they're due before `start`.
pub fn warn_crews(pending: [Schedule], now: Moment, start: Moment) {
  for schedule in pending {
    for order in locks.orders_in_lock(schedule, now).filter(order => order.at < start) {
      logging.warn("an order that can no longer change will move a locked gate", [
        ("gate", "{schedule.gate.name}"),
        ("at", "{time.Timestamp.of(order.at)}"),
      ])
    }
  }
}

pub fn warn_of_rise(reservoir: Reservoir, pending: [Schedule], now: Moment) {
  at = rises.first_breach(reservoir, pending, now) else return
  logging.warn("the pending orders break the rise limit", [("from", "{time.Timestamp.of(at)}")])
}

fn log_changes(changes: [Change]) {
  for change in changes {
    decision = change.first
    logging.log(
      if decision.outcome is :within_hold | :too_fast { :warn } else { :info },
      decision.outcome.verdict,
      fields: [
        ("gate", "{change.gate}"),
        ("from", "{time.Timestamp.of(decision.at)}"),
        ("until", "{time.Timestamp.of(change.until)}"),
        ("reason", "{decision.outcome.reason}"),
      ],
      numbers: [
        ("pending_mm", decision.pending_mm),
        ("wanted_mm", decision.wanted_mm),
        ("ordered_mm", decision.ordered_mm),
      ],
    )
  }
}

fn warn_of_banks(take fields: List<(LogLine, LogLine)>, from: Moment) {
  fields.push(("from", "{time.Timestamp.of(from)}"))
  logging.warn("the outflow will be over the banks", fields)
}
