// Gets the desk new orders in place of those that would move a locked gate. ./locks works them out.
import ./cutoffs { desk_reading_time, start_from }
import ./locks
import ./log_lines { log_putting_off, warn_crews }
import ./sites { Site, are_orders_synced }
import ./timekeeping { ClockBehind, Timekeeper }

// If this fails, it's safe to try again.
pub fn put_off_orders(site: Site, edit clock: Timekeeper) {
  // Afterwards, no order that can still change moves a locked gate, and that's been synced.
  claim if succeeds {
    are_orders_synced()
      and last Site.load_orders returned pending
      and last Timekeeper.now returned time_now
      and (Site.save_orders returned _
        or every schedule in pending { schedule.keeps_lock(start_from(time_now)) })
  }

  claim if succeeds { Timekeeper.now never failed }

  // The order file is only written if there's something to put off. No order is changed that's due
  // within five minutes, or whose time has been seen to pass.
  claim before Site.save_orders(_, saved, _, deadline, _) {
    last Site.load_orders returned pending
      and last Timekeeper.now returned time_now
      and Timekeeper.save returned _
      and start_from(time_now) >= time_now + 5m
      and start_from(time_now) >= (old clock).latest + 4m
      and deadline <= start_from(time_now) - 1m
      and any schedule in pending { not schedule.keeps_lock(start_from(time_now)) }
      and saved.size == pending.size
      and every i, schedule in saved {
        schedule.revises(pending[i], start_from(time_now))
          and schedule.keeps_lock(start_from(time_now))
      }
  }

  // Whatever fails afterwards, orders that are put off are logged once, and only once they're
  // saved.
  claim after Site.save_orders returned _ { log_putting_off called }
  claim log_putting_off.calls.size <= 1
  claim before log_putting_off(_, _, _) { Site.save_orders returned _ }

  pending = site.load_orders()
  now = clock.now() catch ClockBehind(behind) {
    warn_crews(pending, behind.now, start_from(behind.latest))
    fail behind
  }

  start = start_from(now)
  warn_crews(pending, now, start)

  // An earlier try may have ended before it synced the orders.
  if not pending.any(schedule => locks.has_orders_to_put_off(schedule, start)) {
    return site.sync_orders()
  }

  clock.save()
  drafts = locks.put_off(site.reservoir, pending, start)
  revised = drafts.map(draft => draft.revised)
  site.save_orders(revised, now, deadline: start - desk_reading_time, edit clock)
  log_putting_off(site.reservoir, drafts, start)
  site.sync_orders()
}
