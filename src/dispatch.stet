// Takes one forecast from its file to the control desk's orders, and on to the archive.
import logging
import ./cutoffs { desk_reading_time, start_from }
import ./forecasts { Rejection }
import ./horizons { Horizon }
import ./intake { read_forecast, reject }
import ./log_lines { log_revision }
import ./revisions
import ./rises
import ./sites { Site, are_orders_synced }
import ./timekeeping { Timekeeper }

// If this fails, the forecast stays where it is, and it's safe to try again.
pub fn use_forecast(site: Site, name: Str, edit clock: Timekeeper) {
  // A forecast is archived only once any orders that came of it have been saved, or the orders that
  // stand have been synced.
  claim before Site.archive(_, archived) {
    archived == name
      and last revisions.revise returned revision
      and (revision.schedules is none or Site.save_orders returned _)
      and are_orders_synced()
  }

  // Every forecast is archived or set aside, and none is set aside once it's been planned for.
  claim if succeeds { Site.archive returned _ or Site.set_aside returned _ }
  claim before Site.set_aside(_, rejected) { rejected == name and revisions.revise never called }

  // The revision is for this file's forecast, what earlier ones say of the times after it, and this
  // site's reservoir.
  claim before revisions.revise(reservoir, horizon, _, _) {
    identical(reservoir, site.reservoir)
      and last read_forecast(_, file) returned used
      and file == name
      and last Site.load_timeline returned earlier
      and identical(horizon, Horizon.of(used, earlier.updated(used).periods))
  }

  // A forecast is added to the timeline once its orders are in force, and before it's archived.
  claim before Site.save_timeline(_, saved) {
    are_orders_synced()
      and last read_forecast returned used
      and last Site.load_timeline returned earlier
      and identical(saved, earlier.updated(used))
  }

  claim before Site.archive(_, _) { Site.save_timeline returned _ }

  // A level that's beyond belief changes no order, and its forecast never counts or supersedes.
  claim before revisions.revise(_, _, _, _) { has_read_a_believable_level(site) }
  claim before Site.save_latest_issue(_, _) { has_read_a_believable_level(site) }
  claim before Site.save_timeline(_, _) { has_read_a_believable_level(site) }

  // The revision starts from what the desk has, and leaves it five minutes' notice.
  claim before revisions.revise(_, _, pending, from) {
    (last Site.load_orders returned loaded and identical(loaded, pending))
      and (last Clock.now returned time_now and from >= time_now + 5m)
  }

  // Whatever the clock shows now, no order is revised whose time has been seen to pass.
  claim before revisions.revise(_, _, _, from) { from >= (old clock).latest + 4m }
  claim clock.latest >= (old clock).latest

  // A file is only judged if the clock isn't over a minute behind, and that time has been saved.
  claim before read_forecast(_, _) {
    last Clock.now returned time_now
      and (old clock).latest - time_now <= 1m
      and after Clock.now returned _ { Timekeeper.save returned _ }
  }

  claim before Site.set_aside(_, _) { read_forecast called }

  // The pool's level is worked out from the forecast's issue on, so the orders have to say where
  // each gate has stood since then, give or take the five minutes by which two clocks may differ.
  claim before revisions.revise(_, _, pending, _) {
    last read_forecast returned used
      and every schedule in pending { schedule.orders[0].at <= used.issued_at + 5m }
  }

  // The order file is only written after a revision, and with that revision's orders. It only
  // leaves out those that had been replaced both by now and when the forecast was issued, and with
  // a river, an hour ago.
  claim before Site.save_orders(_, saved, _, _, _) {
    last revisions.revise returned revision
      and last read_forecast returned used
      and last Clock.now returned time_now
      and revision.schedules is some(all_revised)
      and saved.size == all_revised.size
      and every i, schedule in saved {
        schedule.forgets_only_before(all_revised[i], time_now)
          and schedule.forgets_only_before(all_revised[i], used.issued_at)
          and (site.reservoir.river is none
            or schedule.forgets_only_before(all_revised[i], time_now - 1h))
      }
  }

  // None of the orders that are saved moves a locked gate, unless it could no longer change.
  claim before Site.save_orders(_, saved, _, _, _) {
    last revisions.revise(_, _, _, from) returned _
      and every schedule in saved { schedule.keeps_lock(from) }
  }

  // The deadline for saving is at least a minute before any order that may have changed.
  claim before Site.save_orders(_, _, _, deadline, _) {
    last revisions.revise(_, _, _, from) returned _ and deadline <= from - 1m
  }

  // Whatever fails afterwards, orders that are saved are logged once. No others are logged as made.
  claim after Site.save_orders returned _ { log_revision called }
  claim log_revision.calls.size <= 1
  claim before log_revision(_, logged) {
    last revisions.revise returned revision
      and identical(logged, revision)
      and (revision.schedules is none or Site.save_orders returned _)
  }

  now = clock.now()
  clock.save()

  forecast = read_forecast(site, name) catch Rejection(rejection) {
    return reject(site, name, rejection)
  }

  if forecast.rejection_by_level(site.reservoir) is some(rejection) {
    return reject(site, name, rejection)
  }

  pending = site.load_orders()
  start = start_from(now)
  if forecast.rejection_by_time(now, start, site.latest_issue(), pending) is some(rejection) {
    return reject(site, name, rejection)
  }

  timeline = site.load_timeline().updated(forecast)
  revision =
    revisions.revise(site.reservoir, Horizon.of(forecast, timeline.periods), pending, start)
  site.save_latest_issue(forecast.issued_at)
  if revision.schedules is some(revised) {
    // The next forecast is issued no earlier than this one, and needs what was spilled since then.
    // A rise limit also needs the last hour's orders.
    needed_from = if site.reservoir.river is none { now } else { now - rises.window }
    kept = revised.map(schedule => schedule.since(min(needed_from, forecast.issued_at)))
    site.save_orders(kept, now, deadline: start - desk_reading_time, edit clock)

    // The desk has the new orders even if the sync fails, and another try would find them standing.
    log_revision(name, revision)
    site.sync_orders()
  } else {
    site.sync_orders()
    log_revision(name, revision)
  }

  // This comes after the orders, since a forecast whose orders fail may yet be rejected.
  site.save_timeline(timeline)
  site.archive(name)
  logging.info("archived", [("forecast", "{name}")])
}

// The limit is 10 m, and the micrometer is for rounding.
spec fn has_read_a_believable_level(site: Site) -> Bool {
  last read_forecast returned used
    and site.reservoir.low_m - used.level_m < 10.000001
    and used.level_m - (site.reservoir.river?.flood_top_m else site.reservoir.high_m) < 10.000001
}
