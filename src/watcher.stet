// The event loop, which uses each forecast as it lands.
import file_watch
import io
import logging
import tasks
import ./dispatch
import ./inbox { Inbox }
import ./intake
import ./putting_off
import ./sites { Site }
import ./timekeeping { Timekeeper }

// The folder is also read this often, to retry after a failure, and because Linux doesn't report
// what another machine writes to a network share.
const sweep_interval = 30s

// A file that's being written causes a stream of events, which needn't each start a sweep.
const settling_time = 100ms

// Returns false if orders may be left to put off.
pub fn try_putting_off(site: Site, edit clock: Timekeeper) -> Bool {
  claim if result {
    putting_off.put_off_orders returned _
      or every gate in site.reservoir.gates { gate.locked_until is none }
  }

  if site.reservoir.gates.all(gate => gate.locked_until is none) { return true }
  putting_off.put_off_orders(site, edit clock) catch e {
    report("will try again", "{e}")
    return false
  }

  true
}

// Runs until the task is canceled. Until `has_put_off`, each reading of drop/ tries that again.
pub fn run(site: Site, take clock: Timekeeper, take has_put_off: Bool) {
  claim never uses Timekeeper.load

  var arrivals = Inbox.new(site.drop_folder())
  while not tasks.is_canceled() {
    // Forecasts still have to be used if the system has run out of watches.
    watch_folder(site, edit arrivals, edit clock, edit has_put_off) catch e {
      report("can't watch the drop folder", "{e}")
      try_sweep(site, edit arrivals, edit clock, edit has_put_off)
      _ = tasks.sleep(sweep_interval)
    }
  }
}

// Also returns if the drop folder is removed or replaced, which ends its watch.
fn watch_folder(site: Site, edit arrivals: Inbox, edit clock: Timekeeper, edit has_put_off: Bool) {
  io.make_folders(site.drop_folder())

  // The watch begins before the first sweep, so that no file can land unseen between the two.
  var watch = file_watch.watch_tree(site.drop_folder(), [])
  logging.info("watching", [("folder", "{site.drop_folder().display()}")])
  while not tasks.is_canceled() {
    try_sweep(site, edit arrivals, edit clock, edit has_put_off)
    changes = tasks.limit_waits(sweep_interval, () => watch.next()) else continue
    if changes.any(change => change.kind is :watch_ended) { return }
    _ = tasks.sleep(settling_time)
  }
}

fn try_sweep(site: Site, edit arrivals: Inbox, edit clock: Timekeeper, edit has_put_off: Bool) {
  claim after Clock.now returned _ { Timekeeper.save called }

  sweep(site, edit arrivals, edit clock, edit has_put_off) catch e {
    report("will try again", "{e}")
  }

  clock.save() catch e { report("can't record the time", "{e}") }
}

// Canceling the task makes its file calls fail, which isn't worth reporting.
fn report(message: LogLine, reason: LogLine) {
  if not tasks.is_canceled() { logging.error(message, [("reason", reason)]) }
}

fn sweep(site: Site, edit arrivals: Inbox, edit clock: Timekeeper, edit has_put_off: Bool) {
  // No forecast is taken or used after one that has failed and has to be tried again.
  claim before Site.take_forecast(_, _) { dispatch.use_forecast never failed }
  claim before dispatch.use_forecast(_, _, _) { dispatch.use_forecast never failed }

  claim before Site.take_forecast(_, name) {
    last Inbox.has_landed(_, file) returned true and file.name == name
  }

  // Every reading sees the time, and no file is taken while the clock is behind.
  claim Timekeeper.now called
  claim before Site.take_forecast(_, _) { Timekeeper.now never failed }

  // No forecast is used until the locked gates' orders have been put off.
  claim before dispatch.use_forecast(_, _, _) {
    old has_put_off or putting_off.put_off_orders returned _
  }

  claim if has_put_off { old has_put_off or putting_off.put_off_orders returned _ }

  _ = clock.now()
  for kept_as in site.set_aside_names() { intake.try_rejecting(site, kept_as) }

  if not has_put_off {
    putting_off.put_off_orders(site, edit clock)
    has_put_off = true
  }

  // A forecast that a failure or a crash left unfinished goes before any that came after it.
  for name in site.taken_names() { use_taken(site, arrivals, name, edit clock) }

  for file in arrivals.list() {
    if tasks.is_canceled() { return }
    {
      if not arrivals.has_landed(file) { continue }
      site.take_forecast(file.name)
    } catch e {
      // One file that can't be read or moved mustn't keep the others waiting. A move that failed
      // partway may have happened, and then it's that file's turn.
      if site.taken_names().has(file.name) { fail e }
      logging.error("can't take a forecast", [("forecast", "{file.name}"), ("reason", "{e}")])
      continue
    }

    use_taken(site, arrivals, file.name, edit clock)
  }
}

fn use_taken(site: Site, arrivals: Inbox, name: Str, edit clock: Timekeeper) {
  if arrivals.was_taken_early(site.taken_folder(), name) and site.put_back(name) { return }
  dispatch.use_forecast(site, name, edit clock)
}
