// The event loop, which uses each forecast as it lands.
import file_watch
import io
import logging
import tasks
import ./dispatch
import ./inbox { Inbox }
import ./intake
import ./log_lines
import ./putting_off
import ./sites { Site }
import ./timekeeping { Timekeeper }

// The folder is also read this often, to retry after a failure, and because Linux doesn't report
// what another machine writes to a network share.
const sweep_interval = 30s

// A file that's being written causes a stream of events, which needn't each start a sweep.
const settling_time = 100ms

// Until `has_put_off`, orders may be left to put off, and each reading of drop/ tries that again.
pub type Watcher {
  site: read Site,
  arrivals: Inbox,
  clock: Timekeeper,
  pub readonly has_put_off: Bool,
}

fn Watcher.new(site: Site) -> Watcher {
  Watcher {
    site,
    arrivals: Inbox.new(site.drop_folder()),
    clock: site.load_timekeeper(),
    has_put_off: site.reservoir.gates.all(gate => gate.locked_until is none),
  }
}

// Looks over the pending orders, since reservoir.json may have been edited, and puts off those of
// locked gates.
pub fn Watcher.start(site: Site) -> Watcher {
  claim if succeeds and result.has_put_off {
    putting_off.put_off_orders returned _
      or every gate in site.reservoir.gates { gate.locked_until is none }
  }

  // A bad order file should show now, and not when a flood is forecast.
  _ = site.load_orders()
  var watcher = Watcher.new(site)
  watcher.put_off_once() catch e { report("will try again", "{e}") }
  log_lines.warn_of_rise(site.reservoir, site.load_orders(), watcher.clock.glance())
  watcher
}

fn Watcher.put_off_once(edit self) {
  if @has_put_off { return }
  putting_off.put_off_orders(@site, edit @clock)
  @has_put_off = true
}

// Runs until the task is canceled.
pub fn Watcher.run(edit self) {
  claim never uses Timekeeper.load

  while not tasks.is_canceled() {
    // Forecasts still have to be used if the system has run out of watches.
    @watch_folder() catch e {
      report("can't watch the drop folder", "{e}")
      @try_sweep()
      _ = tasks.sleep(sweep_interval)
    }
  }
}

// Also returns if the drop folder is removed or replaced, which ends its watch.
fn Watcher.watch_folder(edit self) {
  io.make_folders(@site.drop_folder())

  // The watch begins before the first sweep, so that no file can land unseen between the two.
  var watch = file_watch.watch_tree(@site.drop_folder(), [])
  logging.info("watching", [("folder", "{@site.drop_folder().display()}")])
  while not tasks.is_canceled() {
    @try_sweep()
    changes = tasks.limit_waits(sweep_interval, () => watch.next()) else continue
    if changes.any(change => change.kind is :watch_ended) { return }
    _ = tasks.sleep(settling_time)
  }
}

fn Watcher.try_sweep(edit self) {
  claim after Clock.now returned _ { Timekeeper.save called }

  @sweep() catch e { report("will try again", "{e}") }
  @clock.save() catch e { report("can't record the time", "{e}") }
}

// Canceling the task makes its file calls fail, which isn't worth reporting.
fn report(message: LogLine, reason: LogLine) {
  if not tasks.is_canceled() { logging.error(message, [("reason", reason)]) }
}

fn Watcher.sweep(edit self) {
  // No forecast is taken or used after one that has failed and has to be tried again.
  claim before Site.take_forecast(_, _) { dispatch.use_forecast never failed }
  claim before dispatch.use_forecast(_, _, _) { dispatch.use_forecast never failed }

  claim before Site.take_forecast(_, name) {
    last Inbox.has_landed(_, file) returned true and file.name == name
  }

  // Every reading sees the time, and no file is taken while the clock is behind.
  claim Timekeeper.now called
  claim before Site.take_forecast(_, _) { Timekeeper.now never failed }

  // No forecast is used until the locked gates' orders have been put off.
  claim before dispatch.use_forecast(_, _, _) {
    old @has_put_off or putting_off.put_off_orders returned _
  }

  claim if @has_put_off { old @has_put_off or putting_off.put_off_orders returned _ }

  _ = @clock.now()
  for kept_as in @site.set_aside_names() { intake.try_rejecting(@site, kept_as) }
  @put_off_once()

  // A forecast that a failure or a crash left unfinished goes before any that came after it.
  for name in @site.taken_names() { @use_taken(name) }

  for file in @arrivals.list() {
    if tasks.is_canceled() { return }
    {
      if not @arrivals.has_landed(file) { continue }
      @site.take_forecast(file.name)
    } catch e {
      // One file that can't be read or moved mustn't keep the others waiting. A move that failed
      // partway may have happened, and then it's that file's turn.
      if @site.taken_names().has(file.name) { fail e }
      logging.error("can't take a forecast", [("forecast", "{file.name}"), ("reason", "{e}")])
      continue
    }

    @use_taken(file.name)
  }
}

fn Watcher.use_taken(edit self, name: Str) {
  if @arrivals.was_taken_early(@site.taken_folder(), name) and @site.put_back(name) { return }
  dispatch.use_forecast(@site, name, edit @clock)
}
