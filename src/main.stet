// spill-orders init SITE GATE=MM...
// spill-orders watch SITE
import cli
import io
import sockets
import ./dispatch
import ./intake
import ./putting_off
import ./setup
import ./sites { Site }
import ./timekeeping { Timekeeper }
import ./watcher { Watcher }

// The claims on `use_forecast` and `put_off_orders` cover every archiving and every revision, since
// nothing else does them.
claim never uses Site.archive except [dispatch.use_forecast]
claim never uses Site.save_orders except [dispatch.use_forecast, putting_off.put_off_orders]
claim never uses Site.save_timeline except [dispatch.use_forecast]
claim never uses Site.set_aside except [dispatch.use_forecast]
claim never uses Site.reject except [intake.try_rejecting]
claim never uses sites.file_away except [Site.archive, Site.set_aside, Site.reject]
claim never uses Site.create_orders except [init]
claim never uses Site.restart_time except [init]

// The watcher's Timekeeper sees every time that it acts on. `file_away` only puts one in a name.
claim never uses Clock.now except [Timekeeper.glance, sites.file_away, init]

// Only these functions write, move or remove a file, and each has claims that say how.
claim never uses files except [
  files.read,
  io.make_folders,
  Site.open,
  Site.create_orders,
  Site.save_orders,
  Site.sync_orders,
  Site.take_forecast,
  Site.put_back,
  sites.file_away,
  Site.save_latest_issue,
  Site.save_timeline,
  Site.restart_time,
  Timekeeper.save,
]

// Revises a reservoir's spill orders as inflow forecasts arrive.
type Command =
  | init(site: cli.File, positions: List<Text>)  // record where each gate stands, as GATE=MM
  | watch(site: cli.File)  // revise the orders whenever a forecast lands in SITE/drop

Command is cli.Cli

fn init(top: Path, positions: [Text]) {
  claim before Site.restart_time(_, _) { Site.create_orders returned _ }
  claim if succeeds { Site.restart_time returned _ }

  site = Site.open(top)
  now = Clock.now()
  site.create_orders(setup.standing_schedules(site.reservoir.gates, positions, now), now)
  site.restart_time(now)
}

fn watch(top: Path) {
  site = Site.open(top)
  var watcher = Watcher.start(site)

  // A signal cancels the work, and any step of it is safe to stop at.
  (_, received) = sockets.until_signal([:int, :term, :hup], 5s, () => watcher.run())
  if received is some(signal) { Signals.exit_with_signal(signal) }
}

fn main() -> u8 {
  command = cli.read<Command>("spill-orders") catch e { return cli.report(e) }
  match command {
    :init(site, positions) => init(site.path(), positions)
    :watch(site) => watch(site.path())
  }

  0
}
