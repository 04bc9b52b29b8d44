// spill-orders init SITE GATE=MM...
import cli
import ./setup
import ./sites { Site }

// Revises a reservoir's spill orders as inflow forecasts arrive.
type Command =
  | init(site: cli.File, positions: List<Text>)  // record where each gate stands, as GATE=MM

Command is cli.Cli

fn init(top: Path, positions: [Text]) {
  site = Site.open(top)
  now = Clock.now()
  site.create_orders(setup.standing_schedules(site.reservoir.gates, positions, now), now)
}

fn main() -> u8 {
  command = cli.read<Command>("spill-orders") catch e { return cli.report(e) }
  match command {
    :init(site, positions) => init(site.path(), positions)
  }

  0
}
