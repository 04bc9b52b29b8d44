// Plays the control desk over a run of forecasts, with a restart before each. The desk knows only
// the spec's rules and the order file's JSON, and shares no code with the program's schedules.
import io
import json { Json }
import random
import system { Disks, FakeDisk, FakeLog }
import tasks
import ./fake_site { describe, site_with, use }
import ./forecasts { Forecast }
import ./gates { Flow, Gate }
import ./reservoirs { Reservoir, River }
import ./samples { left_gate, minute }
import ./setup
import ./sites { Site }
import ./watcher { Watcher }

with Fs, Disk, Disks, FileInfo, FileControl = FakeDisk.new(), Log = FakeLog.new()

data Sheet { gates: List<Column> }
data Column { orders: List<Line> }
data Line { at: Moment, opening_mm: Int }

Sheet is Json

fn read_sheet() -> Sheet { json.decode<Sheet>(io.read("dam/desk/orders.json")) }

fn Column.due(self, time: Moment) -> Int? {
  @orders.last_where(line => line.at <= time)?.opening_mm
}

// A real gate. `direction` is 0 until it first moves, and `moved` is then the time of `init`. A
// crew is at work on it from `crew_from` until its lock ends.
data Machine {
  gate: Gate,
  opening_mm: Int,
  direction: Int = 0,
  moved: Moment,
  crew_from: Moment = Moment.epoch(),
}

fn Machine.carry_out(edit self, column: Column, time: Moment) {
  ordered = column.due(time) else panic("a list begins with an order that's past")
  expect 0 <= ordered <= @gate.travel_mm
  if ordered == @opening_mm { return }

  if @gate.locked_until is some(until) { expect time < @crew_from or time >= until }
  direction = (ordered - @opening_mm).sign()
  expect direction == @direction or time - @moved >= 1m * @gate.hold_minutes
  (@opening_mm, @direction, @moved) = (ordered, direction, time)
}

// The desk reads the file as early as it may, a minute before each quarter hour. `spills` has what
// the gates passed in each quarter hour so far, and in the hour before `init`.
data Desk {
  machines: List<Machine>,
  next_quarter: Moment,
  spills: List<F64> = [0.0, 0.0, 0.0, 0.0],
}

fn Desk.work_until(edit self, time: Moment) {
  while @next_quarter - 1m <= time {
    for i, column in read_sheet().gates { @machines[i].carry_out(column, @next_quarter) }
    @next_quarter += 15m
    @spills.push(@machines.sum(machine => {
      machine.gate.full_flow_m3s * F64(machine.opening_mm) / F64(machine.gate.travel_mm)
    }))
  }

  _ = tasks.sleep(time - Clock.now())
}

fn expect_fair_revision(gate: Gate, was: Column, now_is: Column, now: Moment) {
  expect now_is.due(now) == was.due(now) and now_is.due(now + 5m - 1us) == was.due(now + 5m - 1us)
  expect now_is.orders.all(line => line.at.seconds() % 900 == 0)
  for line in was.orders + now_is.orders {
    if line.at < now { continue }
    (some(from), some(to)) = (was.due(line.at), now_is.due(line.at)) else panic("now is covered")
    expect from == to or (to - from).abs() >= gate.band_mm
  }
}

fn drawn_gate(edit rng: random.Rng, name: Str) -> Gate {
  Gate { ..left_gate(), name, band_mm: 1 + rng.below(400), hold_minutes: rng.below(150) }
}

// The pool is near or beyond either target, so that most forecasts call for new orders.
fn drawn_forecast(edit rng: random.Rng, now: Moment) -> Forecast {
  var hourly_inflow_m3s = List<Flow>()
  for _ in 0..2 + rng.below(6) { hourly_inflow_m3s.push(F64(rng.below(90))) }
  level_m = 99.8 + 2.0 * F64(rng.below(2)) + 0.4 * rng.float()
  Forecast { issued_at: now + 1s * (300 - rng.below(900)), level_m, hourly_inflow_m3s }
}

fn drawn_reservoir(edit rng: random.Rng) -> Reservoir {
  gates = [drawn_gate(edit rng, "a"), drawn_gate(edit rng, "b")]
  Reservoir { area_m2: 100_000.0, low_m: 100.0, high_m: 102.0, gates }
}

// Locks one gate for up to three hours, or removes its lock. The crew waits out the next five
// minutes.
fn Desk.change_lock(edit self, edit rng: random.Rng, reservoir: Reservoir) {
  edit machine = @machines[rng.below(2)]
  until = Clock.now() + 1s * rng.below(10_800)
  machine.gate.locked_until = if rng.below(4) > 0 { until } else { none }
  machine.crew_from = Clock.now() + 5m
  describe(Reservoir { ..reservoir, gates: @machines.map(each => each.gate) })
}

fn desk_after_forecasts(
  edit rng: random.Rng,
  reservoir: Reservoir,
  has_locks: Bool = false,
) -> Desk {
  gates = reservoir.gates
  _ = site_with(reservoir, setup.standing_schedules(gates, ["a=0", "b=0"], minute(0)))

  machines = gates.map(gate => Machine { gate, opening_mm: 0, moved: minute(0) })
  var desk = Desk { machines, next_quarter: minute(15) }
  for _ in 0..20 {
    desk.work_until(Clock.now() + 1s * rng.below(2400))
    (now, was) = (Clock.now(), read_sheet())
    if has_locks and rng.below(4) == 0 { desk.change_lock(edit rng, reservoir) }
    site = Site.open("dam")
    expect Watcher.start(site).has_put_off
    if not has_locks or rng.below(3) > 0 { use(site, "latest", drawn_forecast(edit rng, now)) }

    for i, column in read_sheet().gates {
      expect_fair_revision(gates[i], was.gates[i], column, now)
    }
  }

  desk.work_until(Clock.now() + 12h)
  expect desk.machines.any(machine => machine.direction != 0)
  desk
}

test "whatever forecasts arrive and when, the desk's gates keep their rules" (seed: u32) {
  var rng = random.new(seed)
  reservoir = drawn_reservoir(edit rng)
  _ = desk_after_forecasts(edit rng, reservoir)
}

fn expect_slow_rises(edit rng: random.Rng, has_locks: Bool) {
  plain = drawn_reservoir(edit rng)
  river = River {
    rise_m3s: plain.gates.sum(gate => gate.last_step_m3s()) + F64(rng.below(10)),
    bank_m3s: F64(30 + rng.below(60)),
    flood_top_m: 102.0 + F64(rng.below(10)) / 10.0,
  }

  spills = desk_after_forecasts(edit rng, Reservoir { ..plain, river }, has_locks).spills
  for i in 4..spills.size {
    expect spills[i] <= spills[i - 1] + 1e-9
      or spills[i - 4..i].all(earlier => spills[i] - earlier <= river.rise_m3s + 1e-9)
  }
}

test "whatever forecasts arrive and when, the river never rises too fast" (seed: u32) {
  var rng = random.new(seed)
  expect_slow_rises(edit rng, has_locks: false)
}

test "as locks come and go, no gate moves under its crew, and the other rules hold" (seed: u32) {
  var rng = random.new(seed)
  if rng.below(2) == 0 { return expect_slow_rises(edit rng, has_locks: true) }
  reservoir = drawn_reservoir(edit rng)
  _ = desk_after_forecasts(edit rng, reservoir, has_locks: true)
}
