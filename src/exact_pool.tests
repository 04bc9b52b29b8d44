// Says whether a change is meaningful, from the owner's words and in whole numbers, so that nothing
// is rounded. It shares no code with the program's model of the pool.
import random
import ./forecasts { Forecast }
import ./gates { Flow, Gate }
import ./horizons { Horizon }
import ./planner
import ./reservoirs { Reservoir, River }
import ./samples { closed_gates, example_reservoir, forecast_of, minute, schedule_with }
import ./schedules { Schedule }
import ./timelines { Timeline }

// Levels are whole millimeters, areas and flows are whole numbers, and times are whole minutes.
// `earlier` has every forecast that was used before this one, in order of use.
pub data Case {
  reservoir: Reservoir,
  forecast: Forecast,
  pending: List<Schedule>,
  earlier: List<Forecast> = [],
}

// `at_limit` is a gain that's too near the limit to tell, from a look at every second.
pub type Worth = worse | no_better | too_small | at_limit | meaningful

// Water is counted in drops. There are so many to a cubic meter that the example's gates pass a
// whole number each second, at any opening.
pub const drops_per_m3 = 3000

fn whole(number: F64) -> Int {
  expect (number - number.round()).abs() < 1e-6
  number.round().to_int() else panic("the cases are small")
}

fn drops(m3: F64) -> Int { whole(m3) * drops_per_m3 }

fn Case.drops_at(self, level_m: F64) -> Int {
  whole(level_m * 1000.0) * drops(@reservoir.area_m2) / 1000
}

fn spill_at(orders: [Schedule], time: Moment) -> Int {
  orders.sum(each => drops(each.gate.full_flow_m3s) * each.opening_at(time) / each.gate.travel_mm)
}

// One hour of one forecast. `source` is that forecast's place in the order of use.
data Hour { source: Int, number: Int, inflow: Flow }

// Returns the hour that gives the inflow in each minute, until the end of the last that counts.
fn Case.hours(self) -> List<Hour> {
  used = @earlier + [@forecast]
  var hours = List<Hour>()
  loop {
    time = @forecast.issued_at + 1m * hours.size
    source = used.find_last_where(
      each => @forecast.issued_at - each.issued_at <= 48h
        and each.issued_at <= time < each.issued_at + 1h * each.hourly_inflow_m3s.size
    ) else return hours
    number = (time - used[source].issued_at).seconds() / 3600
    hours.push(Hour { source, number, inflow: used[source].hourly_inflow_m3s[number] })
  }
}

// Returns the water in the pool at each minute that's forecast, both ends included.
fn Case.contents(self, orders: [Schedule]) -> List<Int> {
  var contents: List<Int> = [@drops_at(@forecast.level_m)]
  for elapsed, hour in @hours() {
    net = drops(hour.inflow) - drops(@reservoir.other_outflow_m3s)
    spill = spill_at(orders, @forecast.issued_at + 1m * elapsed)
    contents.push(contents[elapsed] + 60 * (net - spill))
  }

  contents
}

// Returns the pool's level at each minute that's forecast, both ends included.
pub fn Case.levels(self, orders: [Schedule]) -> List<F64> {
  @contents(orders).map(water => F64(water) / F64(drops(@reservoir.area_m2)))
}

// True if this gate is open in this minute by more than orders from minute 15 on could prevent.
fn is_left_open(schedule: Schedule, time: Moment) -> Bool {
  last = schedule.order_at(minute(14))
  hold_ends = (last.at + 1m * schedule.gate.hold_minutes).round_up(15m)
  is_locked = schedule.gate.locked_until is some(until) and time.round_down(15m) < until
  is_held = time < minute(15) or is_locked or (last.action is not :close and time < hold_ends)
  schedule.opening_at(time) > if is_held { last.opening_mm } else { 0 }
}

// Returns the water that the pool loses while these orders drain it.
pub fn Case.drained(self, orders: [Schedule]) -> Int {
  (low, high) = (@drops_at(@reservoir.low_m), @drops_at(@reservoir.high_m))
  contents = @contents(orders)
  var lost = 0
  for elapsed in 0..contents.size - 1 {
    if orders.any(schedule => is_left_open(schedule, @forecast.issued_at + 1m * elapsed)) {
      lost += max(min(contents[elapsed], low - (high - low) / 10) - contents[elapsed + 1], 0)
    }
  }

  lost
}

data Targets { low: Int, high: Int }

fn Targets.excess(self, water: Int) -> Int { max(max(water - @high, @low - water), 0) }

// Adds up the squared excess at each quarter hour and at the end of each forecast hour that counts,
// times the time since the last.
fn Case.overall(self, targets: Targets, contents: [Int]) -> i128 {
  hours = @hours()
  var total: i128 = 0, counted = 0
  for elapsed, water in contents {
    is_quarter_hour = (@forecast.issued_at.seconds() / 60 + elapsed) % 15 == 0
    if is_quarter_hour or hours.get(elapsed) != hours.get(elapsed - 1) {
      excess: i128 = targets.excess(water)
      total += excess * excess * (elapsed - counted)
      counted = elapsed
    }
  }

  total
}

// New orders have to be meaningful by one measure, and no worse by any earlier one.
pub fn Case.worth(self, revised: [Schedule]) -> Worth {
  targets = Targets { low: @drops_at(@reservoir.low_m), high: @drops_at(@reservoir.high_m) }
  var worths: List<Worth> = [@worth_to_pool(targets, revised)]
  if @reservoir.river is some(river) {
    under_top = Targets { low: 0, high: @drops_at(river.flood_top_m) }
    worths = [
      @worth_to_pool(under_top, revised),
      @worth_by_draining(targets, revised),
      @worth_to_river(river, revised),
      worths[0],
    ]
  }

  counted = worths[..worths.find(:worse) else worths.size]
  counted.max_by(worth => Int(worth)) else :worse
}

// Returns the drops that leave the dam each second, in each minute that's forecast.
fn Case.outflows(self, orders: [Schedule]) -> List<Int> {
  List.filled_by(@hours().size, elapsed => {
    drops(@reservoir.other_outflow_m3s) + spill_at(orders, @forecast.issued_at + 1m * elapsed)
  })
}

// The first quarter hour that can change is at minute 15.
fn Case.worth_to_river(self, river: River, revised: [Schedule]) -> Worth {
  bank = drops(river.bank_m3s)
  first = (minute(15) - @forecast.issued_at).seconds() / 60
  as_is = @outflows(@pending)[first..].map(outflow => max(outflow - bank, 0))
  changed = @outflows(revised)[first..].map(outflow => max(outflow - bank, 0))
  gain = as_is.sum(over => over * over) - changed.sum(over => over * over)
  if gain <= 0 {
    return if gain < 0 { :worse } else { :no_better }
  }

  if changed.all(over => over == 0) { return :meaningful }
  if any i, over in changed { 10 * (as_is[i] - over) >= bank } { :meaningful } else { :too_small }
}

fn Case.worth_by_draining(self, targets: Targets, revised: [Schedule]) -> Worth {
  if @drained(revised) > @drained(@pending) { return :worse }
  if @drained(revised) == @drained(@pending) { return :no_better }
  @largest_gain(targets, @contents(@pending), @contents(revised))
}

fn Case.worth_to_pool(self, targets: Targets, revised: [Schedule]) -> Worth {
  (as_is, changed) = (@contents(@pending), @contents(revised))
  if @overall(targets, changed) > @overall(targets, as_is) { return :worse }
  if @overall(targets, changed) == @overall(targets, as_is) { return :no_better }
  if changed.all(water => targets.excess(water) == 0) { return :meaningful }
  @largest_gain(targets, as_is, changed)
}

// Says whether the pool is less far outside the targets by the least gain, at any second.
fn Case.largest_gain(self, targets: Targets, as_is: [Int], changed: [Int]) -> Worth {
  limit = min(@drops_at(0.01), 900 * @reservoir.gates.sum(gate => drops(gate.full_flow_m3s)))
  var worth: Worth = :too_small
  for i in 1..as_is.size {
    (rise, new_rise) = ((as_is[i] - as_is[i - 1]) / 60, (changed[i] - changed[i - 1]) / 60)
    for second in 0..=60 {
      gain = targets.excess(as_is[i - 1] + rise * second)
        - targets.excess(changed[i - 1] + new_rise * second)
      if gain > limit { return :meaningful }
      if gain + (rise - new_rise).abs() >= limit { worth = :at_limit }
    }
  }

  worth
}

// Returns what the program plans for.
pub fn Case.horizon(self) -> Horizon {
  var timeline = Timeline.empty()
  for used in @earlier + [@forecast] { timeline = timeline.updated(used) }
  Horizon.of(@forecast, timeline.periods)
}

// Returns cases in which new orders often gain little or nothing.
pub fn close_cases(seed: Int, count: Int) -> List<Case> {
  var rng = random.new(seed)
  List.filled_by(count, i => if i % 2 == 0 {
    repeated_flood(edit rng)
  } else {
    near_a_target(edit rng)
  })
}

fn pick(edit rng: random.Rng, choices: [F64]) -> F64 { choices[rng.below(choices.size)] }

// The pending orders were planned for this flood, from the same level or nearly.
fn repeated_flood(edit rng: random.Rng) -> Case {
  reservoir = Reservoir { ..example_reservoir(), area_m2: pick(edit rng, [2e5, 4e5, 1e6]) }
  var inflows = List<Flow>()
  for flow in [10 * rng.below(4), 110 + 10 * rng.below(10), 10 * rng.below(4)] {
    inflows.grow_by(1 + rng.below(7), F64(flow))
  }

  first = forecast_of(100.5 + F64(rng.below(16)) / 10.0, inflows, issued: -7 * rng.below(2))
  Case {
    reservoir,
    forecast: Forecast {
      ..first,
      level_m: first.level_m + pick(edit rng, [0.0, 0.0, 0.004, -0.02]),
    },
    pending: planner.propose(reservoir, Horizon.of(first), closed_gates(reservoir), minute(15))
      .schedules(),
  }
}

// The pool starts within 3 cm of a target, and the gates pass about what flows in.
fn near_a_target(edit rng: random.Rng) -> Case {
  reservoir = Reservoir { ..example_reservoir(), area_m2: pick(edit rng, [4e5, 2e6, 9e6, 3e7]) }
  tenths = rng.below(11)
  pending = reservoir.gates.map(gate => standing_near(gate, gate.travel_mm * tenths / 10))
  inflows = inflows_near(edit rng, 10 * tenths, most_hours: 3)
  level_m = pick(edit rng, [100.0, 102.0]) + F64(rng.below(61) - 30) / 1000.0
  forecast = forecast_of(level_m, inflows, issued: -rng.below(15))
  earlier = List.filled_by(rng.below(2), _ => {
    forecast_of(101.0, inflows_near(edit rng, 10 * tenths, most_hours: 6), -15 - rng.below(60))
  })

  Case { reservoir, forecast, pending, earlier }
}

fn inflows_near(edit rng: random.Rng, flow: Int, most_hours: Int) -> List<Flow> {
  var inflows = List<Flow>()
  for _ in 0..=rng.below(most_hours) { inflows.push(F64(max(flow + rng.below(31) - 13, 0))) }
  inflows
}

fn standing_near(gate: Gate, opening_mm: Int) -> Schedule {
  notch = gate.nearest_notch(opening_mm)
  schedule_with(if notch > 0 { [(-600, notch)] } else { [] }, gate)
}
