// The limit on how fast the outflow may rise. A Ramp keeps a plan within it as that's made, and
// `first_breach` checks the finished orders.
import ./gates { Millimeters }
import ./packing
import ./pool
import ./reservoirs { Reservoir }
import ./schedules { Schedule }

// A rise is measured from the least outflow in this long before it.
pub const window = 1h
pub const window_quarters = pool.quarters_in(window)

// Returns the time of the first orders, from `from` on, that raise the outflow too far.
pub fn first_breach(reservoir: Reservoir, schedules: [Schedule], from: Moment) -> Moment? {
  river = try reservoir.river
  times = move_times(schedules)
  for i, at in times {
    if at < from { continue }

    var least_m3s = least_spill_at(schedules, at - window)
    for earlier in reverse times[..i] {
      if earlier <= at - window { break }
      least_m3s = min(least_m3s, least_spill_at(schedules, earlier))
    }

    most_m3s = max(least_m3s + river.rise_m3s, least_spill_at(schedules, at - 1us))
    if pool.spill_at(schedules, at) > most_m3s + 2.0 * reservoir.rounding_m3s() { return at }
  }

  none
}

// Returns the times at which any gate moves, in order.
fn move_times(schedules: [Schedule]) -> List<Moment> {
  var times = schedules.flat_map(schedule => {
    schedule.orders.filter(order => order.action is not :stand).map(order => order.at)
  })

  times.sort()
  times.dedup()
  times
}

// Orders that were saved without a river may not say where a gate stood before it last opened. It's
// then taken to have been shut.
fn least_spill_at(schedules: [Schedule], time: Moment) -> F64 {
  schedules.sum(schedule => {
    oldest = schedule.orders[0]
    if time < oldest.at and oldest.action is :open { 0.0 } else { schedule.flow_at(time) }
  })
}

// Returns how much the spill can be counted on to rise in each window, in whole notches of the
// gates that are free at this time.
pub fn pace(reservoir: Reservoir, time: Moment) -> F64 {
  river = reservoir.river else return F64.infinity()
  var pace_m3s: F64 = river.rise_m3s
  for gate in reservoir.gates {
    if gate.is_locked_at(time) { continue }
    notch_m3s = gate.flow(gate.band_mm)
    pace_m3s =
      min(pace_m3s, ((river.rise_m3s + reservoir.rounding_m3s()) / notch_m3s).floor() * notch_m3s)
  }

  pace_m3s
}

// A spill that a move ended.
data Spell { spill_m3s: F64, until: Moment }

// Where the gates stand as a plan is made, and what they spilled before their last hour's moves.
pub type Ramp {
  reservoir: read Reservoir,
  rise_m3s: F64,
  pub readonly openings: List<Millimeters>,
  spells: List<Spell>,
}

// Returns none if the reservoir has no river.
pub fn Ramp.at(reservoir: Reservoir, pending: [Schedule], start: Moment) -> Ramp? {
  from reservoir

  spells = move_times(pending)
    .filter(at => start - window < at < start)
    .map(at => Spell { spill_m3s: least_spill_at(pending, at - 1us), until: at })
  openings = pending.map(schedule => schedule.opening_at(start - 1us))
  Ramp { reservoir, rise_m3s: (try reservoir.river).rise_m3s, openings, spells }
}

// Returns the most that the limit lets the gates spill at this time.
pub fn Ramp.most_m3s(self, at: Moment) -> F64 {
  standing_m3s = @reservoir.spill(@openings)
  var least_m3s = standing_m3s
  for spell in @spells {
    if spell.until > at - window { least_m3s = min(least_m3s, spell.spill_m3s) }
  }

  max(least_m3s + @rise_m3s, standing_m3s) + @reservoir.rounding_m3s()
}

// Returns the openings nearest to those wanted that keep the limit. Only openings are cut short.
pub fn Ramp.allowed(self, at: Moment, wanted: [Millimeters]) -> List<Millimeters> {
  most_m3s = @most_m3s(at)
  if @reservoir.spill(wanted) <= most_m3s { return wanted }

  closed: List<Millimeters> = List.filled_by(wanted.size, i => min(wanted[i], @openings[i]))
  packing.fullest(@reservoir, closed, wanted, most_m3s)
}

// Returns when a spill that's kept from this time on will have been the least for a whole window.
pub fn Ramp.settles_at(self, at: Moment, spill_m3s: F64) -> Moment {
  if spill_m3s > @reservoir.spill(@openings) { return at + window }
  (@spells.last_where(spell => spell.spill_m3s < spill_m3s) else return at).until + window
}

// Call this in order of time.
pub fn Ramp.record(edit self, at: Moment, openings: [Millimeters]) {
  if openings == @openings { return }
  @spells.retain(spell => spell.until > at - window)
  @spells.push(Spell { spill_m3s: @reservoir.spill(@openings), until: at })
  @openings = openings
}
