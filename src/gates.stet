// A spillway gate, and the openings that it may be ordered to.
//
// Those openings are notches, a hysteresis band apart. With free openings, a gate could be left a
// sliver from closed or from fully open, and the band would then forbid the rest of the way.
import json { Json }
import ./pool { step_length }

// These ranges are far beyond any real gate's. They catch a wrong unit or a stray digit.
pub type Millimeters = Int where 0 <= it <= 100_000
pub type HoldMinutes = Int where 0 <= it <= 10_080
pub type Flow = F64 where 0.0 <= it <= 1_000_000.0  // in cubic meters a second
pub type FullFlow = Flow where it >= 0.001

pub data Gate {
  name: Text,
  travel_mm: Millimeters,
  band_mm: Millimeters,
  hold_minutes: HoldMinutes,
  full_flow_m3s: FullFlow,
  locked_until: Moment? = none,  // A crew has locked the gate where it stands.
} where 1 <= band_mm <= travel_mm, "band_mm must be from 1 to travel_mm"

pub Gate is Json { null_is_none = false }

pub fn Gate.hold(self) -> Duration { 1m * @hold_minutes }
pub fn Gate.is_below_band(self, change_mm: Int) -> Bool { change_mm.abs() < @band_mm }

// A locked gate is free again from the first quarter hour at or after its lock ends.
pub fn Gate.free_at(self) -> Moment? { @locked_until?.round_up(step_length) }

pub fn Gate.is_locked_at(self, time: Moment) -> Bool {
  claim if @locked_until is some(until) and time < until { result }
  claim if result { @locked_until is some(until) and time - until < 15m }

  @free_at() is some(free) and time < free
}

// The notches are the multiples of the band, and full travel. Where the band doesn't divide the
// travel, the last multiple is left out, since it's less than a band from the top.
pub fn Gate.is_notch(self, opening: Millimeters) -> Bool {
  claim if result { 0 <= opening <= @travel_mm }
  claim if opening == 0 or opening == @travel_mm { result }

  opening == @travel_mm or (opening % @band_mm == 0 and opening + @band_mm <= @travel_mm)
}

pub proof fn notches_are_a_band_apart(gate: Gate, first: Millimeters, second: Millimeters) {
  require gate.is_notch(first) and gate.is_notch(second)
  claim first == second or (first - second).abs() >= gate.band_mm
}

// A tie goes to the wider opening.
pub fn Gate.nearest_notch(self, wanted: Millimeters) -> Millimeters {
  require wanted <= @travel_mm
  claim @is_notch(result)
  claim (result - wanted).abs() < @band_mm
  claim if @is_notch(wanted) { result == wanted }

  below = min(wanted / @band_mm, @travel_mm / @band_mm - 1) * @band_mm
  above = if below + 2 * @band_mm <= @travel_mm { below + @band_mm } else { @travel_mm }
  if wanted - below < above - wanted { below } else { above }
}

// Returns the widest notch that's no more than `most`.
pub fn Gate.notch_within(self, most: Millimeters) -> Millimeters {
  claim @is_notch(result) and result <= most

  if most >= @travel_mm {
    @travel_mm
  } else {
    min(most / @band_mm * @band_mm, @last_notch_but_one())
  }
}

pub fn Gate.flow(self, opening: Millimeters) -> F64 {
  @full_flow_m3s * F64(opening) / F64(@travel_mm)
}

// No two notches are further apart than this one and full travel.
pub fn Gate.last_notch_but_one(self) -> Millimeters { (@travel_mm / @band_mm - 1) * @band_mm }
pub fn Gate.last_step_m3s(self) -> F64 { @flow(@travel_mm - @last_notch_but_one()) }
