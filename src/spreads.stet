// Finds a setting for each flow that the gates can pass. Their notches allow far more flows than
// one share of their travel does, which counts when a flow has to be kept for many hours.
import ./gates { Millimeters }
import ./horizons { Horizon }
import ./pool { quarters_in, step_length }
import ./reservoirs { Reservoir }
import ./schedules { Schedule }
import ./searching { Setting, movable_in }

// Returns the setting that the gates stand at, and then about one for each of `flows` equal steps
// of their flow. Each is allowed from the first quarter hour that the locks and holds in `past` let
// the gates pass such a flow.
pub fn settings(
  reservoir: Reservoir,
  past: [Schedule],
  start: Moment,
  horizon: Horizon,
  flows: Int,
) -> List<Setting> {
  standing = past.map(schedule => schedule.last().opening_mm)
  step_m3s = movable_in(past, horizon).sum(each => each.gate.full_flow_m3s) / F64(flows)
  hold_ends =
    past.map(each => max((each.last().at + each.gate.hold()).round_up(step_length), start))

  var found: List<Setting> = [Setting { openings: standing, flow: reservoir.spill(standing) }]
  var steps = Set.of([0])
  for from in (reservoir.stages_from(start) + hold_ends).sorted() {
    if from >= horizon.ends_at() { break }

    // The least and the most that can be spilled are never left to a setting that's nearly that.
    var offered = [
      past.map(schedule => schedule.reachable(from, 0)),
      past.map(schedule => schedule.reachable(from, schedule.gate.travel_mm)),
    ].filter(openings => not found.any(setting => setting.openings == openings))
    for step, spread in spreads_at(past, from, flows, step_m3s) {
      if not steps.has(step) and not offered.has(spread.openings) { offered.push(spread.openings) }
      steps.add(step)
    }

    first = quarters_in(from - start)
    for openings in offered {
      found.push(Setting { openings, flow: reservoir.spill(openings), first })
    }
  }

  found
}

// Openings for some of the gates, and how they change the spill. Of all that spill the same, those
// with one share of their travel have the least `unevenness`.
data Spread { openings: List<Millimeters> = [], change_m3s: F64 = 0.0, unevenness: F64 = 0.0 }

// Returns the evenest openings that the gates can move to at this time, by how many steps they
// change the spill.
fn spreads_at(past: [Schedule], at: Moment, flows: Int, step_m3s: F64) -> Map<Int, Spread> {
  var spreads = Map.of_pairs([(0, Spread {})])
  for schedule in past {
    gate = schedule.gate
    var notches = List.filled_by(flows + 1, share => {
      schedule.reachable(at, gate.nearest_notch(gate.travel_mm * share / flows))
    })

    notches.dedup()
    var wider = Map<Int, Spread>()
    for _, spread in spreads {
      for notch in notches {
        change_m3s = spread.change_m3s + (gate.flow(notch) - gate.flow(schedule.last().opening_mm))
        unevenness = spread.unevenness + gate.flow(notch).powi(2) / gate.full_flow_m3s
        step = (change_m3s / step_m3s).round().to_int() else panic("it's at most all the steps")
        if wider.get(step) is some(rival) and rival.unevenness <= unevenness { continue }
        wider[step] = Spread { openings: spread.openings + [notch], change_m3s, unevenness }
      }
    }

    spreads = wider
  }

  spreads
}
