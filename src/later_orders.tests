import ./reservoirs { River }
import ./samples { minute, river_reservoir, schedule_with }

// The right gate opens for the forecast, and is in its hold when the left one is due to open.
test "orders beyond a short forecast don't add up with new ones to more than the banks hold" {
  reservoir = river_reservoir(River { rise_m3s: 100.0, bank_m3s: 50.0, flood_top_m: 103.0 })
  (left, right) = (reservoir.gates[0], reservoir.gates[1])
  pending = [schedule_with([(60, 1000)], left), schedule_with([], right)]
  var drafts = pending.map(schedule => Draft.new(schedule, minute(15)))
  var ramp = Ramp.at(reservoir, pending, minute(15)) else panic("there's a river")
  steer_within(edit ramp, edit drafts, minute(15), [0, 800])
  keep_together(reservoir, edit ramp, edit drafts, minute(60))
  expect drafts[0].revised.orders == schedule_with([(135, 1000)], left).orders
  expect drafts[1].revised.orders == schedule_with([(15, 800), (135, 0)], right).orders
}
