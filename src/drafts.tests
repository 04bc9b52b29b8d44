import ./samples { minute, schedule_with }

fn outcomes(draft: Draft) -> List<Outcome> { draft.decisions.map(decision => decision.outcome) }

test "a change just below the band is held, and one of a whole band is applied" {
  var draft = Draft.new(schedule_with([(-120, 500)]), minute(0))
  draft.steer(minute(0), each(401, 599))
  expect draft.revised.orders == draft.pending.orders

  wanted = each(400, 600)
  draft.steer(minute(15), wanted)
  expect draft.revised.opening_at(minute(15)) == wanted
  expect outcomes(draft) == [:below_band, :for_targets]
}

test "a held change leaves a pending move in place" {
  var draft = Draft.new(schedule_with([(15, 500)]), minute(0))
  draft.steer(minute(0), 0)
  draft.steer(minute(15), 560)
  expect draft.revised.orders == draft.pending.orders and outcomes(draft) == [:below_band]
}

test "a reversal is refused until the hold of a move already made is over" {
  var draft = Draft.new(schedule_with([(-30, 500)]), minute(0))
  for at in [0, 15, 30] { draft.steer(minute(at), 200) }
  expect outcomes(draft) == [:within_hold, :within_hold, :for_targets]
  expect draft.revised.orders == schedule_with([(-30, 500), (30, 200)]).orders
}

test "a pending move that has become a reversal waits for the hold" {
  var draft = Draft.new(schedule_with([(15, 300)]), minute(0))
  draft.steer(minute(0), 800)
  for at in 15..=60 by 15 { draft.steer(minute(at), 300) }
  expect draft.revised.orders == schedule_with([(0, 800), (60, 300)]).orders
}

test "a move that's withdrawn before it's made starts no hold" {
  var draft = Draft.new(schedule_with([(-120, 500), (0, 900)]), minute(0))
  draft.steer(minute(0), 200)
  expect draft.revised.orders == schedule_with([(-120, 500), (0, 200)]).orders
}

test "a wish that hovers between two notches doesn't flip the gate" {
  var draft = Draft.new(schedule_with([]), minute(0))
  for i, wanted in [540, 560, 440, 560] { draft.steer(minute(120 * i), wanted) }
  expect draft.revised.orders == schedule_with([(0, 500)]).orders
}
