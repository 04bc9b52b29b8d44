import ./samples { left_gate, minute, schedule_with }

const sample =
  `{"issued_at": "2027-03-01T10:00:00+01:00", "level_m": 101, "hourly_inflow_m3s": [1, 2.5]}`

fn two_hours() -> Forecast { json.decode<Forecast>(sample) }

expect two_hours().ends_at() == minute(120)

test "a forecast with a missing or impossible number isn't read" {
  (good, bad) = each(
    ("101", "-9999"),
    ("101", "null"),
    ("2.5", "-1"),
    ("2.5", "1e300"),
    ("1, 2.5", ""),
    ("+01:00", ""),
  )
  expect json.try_decode<Forecast>(sample.replace(good, bad)) is none
}

test "no part of a forecast passes for a whole one" {
  expect json.try_decode<Forecast>(sample[..each(0..sample.size)]) is none
}

test "a forecast is fit from just before its issue until it ends or a later one is used" {
  forecast = two_hours()
  expect forecast.rejection_by_time(minute(-6), minute(0), none, []) == :from_the_future
  expect forecast.rejection_by_time(minute(-5) - 1us, minute(0), none, []) == :from_the_future
  expect forecast.rejection_by_time(minute(-5), minute(0), none, []) is none
  expect forecast.rejection_by_time(minute(100), minute(105), minute(0), []) is none
  expect forecast.rejection_by_time(minute(100), minute(105), minute(1), []) == :superseded
  expect forecast.rejection_by_time(minute(110), minute(120), none, []) == :expired
}

test "a forecast is unfit if it was issued over five minutes before any gate's first order" {
  (first_order, expected) =
    each<(Moment, Rejection?)>((minute(5), none), (minute(5) + 1us, :before_init))
  standing = Schedule.standing(left_gate(), 0, first_order) else panic("closed is a notch")
  expect two_hours().rejection_by_time(minute(10), minute(15), none, [schedule_with([]), standing])
    == expected
}
