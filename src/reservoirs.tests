import ./samples { example_reservoir, reservoir_file }

expect example_reservoir().capacity() == 100.0

expect [99.5, 100.0, 102.0, 103.0].map(level => example_reservoir().targets().miss(level))
  == [0.5, 0.0, 0.0, 1.0]

test "a reservoir that makes no sense is refused, with the reason" {
  (good, bad, reason) = each(
    ("102.0", "100.0", "low_m must be below high_m"),
    ("right", "left", "each with its own name"),
    (`"band_mm": 100`, `"band_mm": 0`, "band_mm must be from 1 to travel_mm"),
    (`"band_mm": 100`, `"band_mm": 1001`, "band_mm must be from 1 to travel_mm"),
    ("400000", "0", "area_m2"),
  )
  expect json.decode_strict<Reservoir>(reservoir_file.replace(good, bad)) fails e
    and "{e}".contains(reason)
}
