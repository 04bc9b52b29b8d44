{
  "area_m2": 400000,
  "low_m": 100.0,
  "high_m": 102.0,
  "other_outflow_m3s": 2,
  "gates": [
    {"name": "left", "travel_mm": 1000, "band_mm": 100, "hold_minutes": 60, "full_flow_m3s": 40},
    {"name": "right", "travel_mm": 1500, "band_mm": 80, "hold_minutes": 120, "full_flow_m3s": 60}
  ]
}
