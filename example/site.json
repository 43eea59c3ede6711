{
  "radar": {"latitude": 19.0, "longitude": 73.0},
  "blocked": [{"from_deg": 15, "to_deg": 40, "beyond_km": 30}],
  "formulas": {
    "round_drops": {"a": 0.017, "b": 0.714},
    "flat_drops": {"a": 0.0067, "b": 0.927, "c": -3.43}
  }
}
