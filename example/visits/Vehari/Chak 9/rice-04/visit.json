{
  "area_acres": 7.5,
  "readings": [
    {"lat": 30.015, "lon": 71.75, "accuracy_m": 5},
    {"lat": 30.016, "lon": 71.752, "accuracy_m": 900}
  ]
}
