{
  "area_acres": 12,
  "readings": [
    {"lat": 30.012, "lon": 71.731, "accuracy_m": 4},
    {"lat": 30.01203, "lon": 71.73102, "accuracy_m": 6},
    {"lat": 30.19, "lon": 71.47, "accuracy_m": 3}
  ]
}
