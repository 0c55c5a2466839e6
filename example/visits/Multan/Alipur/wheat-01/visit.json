{
  "area_acres": 4.5,
  "readings": [
    {"lat": 30.01, "lon": 71.71, "accuracy_m": 5},
    {"lat": 30.01002, "lon": 71.71003, "accuracy_m": 8},
    {"lat": 0, "lon": 0, "accuracy_m": 0}
  ]
}
