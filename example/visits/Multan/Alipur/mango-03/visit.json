{
  "area_acres": 2.25,
  "readings": [
    {"lat": 30.005, "lon": 71.7199, "accuracy_m": 15},
    {"lat": 30.005, "lon": 71.7199, "accuracy_m": 20}
  ]
}
