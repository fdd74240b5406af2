{
  "districts": 2,
  "place_empty_areas": true,
  "criteria": [
    {"name": "Equal", "mandatory": true, "test": {"type": "population", "max_deviation": 5}},
    {"name": "Joined", "mandatory": true, "test": {"type": "connected", "ferries_connect": false}}
  ]
}
