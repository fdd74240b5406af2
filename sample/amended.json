{
  "name": "Ratepayers' map, amended",
  "districts": [
    {"name": "North", "areas": ["a1", "b1", "c1", "d1"]},
    {"name": "West", "areas": ["a2", "a3", "b3", "c3"]},
    {"name": "East", "areas": ["b2", "c2", "d2", "d3", "isle"]}
  ],
  "exceptions": [{"criterion": "Connected", "subject": "East", "ground": "ferry"}]
}
