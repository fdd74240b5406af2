{
  "name": "Keep Harbor together",
  "districts": [
    {"name": "North", "areas": ["b1", "c1", "d1", "d2"]},
    {"name": "West", "areas": ["a1", "a2", "a3", "b3"]},
    {"name": "East", "areas": ["b2", "c2", "c3", "d3", "isle"]}
  ],
  "exceptions": [{"criterion": "Connected", "subject": "East", "ground": "ferry"}]
}
