{
  "name": "Ratepayers' map",
  "districts": [
    {"name": "North", "areas": ["a1", "b1", "c1", "d1", "b2"]},
    {"name": "West", "areas": ["a2", "a3", "b3", "c3"]},
    {"name": "East", "areas": ["c2", "d2", "d3", "isle"]}
  ],
  "exceptions": [
    {"criterion": "Connected", "subject": "East", "ground": "ferry"},
    {"criterion": "Equal population", "subject": "East", "ground": "island"},
    {"criterion": "Whole communities", "subject": "Harbor", "ground": "too_large"}
  ]
}
