{
  "areas": [
    {"id": "a1", "population": 50},
    {"id": "a2", "population": 50},
    {"id": "x", "population": 20},
    {"id": "b", "population": 80},
    {"id": "park", "population": 0}
  ],
  "borders": [
    {"from": "a1", "to": "park", "length": 1},
    {"from": "a2", "to": "park", "length": 1},
    {"from": "x", "to": "park", "length": 3},
    {"from": "x", "to": "b", "length": 1}
  ]
}
