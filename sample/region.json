{
  "areas": [
    {"id": "a1", "population": 1000, "communities": ["Ashby"]},
    {"id": "b1", "population": 1100, "communities": ["Ashby"]},
    {"id": "c1", "population": 900},
    {"id": "d1", "population": 1000},
    {"id": "a2", "population": 950, "communities": ["Millbrook"]},
    {"id": "b2", "population": 400},
    {"id": "c2", "population": 1050},
    {"id": "d2", "population": 1000},
    {"id": "a3", "population": 1200, "communities": ["Millbrook"]},
    {"id": "b3", "population": 1000},
    {"id": "c3", "population": 900, "communities": ["Harbor"]},
    {"id": "d3", "population": 700, "communities": ["Harbor"]},
    {"id": "isle", "population": 800, "communities": ["Harbor"]}
  ],
  "borders": [
    {"from": "a1", "to": "b1", "length": 800},
    {"from": "a1", "to": "a2", "length": 500},
    {"from": "b1", "to": "c1", "length": 800},
    {"from": "b1", "to": "b2", "length": 500},
    {"from": "c1", "to": "d1", "length": 800},
    {"from": "c1", "to": "c2", "length": 500},
    {"from": "d1", "to": "d2", "length": 500},
    {"from": "a2", "to": "b2", "length": 800},
    {"from": "a2", "to": "a3", "length": 500},
    {"from": "b2", "to": "c2", "length": 800},
    {"from": "b2", "to": "b3", "length": 500},
    {"from": "c2", "to": "d2", "length": 800},
    {"from": "c2", "to": "c3", "length": 500},
    {"from": "d2", "to": "d3", "length": 500},
    {"from": "a3", "to": "b3", "length": 800},
    {"from": "b3", "to": "c3", "length": 800},
    {"from": "c3", "to": "d3", "length": 800},
    {"from": "b2", "to": "c3", "length": 0}
  ],
  "ferries": [
    {"from": "d3", "to": "isle"}
  ]
}
