{
  "name": "No park",
  "districts": [{"name": "A", "areas": ["a1", "a2", "x"]}, {"name": "B", "areas": ["b"]}]
}
