{
  "districts": 3,
  "criteria": [
    {
      "name": "Equal population",
      "mandatory": true,
      "test": {"type": "population", "max_deviation": 5},
      "exceptions": [{"ground": "island", "limit": 25}, {"ground": "whole_community", "limit": 10}]
    },
    {
      "name": "Connected",
      "mandatory": true,
      "test": {"type": "connected", "ferries_connect": false},
      "exceptions": [{"ground": "ferry"}]
    },
    {
      "name": "Whole communities",
      "mandatory": false,
      "test": {"type": "communities"},
      "exceptions": [{"ground": "too_large"}]
    },
    {
      "name": "Compact",
      "mandatory": false,
      "test": {"type": "compact", "min_score": 25}
    }
  ]
}
