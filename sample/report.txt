sample/plan.json: doesn't comply (2 violations, 1 weakness)
Plan name: Ratepayers' map

  District  Areas  People  Deviation  Compactness  Pieces
  East          4   3,550    -11.25%       29.54%  2 (1 with ferries)
  North         5   4,400    +10.00%       44.61%  1
  West          4   4,050     +1.25%       40.38%  1

Violations
  [1] Equal population: District East has 3,550 people, 11.25% below the ideal. The limit of 5% means at least 3,800.
      Move b2 (400 people) from North to East. Also cures Equal population (North).
  [1] Equal population: District North has 4,400 people, 10% above the ideal. The limit of 5% means at most 4,200.
      Move b2 (400 people) from North to East. Also cures Equal population (East).

Weaknesses
  [3] Whole communities: Community Harbor is in 2 districts, and should be in at most 1: East and West.

Excused
  [2] Connected: District East is in 2 pieces that no border joins: those with c2 and isle.

Stated exceptions
  Connected, East, ferry: supported. District East is joined into one piece by ferries between its own areas.
  Equal population, East, island: not supported. District East has a border with another district.
  Whole communities, Harbor, too_large: not supported. Community Harbor has 2,400 people, few enough for 1 district of at most 4,200.
