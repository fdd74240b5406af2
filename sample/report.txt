Ratepayers' map: doesn't comply (3 violations, 1 weakness)

District  Areas  People  Deviation  Compactness  Pieces
East          4   3,550    -11.25%       29.54%  2 (1 with ferries)
North         5   4,400    +10.00%       44.61%  1
West          4   4,050     +1.25%       40.38%  1

Violations
  [1] Equal population: District East has 3,550 people, 11.25% below the ideal. The limit of 5% means at least 3,800.
  [1] Equal population: District North has 4,400 people, 10% above the ideal. The limit of 5% means at most 4,200.
  [2] Connected: District East is in 2 pieces that no border joins: those with c2 and isle.

Weaknesses
  [3] Whole communities: Community Harbor is in 2 districts, and should be in at most 1: East and West.
