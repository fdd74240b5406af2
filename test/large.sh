#!/bin/sh
# Assesses plans for a region of 250,000 areas, on a grid of 500 by 500. The spec sets no limit on
# size, and this is more than most countries have small areas.
set -eu

awk 'function border(to, size) {
  printf "%s{\"from\":\"%d-%d\",\"to\":\"%s\",\"length\":%d}\n", comma, row, column, to, size
  comma = ","
}
BEGIN {
  print "{\"areas\":["
  for (row = 0; row < 500; row++) for (column = 0; column < 500; column++) {
    printf "%s{\"id\":\"%d-%d\",\"population\":100,", comma, row, column
    printf "\"communities\":[\"town %d-%d\"]}\n", row / 5, column / 5
    comma = ","
  }
  print "],\"borders\":["
  comma = ""
  for (row = 0; row < 500; row++) for (column = 0; column < 500; column++) {
    if (column < 499) border(row "-" (column + 1), 10)
    if (row < 499) border((row + 1) "-" column, 10)
    if (row < 499 && column < 499) border((row + 1) "-" (column + 1), 0)
  }
  print "]}"
}' > region.json

# Assesses the plan in which each area's district is the awk expression $2, of $1 districts.
assess() {
  cat > criteria.json <<JSON
{"districts": $1, "criteria": [
  {"name": "Equal", "mandatory": true, "test": {"type": "population", "max_deviation": 0}},
  {"name": "Connected", "mandatory": true, "test": {"type": "connected", "ferries_connect": true}},
  {"name": "Towns", "mandatory": false, "test": {"type": "communities"}},
  {"name": "Compact", "mandatory": false, "test": {"type": "compact", "min_score": 30}}]}
JSON
  awk 'BEGIN {
    for (row = 0; row < 500; row++) for (column = 0; column < 500; column++)
      print ('"$2"'), row "-" column
  }' | sort -n | awk '
    BEGIN { printf "{\"name\":\"Large\",\"districts\":[" }
    NR > 1 && $1 == last { printf ",\"%s\"", $2; next }
    { printf "%s{\"name\":\"D%d\",\"areas\":[\"%s\"", (NR > 1 ? "]}," : ""), $1, $2; last = $1 }
    END { print "]}]}" }' > plan.json
  code=0
  "$PROGRAM" region.json criteria.json plan.json > out || code=$?
  [ "$code" = 1 ] || { echo "expected exit code 1, but got $code"; exit 1; }
}

expect_text() {
  grep -qF -- "$1" out || { echo "expected '$1', but got: $(head -20 out)"; exit 1; }
}

# Two halves, each searched to a depth of 125,000 areas, with one area stranded across the line.
assess 2 'row >= 250 || row + column == 0'
expect_text "plan.json: doesn't comply (3 violations, 1 weakness)"
expect_text 'Move 0-0 (100 people) from D1 to D0. Also cures Equal (D1), Equal (D0).'

# A checkerboard, where every area could move, and only corners hold a district together.
assess 2 '(row + column) % 2'
expect_text 'District D0 is in 125,000 pieces'
expect_text 'No single transfer cures this'

# Each town is a district, except that one has given an area to its neighbor.
assess 10000 'int(row / 5) * 100 + int(column / 5) + (row == 0 && column == 4)'
expect_text "plan.json: doesn't comply (2 violations, 1 weakness)"
expect_text 'Move 0-4 (100 people) from D1 to D0.'

# That plan is ranked too.
code=0
"$PROGRAM" --rank region.json criteria.json plan.json plan.json > out || code=$?
[ "$code" = 1 ] || { echo "expected exit code 1, but got $code"; exit 1; }
expect_text '2 plans: 0 complying, 2 violating'
expect_text '2 (4.00%)  0 (0)      1 (1)  0 (66.66%)  -          0-4 from D1 to D0'
