#!/bin/sh
# Assesses plans that list one id a million times, in a district with the longest name allowed.
set -eu

echo '{"areas": [{"id": "a", "population": 1}], "borders": []}' > region.json
echo '{"districts": 1, "criteria": []}' > criteria.json
name=$(printf '%0200d' 0)

# The plan lists area a, and then the id $1. Its report should have $2 lines, and end with $3.
check() {
  awk -v name="$name" -v id="$1" 'BEGIN {
    printf "{\"name\":\"Huge\",\"districts\":[{\"name\":\"%s\",\"areas\":[\"a\"", name
    for (n = 0; n < 1000000; n++) printf ",\"%s\"", id
    print "]}]}"
  }' > plan.json
  code=0
  "$PROGRAM" region.json criteria.json plan.json > out || code=$?
  [ "$code" = 1 ] || { echo "expected exit code 1, but got $code"; exit 1; }
  [ "$(wc -l < out)" -eq "$2" ] || { echo "expected $2 lines, but got $(wc -l < out)"; exit 1; }
  [ "$(tail -n 1 out)" = "  $3" ] || { echo "expected '$3', but got: $(tail -c 200 out)"; exit 1; }
}

check '' 103 'And 999,900 more defects.'
five="in $name and in $name and in $name and in $name and in $name"
check a 3 "Area a is listed more than once: $five, and 999,996 more times."
