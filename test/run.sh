#!/bin/sh
# Runs the built program, $PROGRAM, on the sample that README.md shows.
set -eu

cp -R "$(dirname "$0")/../sample" .
code=0
"$PROGRAM" sample/region.json sample/criteria.json sample/plan.json > out || code=$?
diff sample/report.txt out
[ "$code" = 1 ] || { echo "expected exit code 1, but got $code"; exit 1; }
