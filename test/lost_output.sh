#!/bin/sh
# Sends the report on a plan that complies to a full disk, which mustn't look like a success.
set -eu

[ -c /dev/full ] || { echo "this machine has no /dev/full" > "$SKIP_FILE"; exit 0; }

sample=$(dirname "$0")/../sample
echo '{"districts": 3, "criteria": []}' > criteria.json
code=0
"$PROGRAM" "$sample/region.json" criteria.json "$sample/plan.json" > /dev/full 2> errors || code=$?
[ "$code" = 3 ] || { echo "expected exit code 3, but got $code"; exit 1; }
grep -q '^districts: the output is incomplete: ' errors || { cat errors; exit 1; }
