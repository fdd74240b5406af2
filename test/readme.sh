#!/bin/sh
# Runs each command in README.md's console blocks, and expects just the output that's shown there.
set -eu

project=$(cd "$(dirname "$0")/.." && pwd)
cp -R "$project/sample" .
mkdir tmp
cp "$PROGRAM" tmp/districts
sed -n '/^```console$/,/^```$/p' "$project/README.md" | grep -v '^```' > shown
grep '^\$ ' shown > commands

while IFS= read -r line; do
  printf '%s\n' "$line"
  # Each example has a plan that doesn't comply.
  code=0
  sh -c "${line#??}" || code=$?
  [ "$code" = 1 ] || echo "expected exit code 1, but got $code"
done < commands > printed 2>&1
diff shown printed
