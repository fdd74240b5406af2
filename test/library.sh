#!/bin/sh
# Adds the library to a new project, as a user would, and runs the example in README.md there.
set -eu

project=$(cd "$(dirname "$0")/.." && pwd)
stet new user tool empty > /dev/null
cd user
stet add "$project" commission/districts
cp -R "$project/sample" .
sed -n '/^```stet$/,/^```$/p' "$project/README.md" | grep -v '^```' > src/main.stet
stet needs --fix > /dev/null
stet run > out
diff - out <<'TEXT'
District East has 3,550 people, 11.25% below the ideal. The limit of 5% means at least 3,800.
District North has 4,400 people, 10% above the ideal. The limit of 5% means at most 4,200.
Proposal 0 has place 1.
TEXT
