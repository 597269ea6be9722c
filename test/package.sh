#!/bin/sh
# Adds the library to a new project, using README.md's own commands and example.
set -eu

library=$(cd "$(dirname "$0")/.." && pwd)
ln -s "$library" retirement

# Prints README.md's block of code in this language.
readme_block() {
  awk -v opening='```'"$1" '/^```/ { inside = ($0 == opening); next } inside' "$library/README.md"
}

eval "$(readme_block sh)"
readme_block stet > src/main.stet
stet run > ../printed

{ echo 'May remove: false'; cat example/report.txt; } | diff - ../printed
"$PROGRAM" example/plan.json example/events.json example/usage.csv --today 2027-01-07 |
  diff - example/report.txt

sed 's|^import retirement|import acme/retirement|' "$library/test/caller.tests" > src/caller.tests
stet test src/caller.tests
