#!/bin/sh
# Adds the library to a new project and runs the command, using README.md's own examples.
set -eu

library=$(cd "$(dirname "$0")/.." && pwd)
ln -s "$library" retirement

# Prints README.md's block of code in this language.
readme_block() {
  awk -v opening='```'"$1" '/^```/ { inside = ($0 == opening); next } inside' "$library/README.md"
}

eval "$(readme_block sh)"
readme_block stet > src/main.stet
stet run > ../printed

{ echo 'May remove: false'; cat example/report.txt; } | diff - ../printed

readme_block text | diff - example/report.txt
"$PROGRAM" $(sed -n 's|^    tmp/main ||p' "$library/README.md") | diff - example/report.txt

sed 's|^import retirement|import acme/retirement|' "$library/test/caller.tests" > src/caller.tests
stet test src/caller.tests
