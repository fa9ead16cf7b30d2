#!/bin/sh
# Runs each command that README.md shows after a $, and compares what it prints with the lines below it.
set -eu

project="$(dirname "$0")/.."
mkdir examples tmp
cp "$project/examples/town.csv" examples
ln -s "$PROGRAM" tmp/phone-menus

# An example lasts until the next paragraph, so it ends with a blank line.
awk '/^    \$ / { shown = 1 } /^[^ ]/ { shown = 0 } shown { print substr($0, 5) }' "$project/README.md" > shown
test -s shown

sed -n 's/^\$ //p' shown | while read -r command; do
  echo "\$ $command"
  eval "$command"
  echo
done > printed

diff shown printed
test -f tmp/line/schedule.json
