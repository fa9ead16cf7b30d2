#!/bin/sh
# Runs the built program, $PROGRAM, on the sample city. It starts in an empty folder.
set -eu

cp "$(dirname "$0")/../examples/city.csv" .
"$PROGRAM" city.csv > report
grep -q '^60 services in ' report
grep -q '^0  *an operator' report
