#!/bin/sh
# Runs the built program, $PROGRAM, on the sample city. It starts in an empty folder.
set -eu

cp "$(dirname "$0")/../examples/city.csv" .
"$PROGRAM" city.csv --out line > report
grep -q '^60 services in 19 menus. The average wait is 18.7 s.$' report
grep -q '^0  *an operator' report
test "$(ls line | tr '\n' ' ')" = 'chart.html flows schedule.json script.txt '
test "$(ls line/flows | wc -l)" -eq 6

# A second run replaces the folder, with the very same files.
cp -R line first
"$PROGRAM" city.csv --out line > /dev/null
diff -r first line

# On a holiday, a call for a closed office goes to the dispatcher.
cp "$(dirname "$0")/../examples/holidays.csv" .
"$PROGRAM" city.csv --calendar holidays.csv --at '2027-07-05 10:00' > report
grep -q ' | a broken traffic signal | transfer 555-0199$' report
