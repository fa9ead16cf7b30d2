#!/bin/sh
# Runs the built program on the sample city, with the most dates that a calendar can have. Each has a
# name of its own, so no two share a flow, and a row for every office that has a fallback.
set -eu

cp "$(dirname "$0")/../examples/city.csv" .
awk -F, 'BEGIN { print "date,name,offices,hours" }
  NR > 1 && $6 != "always" {
    for (i = 0; i < 1000; i++) {
      date = sprintf("%d-%02d-%02d", 2027 + int(i / 300), 1 + int(i / 25) % 12, 1 + i % 25)
      print date ",day " i ",office " $1 ",9am-" 1 + NR % 2 "pm"
    }
  }' city.csv > calendar.csv

"$PROGRAM" city.csv --calendar calendar.csv --out line --at '2030-04-25 15:00' > report
test "$(wc -l < report)" -eq 60
grep -q '^0 | an operator | voicemail 7160$' report
test "$(grep '"date"' line/schedule.json | sort -u | wc -l)" -eq 1000
grep -q "For day 999, it's open today from 9 AM to 1 PM.$" line/script.txt

# A run with no calendar takes the folder back to the week's six flows.
"$PROGRAM" city.csv --out line > /dev/null
test "$(ls line/flows | wc -l)" -eq 6
