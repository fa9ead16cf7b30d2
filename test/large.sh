#!/bin/sh
# Runs the built program on 1,000 services with large volumes and many different hours. One topic is
# the slowest case for the search, and two choices make the deepest menus, or three with an operator.
set -eu

for topics in 1 30 1000; do
  awk -v topics="$topics" 'BEGIN {
    print "id,topic,label,calls,phone,hours,fallback,pin"
    for (i = 1; i <= 1000; i++) {
      label = "service " i substr(" a b c d", 1, i % 5 * 2)
      hours = "Mon-Fri " 6 + i % 6 "am-" 1 + i % 7 "pm"
      fallback = i == 1 ? "voicemail 1" : "transfer s" i - 1
      printf "s%d,topic %d,%s,%d,%d,%s,%s,\n", i, i % topics, label, 1e9 / i, i, hours, fallback
    }
  }' > large.csv

  for choices in 2 9; do
    "$PROGRAM" large.csv --max-choices "$choices" --out line > report
    grep -q '^1,000 services in ' report
  done

  "$PROGRAM" large.csv --max-choices 3 --operator s5 --out line > report
  grep -q '^1,000 services in 998 menus' report
  test "$(grep -cE '0 +service 5( |$)' report)" -eq 998
done
