#!/bin/sh
# Gives another group access on a real disk: first by README.md's commands, and then the wrong way.
set -eu

if [ "$(id -u)" -eq 0 ]; then groups='1 2'; else groups=$(id -G); fi
group=$(printf '%s\n' $groups | grep -vx "$(id -g)" | head -1)
if [ -z "$group" ]; then
  echo 'this user has no second group' > "$SKIP_FILE"
  exit 0
fi

project="$(dirname "$0")/.."
mkdir examples tmp
cp "$project/examples/city.csv" "$project/examples/holidays.csv" examples
ln -s "$PROGRAM" tmp/phone-menus

once=$(grep '^    mkdir phones' "$project/README.md" | sed "s/daemon/$group/")
each_time=$(grep '^    .*--out phones/line' "$project/README.md")
umask 077
eval "$once"
for run in 1 2 3; do
  eval "$each_time" > /dev/null
  test -z "$(find phones ! -group "$group" -o -type d ! -perm 2750 -o -type f ! -perm 640)"
done

"$PROGRAM" examples/city.csv --out line > /dev/null
chgrp -R "$group" line && chmod -R g+rX,o-rwx line
status=0
"$PROGRAM" examples/city.csv --calendar examples/holidays.csv --out line > /dev/null 2> message || status=$?
test "$status" -eq 2
diff -r phones/line line

eval "$(sed 's/.*with: \(chgrp .*\) (README.*/\1/' message)"
"$PROGRAM" examples/city.csv --calendar examples/holidays.csv --out line > /dev/null
grep -q '"2027-07-05"' line/schedule.json
