#!/bin/sh
# With the real kernel's locks, a station whose folder is swapped for a copy doesn't run twice.
. "$(dirname "$0")/helpers.sh"

printf 'station dock P1 P2\nstation chill P3\nroute dock chill\nroute chill dock\n' > plan
"$PROGRAM" init store plan
for name in dock chill; do start $name; done
"$PROGRAM" count store dock --wait 1m > /dev/null

# The dock is frozen meanwhile, since it would stop if it looked while there was no folder.
kill -STOP "$dock"
mv store/stations/dock old
cp -a old store/stations/dock
"$PROGRAM" status store | grep -q '^dock, running'
timeout 20 "$PROGRAM" station store dock 2>&1 | grep -q 'already running'
kill -CONT "$dock"
for number in $(seq 400); do "$PROGRAM" receive store dock "N$number" --wait 1m; done > /dev/null
"$PROGRAM" count store dock --wait 1m > report
grep -qx 'Books: 3 at set-up + 400 received - 0 dispatched = 403' report
