#!/bin/sh
# 300,000 pallets come and go. Their labels stay used, but no state or record grows with them.
. "$(dirname "$0")/helpers.sh"

printf 'station dock P1\nstation chill\nroute dock chill\nroute chill dock\n' > plan
"$PROGRAM" init store plan
for name in dock chill; do start $name; done

for first in $(seq 0 10000 290000); do
  load=$(seq -f 'L%06g' "$first" $((first + 9999)))
  "$PROGRAM" receive store dock $load --wait 1m
  "$PROGRAM" move store dock chill $load --wait 1m
  "$PROGRAM" dispatch store chill $load --wait 1m
done > bookings.log

for label in L000000 L299999; do
  if "$PROGRAM" receive store chill N1 $label --wait 1m 2> refusal; then exit 1; fi
  grep -q "label $label has been used already" refusal
done

"$PROGRAM" receive store chill N1 --wait 1m
"$PROGRAM" count store dock --wait 1m > report
grep -qx 'Books: 1 at set-up + 300001 received - 300000 dispatched = 2' report
[ "$(cat store/stations/*/state.json store/counts/*/* | wc -c)" -lt 10000 ]

# The oldest and the newest can come back, at a station that didn't dispatch them, but only once.
"$PROGRAM" receive store dock $(seq -f 'L%06g' 0 9999) L299999 --returned --wait 1m
if "$PROGRAM" receive store chill L010000 L000000 --returned --wait 1m 2> refusal; then exit 1; fi
grep -q "pallet L000000 hasn't been dispatched, or has come back already" refusal
"$PROGRAM" count store dock --wait 1m > report
grep -qx 'Books: 1 at set-up + 310002 received - 300000 dispatched = 10003' report
