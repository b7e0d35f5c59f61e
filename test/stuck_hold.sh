#!/bin/sh
# With the real kernel's locks, a hundred commands want labels whose hold never ends. They're all
# refused, and other orders get through.
. "$(dirname "$0")/helpers.sh"

printf 'station dock P1 P2\nstation chill P3\nroute dock chill\nroute chill dock\n' > plan
"$PROGRAM" init store plan
for name in dock chill; do start $name; done
"$PROGRAM" count store dock --wait 1m > /dev/null

# This is the hold of a chill that's frozen in mid-receipt, and runs an earlier version.
echo "{\"pallets\":[$(seq -s , -f '"L%g"' 100)]}" > store/stations/chill/hold.json
exec 9< store/stations/chill/hold.json
flock 9
clashing=''
for number in $(seq 100); do
  "$PROGRAM" receive store dock "L$number" --wait 1m 2>> refusals &
  clashing="$clashing $!"
done

# The simulated tests have the exact limit. This allows for a busy machine.
"$PROGRAM" receive store dock OTHER --wait 20s
"$PROGRAM" move store dock chill P1 --wait 20s
for command in $clashing; do
  if wait "$command"; then exit 1; fi
done
[ "$(grep -c 'chill is in the middle of receiving it' refusals)" = 100 ]
