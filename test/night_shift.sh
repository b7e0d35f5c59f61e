#!/bin/sh
# Real stations with busy forklifts: counts overlap, and one station is frozen and then killed.
. "$(dirname "$0")/helpers.sh"

expect_complete() {
  head -n 1 "$1" | grep -q ': COMPLETE$'
  grep -o 'P[0-9][0-9]*' "$1" | sort | diff pallets -
}

seq -f 'P%03g' 300 > pallets
cat > plan << END
station dock $(sed -n 1,100p pallets | tr '\n' ' ')
station chill $(sed -n 101,200p pallets | tr '\n' ' ')
station freezer $(sed -n 201,300p pallets | tr '\n' ' ')
route dock chill
route chill freezer
route freezer dock
route freezer chill
END
"$PROGRAM" init store plan
for name in dock chill freezer; do start $name --forklift 5ms; done

for round in 1 2 3 4 5; do
  counters=''
  for name in dock chill freezer; do
    "$PROGRAM" count store $name --wait 1m > $name.report &
    counters="$counters $!"
  done
  for counter in $counters; do wait "$counter"; done
  for name in dock chill freezer; do expect_complete $name.report; done

  restart freezer --forklift 5ms
done

kill -STOP "$chill"
code=0
"$PROGRAM" count store dock --wait 3s > frozen.report || code=$?
[ $code = 3 ]
grep -A 1 '^Never answered:' frozen.report | grep -qx '  chill'

# Its answer comes late. The dock's counts finish in order, so the next one's end is also this one's.
restart chill --forklift 5ms
"$PROGRAM" count store dock --wait 1m > next.report
"$PROGRAM" report store dock-6 > late.report
expect_complete next.report
expect_complete late.report

stop_all
if grep -v ': running$' stations.log; then exit 1; fi
