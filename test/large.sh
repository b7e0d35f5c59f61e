#!/bin/sh
# Counts 200,000 pallets at 20 busy stations.
set -eu

stations=''
trap 'kill $stations 2> /dev/null || true; wait' EXIT

awk 'BEGIN {
  for (pallet = 0; pallet < 200000; pallet++) print "station s" pallet % 20, "P" pallet
  for (from = 0; from < 20; from++) {
    print "route s" from, "s" (from + 1) % 20
    print "route s" from, "s" (from + 7) % 20
  }
}' > plan
"$PROGRAM" init store plan
for number in $(seq 0 19); do
  "$PROGRAM" station store "s$number" --forklift 100ms &
  stations="$stations $!"
done

"$PROGRAM" count store s0 --wait 2m > report
grep -o 'P[0-9][0-9]*' plan | sort > expected
grep -o 'P[0-9][0-9]*' report | sort | cmp expected -
