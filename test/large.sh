#!/bin/sh
# Counts 200,000 pallets at 20 busy stations.
. "$(dirname "$0")/helpers.sh"

awk 'BEGIN {
  for (pallet = 0; pallet < 200000; pallet++) print "station s" pallet % 20, "P" pallet
  for (from = 0; from < 20; from++) {
    print "route s" from, "s" (from + 1) % 20
    print "route s" from, "s" (from + 7) % 20
  }
}' > plan
"$PROGRAM" init store plan
for number in $(seq 0 19); do start "s$number" --forklift 100ms; done

"$PROGRAM" count store s0 --wait 2m > report
grep -o 'P[0-9][0-9]*' plan | sort > expected
grep -o 'P[0-9][0-9]*' report | sort | cmp expected -
