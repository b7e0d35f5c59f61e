#!/bin/sh
# Real stations all try to take back and dispatch the same pallets, while counts run and one station
# is frozen and killed.
. "$(dirname "$0")/helpers.sh"

lorry() {
  for _ in $(seq 40); do
    for pallet in P1 P2 P3; do book dispatch "$1" $pallet; done
    for pallet in P1 P2 P3; do book receive "$1" $pallet --returned; done
  done
}

# How often a label is under those of the last report's headings that match.
times_under() { awk -v RS= "/^($1)/" last.report | grep -o "$2" | wc -l; }

cat > plan << END
station dock P1 P2
station chill P3
station freezer
route dock freezer
route freezer chill
route chill dock
END
"$PROGRAM" init store plan
lorries=''
for name in dock chill freezer; do
  start $name --forklift 50ms
  lorry $name &
  lorries="$lorries $!"
done

# While the freezer is frozen, only a lorry can tell chill of the dock's count.
for round in $(seq 10); do
  kill -STOP "$freezer"
  code=0
  "$PROGRAM" count store dock --wait 200ms > frozen.report || code=$?
  case $code in 3) ;; 1 | 5) echo 'The dock was too busy to start the count.' ;; *) exit 1 ;; esac
  restart freezer --forklift 50ms
  "$PROGRAM" count store dock --wait 1m > $round.report
done
for each in $lorries; do wait "$each"; done

# Chill's first count has every booking since set-up.
"$PROGRAM" count store chill --wait 1m > last.report
for count in $(ls store/counts); do "$PROGRAM" report store "$count" > /dev/null; done
if grep -v ' [015]$' receive.codes dispatch.codes; then exit 1; fi
grep -q ' 0$' receive.codes

# Each confirmed booking is there once, and any other was one whose command couldn't tell.
check_booked() {
  [ "$3" -ge "$(grep -c "^$2 0" "$1.codes")" ]
  [ "$3" -le "$(grep -c "^$2 [05]" "$1.codes")" ]
}

for pallet in P1 P2 P3; do
  back=$(times_under Received $pallet)
  went=$(times_under Dispatched $pallet)
  listed=$(times_under 'At rest|In transit' $pallet)
  check_booked receive $pallet "$back"
  check_booked dispatch $pallet "$went"
  [ "$listed" -le 1 ]
  [ $((1 + back - went)) = "$listed" ]
done
