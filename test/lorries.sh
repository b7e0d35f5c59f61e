#!/bin/sh
# Real stations are all offered the same labels, while counts run and one is frozen and killed.
. "$(dirname "$0")/helpers.sh"

lorry() {
  for number in $(seq 100); do
    book receive "$1" "N$number"
    if [ $((number % 3)) = 0 ]; then book dispatch "$1" "N$number"; fi
  done
}

# The labels under those of a report's headings that match.
labels_under() { awk -v RS= "/^($1)/" "$2" | grep -o '[NP][0-9][0-9]*' | sort; }

cat > plan << END
station dock P1 P2
station chill P3
station freezer
route dock chill
route chill freezer
route freezer dock
END
"$PROGRAM" init store plan
lorries=''
for name in dock chill freezer; do
  start $name --forklift 20ms
  lorry $name &
  lorries="$lorries $!"
done

for round in $(seq 10); do
  kill -STOP "$freezer"
  code=0
  "$PROGRAM" count store chill --wait 200ms > frozen.report || code=$?
  [ $code != 4 ]
  restart freezer --forklift 20ms
  "$PROGRAM" count store chill --wait 1m > $round.report
done
for each in $lorries; do wait "$each"; done

# The dock's first count has every booking since set-up.
"$PROGRAM" count store dock --wait 1m > last.report
labels_under Received last.report > receive.labels
labels_under Dispatched last.report > dispatch.labels
[ -s receive.labels ]
[ -s dispatch.labels ]
for kind in receive dispatch; do
  if grep -v ' [015]$' $kind.codes; then exit 1; fi
  [ -z "$(uniq -d $kind.labels)" ]

  # Each confirmed booking is there once, and any other was one whose command couldn't tell.
  [ -z "$(sed -n 's/ 0$//p' $kind.codes | sort | comm -23 - $kind.labels)" ]
  [ -z "$(sed -n 's/ [05]$//p' $kind.codes | sort | comm -13 - $kind.labels)" ]
done

labels_under 'At rest|In transit' last.report > listed
seq -f 'P%g' 3 | sort - receive.labels | comm -23 - dispatch.labels | diff - listed

for report in [0-9]*.report; do
  count=$(sed -n '1s/^Count \(.*\):.*/\1/p' "$report")
  "$PROGRAM" report store "$count" | cmp "$report" -
done
