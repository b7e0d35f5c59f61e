#!/bin/sh
# An empty folder keeps its group and mode, and all that's made in it is as any new file would be.
# This needs the real kernel, since the simulated disk doesn't pass a folder's setgid bit on.
. "$(dirname "$0")/helpers.sh"

access() { find "$@" -printf '%y %m %G\n' | sort -u; }

printf 'station dock P1\nstation chill\nroute dock chill\nroute chill dock\n' > plan
for mask in 002 022 077; do
  for mode in 700 775 1777 2700 2750 2775 3777; do
    umask $mask
    store=store-$mask-$mode
    mkdir $store

    # Root may give it any group. Other users try each of theirs, and may only have their own.
    for group in $(id -G) 4242; do chgrp "$group" $store 2> /dev/null || true; done
    chmod $mode $store
    prepared=$(access $store)

    "$PROGRAM" init $store plan
    for name in dock chill; do start $name; done
    "$PROGRAM" count $store dock --wait 1m > report
    stop_all

    [ "$(access $store -maxdepth 0)" = "$prepared" ]
    access $store -mindepth 1 > found
    mkdir $store/plain
    touch $store/plain/file
    access $store/plain | diff - found
  done
done
