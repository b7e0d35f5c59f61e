#!/bin/sh
# Runs the built program, $PROGRAM, in an empty folder.
set -eu

printf 'station dock P1 P2\nstation freezer\nroute dock freezer\nroute freezer dock\n' > plan
"$PROGRAM" init store plan
"$PROGRAM" status store | grep -q 'dock.*: P1 P2$'
