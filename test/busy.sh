#!/bin/sh
# Writes to a store while 32 loops keep looking at it. A write takes a fraction of a second, but is
# given longer, since other scripts share the machine.
set -e

"$PROGRAM" db init
seq 7000 | sed 's/.*/set order.& = &; set till = sum(till) + &/' | "$PROGRAM" db load - > /dev/null

trap 'touch stop; wait' EXIT
for looker in $(seq 32); do
  timeout 60 sh -c 'until test -e stop; do "$PROGRAM" db list till || echo failed; done' \
    > "seen$looker" &
done

sleep 1
for turn in 1 2 3; do timeout 10 "$PROGRAM" db run "set x = $turn"; done

touch stop
wait
test "$(sort -u seen*)" = 'till = 24503500'
