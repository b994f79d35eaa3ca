#!/bin/sh
# Kills the built program in the middle of a load, several times, on a real disk.
set -e

"$PROGRAM" db init --segment-size 20000
"$PROGRAM" db run 'set a = 0; set b = 0' > receipts
yes 'set a = it + 1; set b = it - 1' | head -n 100000 > work

for delay in 0.15 0.2 0.25 0.3 0.35; do
  timeout -s KILL "$delay" "$PROGRAM" db load work >> receipts || test $? -eq 137
  # No transaction is there in part, and none that was acknowledged is lost.
  "$PROGRAM" db run 'check a + b == 0' >> receipts
  test "$("$PROGRAM" db log | wc -l)" -ge "$(grep -c committed receipts)"
done

"$PROGRAM" db verify
