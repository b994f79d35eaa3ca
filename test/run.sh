#!/bin/sh
# Runs the built program, $PROGRAM, on a real disk. It starts in an empty folder.
set -e

"$PROGRAM" db init --segment-size 1000
"$PROGRAM" db run 'set counter = 0' > /dev/null

# Four processes add to one counter at the same time, and no update is lost.
for worker in 1 2 3 4; do
  for turn in $(seq 25); do "$PROGRAM" db run 'set counter = it + 1'; done > "worker$worker" &
done
wait
test "$("$PROGRAM" db list)" = 'counter = 100'
test "$(cat worker* | sort -u | wc -l)" -eq 100
