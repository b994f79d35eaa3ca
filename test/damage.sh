#!/bin/sh
# Changes a byte in both a sealed log and its index, which is then all that has those records.
set -e

"$PROGRAM" db init
seq 40000 | sed 's/.*/set k.& = &/' | "$PROGRAM" db load - > /dev/null
for file in db/000000000001.*; do
  printf X | dd of="$file" bs=1 seek=200000 conv=notrunc 2> /dev/null
done

blames_the_log() {
  status=0
  "$PROGRAM" db "$@" > output 2> complaint || status=$?
  cat complaint
  test "$status" -eq 3
  test ! -s output
  grep -q '^retract: 000000000001.log is damaged' complaint
  test "$(grep -c remove complaint)" -eq 0
}

test "$("$PROGRAM" db list k.1)" = 'k.1 = 1'
blames_the_log list
blames_the_log verify

# With the index gone, only the commands that need that segment are stopped.
rm db/000000000001.index
test "$("$PROGRAM" db run 'set new = 2')" = 'committed #40001'
test "$("$PROGRAM" db run 'get k.39999' | paste -s -d,)" = 'k.39999 = 39999,committed #40002'
blames_the_log list k.1
blames_the_log run 'get k.1'
blames_the_log verify
