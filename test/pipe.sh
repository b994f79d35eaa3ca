#!/bin/sh
# Pipes the built program into other commands on the same store. Each output is too large for a pipe.
set -e

note=$(printf '%01000d' 0)
"$PROGRAM" db init
"$PROGRAM" db run 'set price = 300' > /dev/null
seq 3000 | sed "s/.*/set order.& = price * 2; set note.& = \"$note\"/" > orders
"$PROGRAM" db load orders > /dev/null

# The price is put right, and an order is entered again, as the undo's list is read.
code=$("$PROGRAM" db undo 1 | tail -n 1 | awk '{ print $NF }')
"$PROGRAM" db undo 1 --confirm "$code" | {
  read -r _ && read -r _ && read -r _ _ script
  timeout 20 "$PROGRAM" db run "set price = 3; $script"
  test "$(wc -l)" -eq 2999
}
test "$("$PROGRAM" db list 'order.*')" = 'order.1 = 6'

# Whatever the command, a reader that stalls holds up nobody else, and later gets all of the output.
stall() {
  echo "stalling $1"
  { set +e; "$PROGRAM" db "$@"; echo $? > status; } | {
    read -r first
    timeout 20 "$PROGRAM" db run 'set rival = sum(rival) + 1' > /dev/null
    { echo "$first"; cat; } > output
  }
  test "$(wc -c < output)" -gt 2000000
}

"$PROGRAM" db load orders > /dev/null
stall list
stall log
stall history price
stall show 3002
stall undo 3003
test "$(cat status)" -eq 0

stall run 'get note.*'
test "$(cat status) $(wc -l < output)" = '0 3001'

# These lines fill several segments, so the output stalls while there are more to run.
sed 's/$/; get note.1/' orders > reads
stall load reads
test "$(cat status) $(grep -c committed output)" = '0 3000'

echo 'check 0 == 1' >> reads
stall load reads 2> complaint
test "$(cat status) $(grep -c committed output)" = '1 3000'

test "$("$PROGRAM" db list rival)" = 'rival = 8'
