#!/bin/sh
# Pipes the built program into other commands on the same store. Each output is too large for a pipe.
set -e

note=$(printf '%01000d' 0)
"$PROGRAM" db init
"$PROGRAM" db run 'set price = 300' > /dev/null
seq 3000 | sed "s/.*/set order.& = price * 2; set note.& = \"$note\"/" > orders
"$PROGRAM" db load orders > /dev/null

# The price is put right, and an order is entered again, as the undo's list is read.
code=$("$PROGRAM" db undo 1 | tail -n 1 | awk '{ print $NF }')
"$PROGRAM" db undo 1 --confirm "$code" | {
  read -r _ && read -r _ && read -r _ _ script
  timeout 20 "$PROGRAM" db run "set price = 3; $script"
  test "$(wc -l)" -eq 2999
}
test "$("$PROGRAM" db list 'order.*')" = 'order.1 = 6'
