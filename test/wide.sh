#!/bin/sh
# Runs single transactions of 200,000 statements. Each command takes about a second, unless its time
# grows faster than the transaction does.
set -e

quickly() { timeout 40 "$PROGRAM" db "$@"; }

# Prints one line that has the statement for each customer, whose number takes the place of `&`.
for_all() { seq 200000 | sed "s/.*/$1;/" | tr -d '\n'; }

quickly init
for_all 'set order.&.a = &' | quickly load - > /dev/null
for_all 'set total.& = sum(order.&.*)' | quickly load - > /dev/null
test "$(quickly list total.4711)" = 'total.4711 = 4711'
