#!/bin/sh
# Runs single transactions of 200,000 statements. Each command takes about a second, unless its time
# grows faster than the transaction does.
set -e

quickly() { timeout 40 "$PROGRAM" db "$@"; }

# Prints one line that has the statement for each customer, whose number takes the place of `&`.
for_all() { seq 200000 | sed "s/.*/$1;/" | tr -d '\n'; }

quickly init
for_all 'set order.&.a = &' | quickly load - > /dev/null
for_all 'set total.& = sum(order.&.*)' | quickly load - > /dev/null
test "$(quickly list total.4711)" = 'total.4711 = 4711'

# So it goes for each kind of statement, with a key and with a pattern.
while read -r statement; do
  echo "$statement"
  for_all "$statement" | quickly load - > /dev/null
done <<'END'
get total.&; get order.&.*
check total.& == count(order.&.*) * &
set order.&.b = total.&; set order.&.* = it + 1
delete total.&; delete order.&.*
END

# And for one long expression, and the short statements after it.
{ printf 'set all = 0'; for_all ' + sum(order.&.*) + count(total.&)' | tr -d ';'; printf ';'
  for_all 'set x = sum(all) + count(all)'; } | quickly load - > /dev/null

# And for the commands that read those transactions again.
quickly history order.4711.a > /dev/null
quickly show 5 > /dev/null
quickly undo 1 > /dev/null
quickly verify

# And for a redo, which runs them again.
quickly undo 1 --redo > preview
quickly undo 1 --redo --confirm "$(tail -n 1 preview | awk '{ print $NF }')" > /dev/null
quickly verify
