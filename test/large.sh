#!/bin/sh
# Undoes a bulk update that's 400,000 transactions old, and compares every record with those of a
# second store that never saw it, or the work that depended on it.
set -e

# Prints the day's work. With `clean=1`, it leaves out the mistake and what depends on it.
work() {
  awk -v clean="$1" 'BEGIN {
    items = 50000
    for (i = 0; i < items; i++) print "set price." i % 10 "." i " = 10; set stock." i " = 1000"
    if (!clean) print "set price.3.* = it * 1000000 / count(price.3.*)"
    for (i = 3; i < items; i += 10) bad_price[i] = 1

    for (n = 0; n < 400000; n++) {
      seed = (seed * 75 + 74) % 65537
      i = seed % items
      price = "price." i % 10 "." i
      if (n % 7 == 0) {
        tainted = bad_price[i] = 0
        line = "set " price " = " n
      } else if (n % 2 == 0) {
        tainted = bad_stock[i] = bad_price[i] || bad_stock[i]
        line = "set order." n " = " price " * 2; set stock." i " = it - 2"
      } else {
        tainted = bad_stock[i]
        line = "set stock." i " = it + 5"
      }
      if (!clean || !tainted) print line
    }
  }'
}

work 0 > all
work 1 > clean
for name in all clean; do
  "$PROGRAM" "$name.db" init
  "$PROGRAM" "$name.db" load "$name" > /dev/null
done
test -f all.db/000000000001.index

code=$("$PROGRAM" all.db undo 50001 | tail -n 1 | awk '{ print $NF }')
"$PROGRAM" all.db undo 50001 --confirm "$code" > receipt
dependents=$(($(wc -l < all) - $(wc -l < clean) - 1))
test "$dependents" -gt 10000
test "$(grep -c '^  #' receipt)" -eq "$dependents"

"$PROGRAM" all.db list > undone
"$PROGRAM" clean.db list > expected
cmp undone expected
"$PROGRAM" all.db verify
