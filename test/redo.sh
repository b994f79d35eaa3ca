#!/bin/sh
# Runs over 100,000 dependents again, twice, and then undoes some of them. Each time, it compares
# every record with those of a new store that's given only the scripts that aren't undone. A command
# takes a few seconds, unless its time grows faster than the history does.
set -e

quickly() { timeout 40 "$PROGRAM" db "$@"; }

# Line N is transaction N. The mistakes are 1002 and 1003, and the till carries the taint to every sale.
awk 'BEGIN {
  for (i = 0; i < 1000; i++) print "set price." i % 10 "." i " = 10; set stock." i " = 1000"
  print "set till = 0"
  print "set price.3.* = it * 100"
  print "set till = it + 5000"
  for (n = 0; n < 120000; n++) {
    seed = (seed * 75 + 74) % 65537
    i = seed % 1000
    price = "price." i % 10 "." i
    if (n % 7 == 0) print "set " price " = " n
    else print "set order." n " = " price " * 2; set stock." i " = it - 2; set till = it + order." n
  }
}' > work
quickly init
quickly load work > /dev/null

undo() {
  quickly undo "$@" > preview
  quickly $(tail -n 1 preview | sed 's/.*To go ahead: //') > receipt
}

# Takes a sed script that deletes the undone lines.
compare() {
  rm -rf clean.db
  "$PROGRAM" clean.db init
  sed "$1" work | "$PROGRAM" clean.db load - > /dev/null
  "$PROGRAM" clean.db list > expected
  quickly list | cmp - expected
}

quickly undo 1002 --redo --skip 5002 --brief 2 > short
undo 1002 --redo --skip 5002
test "$(sed -n 's/^Transactions run again: //p' receipt)" -gt 100000
test "$(grep -c '^  #' receipt)" -eq 1
compare '1002d; 5002d'

# The short preview fits on a screen, and has the full one's counts and its code.
headings() { grep -v '^  ' "$1" | sed 's/ --brief 2//'; }
test "$(wc -l < short)" -le 40
test "$(headings short)" = "$(headings preview)"
grep -qx "  \.\.\. and $(($(sed -n 's/^Transactions run again: //p' receipt) - 2)) more" short

# A get stays quick, since it doesn't read the reruns. They're in the last sealed log.
redo_log=$(ls db/*.log | tail -n 2 | head -n 1)
mv "$redo_log" kept.log
: > "$redo_log"
test "$(quickly run 'get stock.1' | head -n 1)" = "$(grep '^stock.1 ' expected)"
mv kept.log "$redo_log"

undo 1003 --redo
compare '1002,1003d; 5002d'

cp -R db brief.db
undo 60001
compare '1002,1003d; 5002d; 60001,${ /order/d; }'

# In a copy, the same undo with --brief has a short receipt, and logs the same apart from its time.
"$PROGRAM" brief.db undo 60001 --brief 2 > short
"$PROGRAM" brief.db $(tail -n 1 short | sed 's/.*To go ahead: //') > short_receipt
{ head -n 4 receipt; echo "  ... and $(($(grep -c '^  #' receipt) - 2)) more"; } | cmp - short_receipt
id=$(sed -n 's/^committed #\([0-9]*\).*/\1/p' receipt)
quickly show "$id" | sed 1d > logged
"$PROGRAM" brief.db show "$id" | sed 1d | cmp - logged
quickly verify
