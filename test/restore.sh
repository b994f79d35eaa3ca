#!/bin/sh
# Restores a backup in the middle of a load, on a real disk.
set -e

"$PROGRAM" backup init
seq 100 | sed 's/.*/set good.& = 1/' | "$PROGRAM" backup load - > /dev/null
mkfifo input

# Loads `work` into a new shop, and restores the backup once this command has put that shop away.
restore_after() {
  rm -rf shop old restored
  "$PROGRAM" shop init
  "$PROGRAM" shop load - < input > receipts &
  load=$!

  # This is more than a pipe holds, so the load has started by the time it's all sent.
  cat work > input
  sleep 0.5

  # The load is stopped meanwhile, so that it can't add a file to a folder that's being removed.
  kill -s STOP "$load" || true
  "$@"
  cp -r backup shop
  kill -s CONT "$load" || true
  test "$("$PROGRAM" shop run 'set later = 1')" = 'committed #101'
  cp -r shop restored

  status=0
  wait "$load" || status=$?
  diff -r restored shop
  test "$("$PROGRAM" shop list | wc -l)" -eq 101
  "$PROGRAM" shop verify
}

{
  seq 30000 | sed 's/.*/set k.& = 1;/' | tr -d '\n'
  echo
  yes 'set n = sum(k.*)' | head -n 5000
} > work
restore_after rm -r shop
# Only a load that had already committed all its lines can have succeeded.
test "$status" -eq 3 || test "$status $(wc -l < receipts)" = '0 5001'

seq 600000 | sed 's/.*/set k.& = &/' > work
restore_after mv shop old
test "$status $(wc -l < receipts) $("$PROGRAM" old list | wc -l)" = '0 600000 600000'
"$PROGRAM" old verify
