# Reviews

## 2027-01-08, at e8e5538
Two bugs, both where commands overlap. No undo, redo or short preview gave a wrong answer.

**Tried, on the built program:**
- 600 random histories with 8,785 undos and redos, against a new model that only runs scripts. It
  compared the previews, `--brief`, `--skip`, receipts, records and `history`.
- 5,519 kinds of damage to a store with a redo, each under nine commands: every byte changed, cut or
  zeroed, and files removed, doubled or swapped. Each answer was right or refused.
- Odd numbers, texts and paths, links, a store inside a store, closed or full output, a limit on file
  size, kills, six confirmations at once, and `list` piped into `load`.
- A redo of 300,000 dependents (5 s, short or full), and a store of 10,000 segments.

### Bug 1: a `load` erases the commits of a store that's restored while it runs
```sh
retract shop init; retract backup init
seq 100 | sed 's/.*/set good.& = 1/' | retract backup load - > /dev/null
{ seq 30000 | sed 's/.*/set k.& = 1;/' | tr -d '\n'; echo
  yes 'set n = sum(k.*)' | head -n 5000; } > work
retract shop load work > receipts &                # takes about 2 s
sleep 0.3; rm -r shop; cp -r backup shop
retract shop run 'set later = 1'                   # committed #101
wait; retract shop list later; retract shop list 'good.*'; retract shop verify
```
**Right:** `later` and the 100 `good` records are there, since what I was told is committed is never
lost or rewritten (NOTES.md, rule 5). The load could stop with 3, as it does if the folder is only
moved away.

**Seen:** the load exits with 0 and no message. Both lists are empty, and `verify` says
`ok: 5,001 transactions`. With `mv shop old; mv backup shop`, the 100 were in neither folder, in 5
tries of 5.

A load that has already sealed segments breaks the restored store instead. With 600,000 lines of
`set k.N = N` and that `mv` after 0.5 s, 7 tries of 10 acknowledged every line and exited with 0,
warning only about `N.committed`. `list` and `verify` then exited with 3, and the last 200,000 or so
weren't in `old` either.

### Bug 2: commands that only look can keep a write waiting for as long as they go on
```sh
retract busy init
seq 7000 | sed 's/.*/set order.& = &; set till = sum(till) + &/' | retract busy load - > /dev/null
for i in $(seq 32); do timeout 150 sh -c 'while retract busy list till; do :; done' > /dev/null & done
sleep 1; time retract busy run 'set x = 1'
```
**Right:** it commits within a second or so. Each command takes under 10 ms alone, and README.md says
that commands which run at once take turns.

**Seen,** on four cores: it took 149 s, and only got in when the readers stopped. After 10 s it said
`waiting for the lock on busy/: end the run that has it`. 16 readers also kept it out for all of
their 30 s, 12 for 7 to 18 s, and 8 for 1 to 2 s. With `--segment-size 67108864` and 200,000 such
lines, 6 readers kept it out for all of their 30 s. Nothing was lost.

### For the owner to decide
Each was tried, and could hurt a user.
1. **Should a second `--skip` be refused, or added to the first?** Only the last is read, with no
   warning. Load `set tea = 3; set jam = 5`, `set * = it * 100`, `set tea = it / 100` and
   `set jam = it / 100`. Then `undo 2 --redo --skip 3 --skip 4` runs #3 again, and leaves tea at 0.
   The full preview shows that, but `--brief 0` shows it only in the counts and the last line.
2. **Should `verify` notice another store's log?** NOTES.md says that such a file needn't be noticed
   "before `verify`", but `verify` can miss it too. Run `set a = 1` in one store and `set z = 999` in
   another, and copy the second's log over the first's. `list` gives only `z`, and `verify` says `ok`.
   So it does for a sealed log that comes with its index. One that comes alone is blamed on the
   healthy index, and passes once that's removed as advised. README.md now gives this limit.
3. **Should more invisible characters be slips?** U+200C and U+FE0F aren't on the list. With either
   after `stock`, `set stock = 7` makes a second record that `list` prints just like the first.
4. **Should an undo mention work that the mistake blocked?** After a bad `set stock = 0`, a sale with
   `check stock > 0` rolls back. No preview lists it, and `--redo` doesn't run it, as NOTES.md says.
5. **Is README.md's first limit worth a second sync?** With `N.committed` one behind and the log's
   last transaction cut off, `list` gives the older value and `verify` says `ok`.
