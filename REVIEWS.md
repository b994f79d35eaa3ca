# Reviews

## 2027-01-08, at e8e5538
Two bugs, both where commands overlap. No undo, redo or short preview gave a wrong answer.

**Tried, on the built program:**
- 600 random histories with 8,785 undos and redos, against a new model that only runs scripts. It
  compared the previews, `--brief`, `--skip`, receipts, records and `history`.
- 5,519 kinds of damage to a store with a redo, each under nine commands: every byte changed, cut or
  zeroed, and files removed, doubled or swapped. Each answer was right or refused.
- Odd numbers, texts and paths, links, a store inside a store, closed or full output, a limit on file
  size, kills, six confirmations at once, and `list` piped into `load`.
- A redo of 300,000 dependents (5 s, short or full), and a store of 10,000 segments.

### Bug 1: a `load` erases the commits of a store that's restored while it runs
```sh
retract shop init; retract backup init
seq 100 | sed 's/.*/set good.& = 1/' | retract backup load - > /dev/null
{ seq 30000 | sed 's/.*/set k.& = 1;/' | tr -d '\n'; echo
  yes 'set n = sum(k.*)' | head -n 5000; } > work
retract shop load work > receipts &                # takes about 2 s
sleep 0.3; rm -r shop; cp -r backup shop
retract shop run 'set later = 1'                   # committed #101
wait; retract shop list later; retract shop list 'good.*'; retract shop verify
```
**Right:** `later` and the 100 `good` records are there, since what I was told is committed is never
lost or rewritten (NOTES.md, rule 5). The load could stop with 3, as it does if the folder is only
moved away.

**Seen:** the load exits with 0 and no message. Both lists are empty, and `verify` says
`ok: 5,001 transactions`. With `mv shop old; mv backup shop`, the 100 were in neither folder, in 5
tries of 5.

A load that has already sealed segments breaks the restored store instead. With 600,000 lines of
`set k.N = N` and that `mv` after 0.5 s, 7 tries of 10 acknowledged every line and exited with 0,
warning only about `N.committed`. `list` and `verify` then exited with 3, and the last 200,000 or so
weren't in `old` either.

### Bug 2: commands that only look can keep a write waiting for as long as they go on
```sh
retract busy init
seq 7000 | sed 's/.*/set order.& = &; set till = sum(till) + &/' | retract busy load - > /dev/null
for i in $(seq 32); do timeout 150 sh -c 'while retract busy list till; do :; done' > /dev/null & done
sleep 1; time retract busy run 'set x = 1'
```
**Right:** it commits within a second or so. Each command takes under 10 ms alone, and README.md says
that commands which run at once take turns.

**Seen,** on four cores: it took 149 s, and only got in when the readers stopped. After 10 s it said
`waiting for the lock on busy/: end the run that has it`. 16 readers also kept it out for all of
their 30 s, 12 for 7 to 18 s, and 8 for 1 to 2 s. With `--segment-size 67108864` and 200,000 such
lines, 6 readers kept it out for all of their 30 s. Nothing was lost.

### For the owner to decide
Each was tried, and could hurt a user.
1. **Should a second `--skip` be refused, or added to the first?** Only the last is read, with no
   warning. Load `set tea = 3; set jam = 5`, `set * = it * 100`, `set tea = it / 100` and
   `set jam = it / 100`. Then `undo 2 --redo --skip 3 --skip 4` runs #3 again, and leaves tea at 0.
   The full preview shows that, but `--brief 0` shows it only in the counts and the last line.
2. **Should `verify` notice another store's log?** NOTES.md says that such a file needn't be noticed
   "before `verify`", but `verify` can miss it too. Run `set a = 1` in one store and `set z = 999` in
   another, and copy the second's log over the first's. `list` gives only `z`, and `verify` says `ok`.
   So it does for a sealed log that comes with its index. One that comes alone is blamed on the
   healthy index, and passes once that's removed as advised. README.md now gives this limit.
3. **Should more invisible characters be slips?** U+200C and U+FE0F aren't on the list. With either
   after `stock`, `set stock = 7` makes a second record that `list` prints just like the first.
4. **Should an undo mention work that the mistake blocked?** After a bad `set stock = 0`, a sale with
   `check stock > 0` rolls back. No preview lists it, and `--redo` doesn't run it, as NOTES.md says.
5. **Is README.md's first limit worth a second sync?** With `N.committed` one behind and the log's
   last transaction cut off, `list` gives the older value and `verify` says `ok`.

## 2027-01-08, a second review, at 10dce7d
Two more bugs: advice that loses records, and a slow redo. No command gave a wrong value. The code
hasn't changed since the review above, so its bugs are still open.

**Tried, on the built program:**
- 5,110 faults put into real system calls with `strace`: a disk error, a full disk, an interruption,
  Ctrl-C or a kill, at each open, read, write, sync, rename and lock of six commands, on a sound store
  and a crashed one. Nothing acknowledged was lost, and `verify` and the next write always passed.
- 30,000 random scripts, a third of them malformed, against a new parser and evaluator.
- 1.1 million Unicode characters, each as a key and a text, through a load, a redo and `verify`.
- Seven callers at once for a minute, who made 8,651 transfers and 2,261 undos and redos. The money
  always added up.
- A 2.3 GB transaction, a 100 KB key, 199 parentheses in a redo, odd command lines, loads from pipes,
  non-blocking input and output, and signals while output is blocked.

### Bug 1: the advice to remove an index loses records and stops every write, if its log is damaged too
```sh
retract shop init
seq 40000 | sed 's/.*/set k.& = &/' | retract shop load - > /dev/null
for f in shop/000000000001.*; do printf X | dd of=$f bs=1 seek=200000 conv=notrunc; done
retract shop list k.1; retract shop run 'set new = 1'    # both work
retract shop list        # ...index is damaged: it doesn't match its log; remove it, and it's made again
rm shop/000000000001.index
retract shop list k.1; retract shop run 'set new = 2'
```
**Right:** I'm not told to remove an index that can't be made again, since it's then the only readable
copy of those records. And `set new = 2` commits, since NOTES.md says that an index may be removed,
and that damage to a sealed segment only stops the commands that read the damaged part.

**Seen:** before the `rm`, 277 of 280 sampled records could be read. After it, that segment's 13,201
records can't be, and both commands exit with 3: `000000000001.log is damaged`. So does a `get` of a
healthy record. Removing that log doesn't help, nor does `init`, so without a backup the store takes
no more writes. It does take a bad byte in each of the two files, and `verify` would have named the log.

### Bug 2: a redo of 100,000 dependents takes 14 minutes, if they keep a total with `sum`
```sh
retract shop init
{ echo 'set price = 3'; echo 'set price = 300'
  seq 100000 | sed 's/.*/set order.& = price; set takings = sum(order.*)/'; } > work
retract shop load work > /dev/null
time retract shop undo 2 --redo --brief 0                # and then the command that it gives
```
**Right:** seconds. The redo's ticket (TICKET.md at ed0d9c8) says "With 100,000 dependents, previewing
and confirming should take seconds", and README.md gives 3 s each for 95,000, with no word on patterns.

**Seen,** on four cores, with other tests running for part of the time: 409 s to preview and 412 s to
confirm. A `list price` waited 410 s for that confirmation. The load took 356 s, and `verify` 273 s
alone. A plain undo's preview took 0.3 s, and the total was right. With `count(order.*)`, a preview of
just 20,000 took 9 s.

### For the owner to decide
Each was tried, and could hurt a user.
1. **May one large redo make later undos and `history` cost gigabytes?** Load 100,000 prices, and then
   200 lines of `set price.* = it + 1`, which takes 83 MB. A redo of the first update takes 61 s and
   8.5 GB to preview, even with `--brief 0`, and 9.8 GB to confirm. After it, the preview for an
   unrelated `set note = 1` takes 17 s and 7.3 GB, up from 0.04 s and 24 MB. `history note` takes 4 GB.
2. **Should a pattern depend on values that it never uses?** After a bad `set price.* = it * 100`,
   `delete price.old.*` is a dependent, though it would have deleted the same keys. So a plain undo
   brings those records back. NOTES.md has this rule, and the full preview shows it.
3. **Should `load` question a file that's cut short, or that ends its lines with CR alone?** A last
   line of `set price.tea = 1250` that's cut after `12` commits 12. And
   `printf '# sales\rset a = 1\r'` is all one comment, so it runs nothing, and exits with 0.
4. **Should a copy that's made with hard links be safe to write?** After `cp -al shop trial`, an undo
   that's confirmed in `trial` is also done in `shop`, where `verify` says `ok`.
5. **Should new files be as private as the old ones?** After `chmod 600 shop/*`, the next seal makes
   an index with that log's values, and a new log, both with mode 644.
6. **Should a stray file be named as such?** One like `shop/202701081200.log`, from output that's
   saved under the date and time, makes `list` and `verify` call the healthy `000000000001.log`
   damaged. Someone might then put an older backup in its place. Removing the stray file is enough.
