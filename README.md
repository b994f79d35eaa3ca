# retract

`retract` is a store of keys and values that can undo one old transaction, and keep the good work
that came after it. It's for the day when you find that someone ran a bad update on Tuesday, and
restoring Monday's backup would throw away everything since.

The store logs what every transaction read and wrote. When you name the bad one, it finds the
*dependents*, which are the later transactions that read something written by the bad one or by
another dependent. What they all wrote is *tainted*. It shows you a preview, and once you confirm
that, it appends one transaction that puts the records right, and lists the work that has to be
entered again. It can also run that work again for you.

## Undoing a mistake
Build the program with `stet build -o tmp/retract`, and put it on your PATH. Then run these examples
in order, in an empty folder. Only your times and confirmation codes will differ.

First make a store, and enter some work. Bob's update is the mistake. Cy's order depends on it, but
Ann's new price for jam doesn't.

```sh
retract shop init
retract shop run 'set price.tea = 3; set price.jam = 5' --by ann
retract shop run 'set price.* = it * 100' --by bob
retract shop run 'set order.1 = price.tea * 2' --by cy
retract shop run 'set price.jam = 6' --by ann
```
```text
committed #1
committed #2
committed #3
committed #4
```

Next, preview the undoing of #2. This changes nothing in the store.

```sh
retract shop undo 2 | tee preview.txt
```
```text
To undo: #2 2027-01-08T06:16:25Z by bob: set price.* = it * 100

Dependent transactions, which would have to be entered again: 1
  #3 2027-01-08T06:16:25Z by cy: set order.1 = price.tea * 2
    read price.tea from #2

Later transactions that overwrote a tainted record, and stay: 1
  #4 2027-01-08T06:16:25Z by ann: set price.jam = 6
    overwrote price.jam

Records that would change: 2
  order.1: 600 -> absent
  price.tea: 300 -> 3

Nothing has changed yet. To go ahead: undo 2 --confirm 98a426a7b9bb6430
```

To go ahead, confirm it with the code at the end of the preview. You can paste that code, or pick it
out as this does. If new transactions have changed the preview since you saw it, you're refused, and
have to look at it again.

```sh
code=$(tail -n 1 preview.txt | awk '{ print $NF }')
retract shop undo 2 --confirm "$code"
```
```text
committed #5, which undoes #2
Transactions to enter again: 1
  #3 2027-01-08T06:16:25Z by cy: set order.1 = price.tea * 2
```

Tea is back at 3, jam keeps its new price, and the order is gone until Cy enters it again.

```sh
retract shop list
```
```text
price.jam = 6
price.tea = 3
```

## Running the dependent work again
With `--redo`, the bad transaction is omitted, and each dependent's script runs again in its original
place. It sees the corrected records as they stood then, and its patterns match afresh. Later
surviving writes still win. A dependent that now rolls back, or that you name in `--skip`, is omitted
whole and counts as undone.

**A correction that you made by hand runs again too, unless you skip it.** This second store has the
same mistake, but #4 puts the price of jam right by dividing it.

```sh
retract cafe init
retract cafe load - <<'END'
set price.tea = 3; set price.jam = 5
set price.* = it * 100
set order.1 = price.tea * 2
set price.jam = it / 100
END
```
```text
committed #1
committed #2
committed #3
committed #4
```

If #4 ran again, it would divide the right price, and leave jam at 0. So skip it.

```sh
retract cafe undo 2 --redo --skip 4 | tee preview.txt
```
```text
To undo: #2 2027-01-08T06:16:25Z: set price.* = it * 100

Dependent transactions, which would be run again: 1
  #3 2027-01-08T06:16:25Z: set order.1 = price.tea * 2
    read price.tea from #2
    order.1: 600 -> 6

Dependent transactions, which would have to be entered again: 1
  #4 2027-01-08T06:16:25Z: set price.jam = it / 100
    read price.jam from #2
    skipped

Later transactions that overwrote a tainted record, and stay: 0

Records that would change: 2
  order.1: 600 -> 6
  price.tea: 300 -> 3

Nothing has changed yet. To go ahead: undo 2 --redo --skip 4 --confirm b79896e782d86cb7
```

Below each rerun are its writes that differ, with `unwritten` for a run that doesn't write that key.
Confirm it with the same `--redo` and `--skip`. That appends one transaction, and rewrites nothing.

```sh
code=$(tail -n 1 preview.txt | awk '{ print $NF }')
retract cafe undo 2 --redo --skip 4 --confirm "$code"
retract cafe list
```
```text
committed #5, which undoes #2
Transactions run again: 1
Transactions to enter again: 1
  #4 2027-01-08T06:16:25Z: set price.jam = it / 100
order.1 = 6
price.jam = 5
price.tea = 3
```

A transaction that was run again keeps its number, time and author. `log`, `show` and `history` mark
it `run again by #N`, and the last two give what it first read and wrote, and then what each rerun
did. It can be undone, be a dependent or be run again, and every later undo goes by its latest run.

## A shorter preview
With `--brief N`, each section keeps its full count, but lists only its first N entries, and then
says how many it left out. So do a rerun's differing writes, and a receipt's work to enter again.
`--brief 0` lists no entries. This asks what undoing the cafe's first transaction would do.

```sh
retract cafe undo 1 --brief 1
```
```text
To undo: #1 2027-01-08T06:16:25Z: set price.tea = 3; set price.jam = 5

Dependent transactions, which would have to be entered again: 1
  #3 2027-01-08T06:16:25Z: set order.1 = price.tea * 2
    read price.tea from #1

Later transactions that overwrote a tainted record, and stay: 0

Records that would change: 3
  order.1: 6 -> absent
  ... and 2 more

Nothing has changed yet. To go ahead: undo 1 --brief 1 --confirm 6bc78f87b093406d
```

`--brief` only changes what's printed. The code is that of the full preview, so it confirms with any
`--brief` or with none, and you're refused even if a new transaction only changes a part that was
left out. After a short receipt, `show` of the undo's number lists all the work to enter again.

## Commands
Each follows `retract STORE`, where STORE is a folder.

| Command | What it does |
|-|-|
| `init [--segment-size BYTES]` | Creates the store. A segment is sealed at 1 MiB by default |
| `run SCRIPT [--by NAME]` | Runs one transaction |
| `load FILE [--by NAME]` | Runs each line as a transaction, apart from blank lines and `#` comments. `-` is standard input |
| `list [PATTERN]` | Prints the current records |
| `log [FROM]` | Prints a line for each transaction |
| `show ID` | Prints what a transaction read and wrote. For an undo, it lists the work that was run again, and the work to enter again |
| `history KEY` | Prints the transactions that read or wrote a key |
| `undo ID [--redo [--skip ID,ID,...]] [--brief N]` | Previews an undo, with at most N entries in each list |
| `undo ID ... --confirm CODE [--by NAME]` | Does it, given the same `--redo` and `--skip`, unless the preview has changed. `--brief N` shortens its receipt |
| `verify` | Checks every file, runs the surviving transactions again, and compares the records |

The exit code is 1 if the store refuses, 2 if the request is malformed or names no store, and 3 if a
file is damaged or can't be read or written. It's malformed to repeat an option that takes a value,
so give all of `--skip`'s numbers in one list.

## Scripts
A script is statements with `;` between them, and it commits whole or not at all.

| Statement | Example |
|-|-|
| `get TARGET` | `get price.*` |
| `set TARGET = EXPRESSION` | `set stock.tea = it - 1`, where `it` is the record's value |
| `delete TARGET` | `delete order.17` |
| `check EXPRESSION OP EXPRESSION` | `check stock.tea >= 0` rolls back if it's false. OP is `==`, `!=`, `<`, `<=`, `>` or `>=` |

A target is a key, or a prefix and then `*`. A key starts with a letter or `_`, and may also have
digits and `. : / -`, so put spaces around an operator. An expression has 64-bit integers, `"texts"`,
keys, `sum(TARGET)`, `count(TARGET)`, `+ - * /` and parentheses.

Only what a script reads can be traced. If you look a price up and type it into a later script, the
store can't know, so name the key in the script that uses it.

### Slips
These make a script malformed. `run` and `load` exit with 2, give the line and column, and run nothing.
- **A `set` whose target ends in `*`, `-`, `/`, `:` or `.`, with `=` straight after it,** as in
  `set a*=2` or `set price.*=5`. To change a value, use `it`, as in `set a = it * 2`. If you meant
  that target, put a space before `=`, as in `set price.* =5`. `set a=1` and `set a=-1` are valid.
- **A statement's word that runs straight on into a key,** as in `delete_old`. `get*` and
  `check(a)<0` are valid.
- **One of these invisible characters, outside a quoted text:** U+00A0, U+00AD, U+1680, U+2000 to
  U+200B, U+202F, U+205F, U+2060, U+3000 and U+FEFF. The message names it. A load's comments and blank
  lines aren't scripts, and nor is a byte-order mark (U+FEFF) at the very start of its file.

**Any other typo that fits the grammar still commits.** `set stock.tae = 7` makes a new record.

A script that was committed before these rules keeps its meaning, and can be undone or run again.
If it made a key with an invisible character, patterns still match that key, and `list` and `history`
still take it, though a new script can't name it.

## Speed
With a million transactions (210 MB), a `get` took about 10 ms, and an undo with 64,000 dependents 2
s to preview and 2 s to confirm. A redo of 95,000 small scripts took 3 s for each, and left `get` as
quick. After it, `history`, an undo or `show` of a rerun takes 0.1 to 0.2 s longer, to read the
reruns. A redo can cost much more than this, as two of the limits below say.

## Limits
- **The loss of the latest commits can be missed, if damage follows a power cut.** A log that has
  lost its end is noticed because a file, `N.committed`, is named after the latest commit. That name
  isn't synced, so a power cut just after a commit, or a failed rename, can leave it behind until the
  next command that's able to write to the folder. If the log's end is also cut off or zeroed in that
  time, the transactions after N are gone with no error, even from `verify`. Nor can a store tell
  that its whole folder was put back to an older copy.
- **A file from another store, or from a copy that has since diverged, may be believed.** With an
  intact index that has the same transaction numbers, commands use the other store's values, and only
  `verify` reports it. So run `verify` after you put any file back. Even `verify` can miss another
  store's log, so check where a log came from.
- **Copying files over those of a store that's in use isn't safe.** Restore a backup by replacing
  the whole folder, as in `mv shop old; mv backup shop`. A command that's already running then
  carries on in `old`, or stops with 3 if its store was removed. Start no new one until the backup
  is all there.
- **A write loses its priority on a disk that refuses the lock on `settings`,** as NFS may. Commands
  still take turns safely, but those that only look can then keep a write waiting for as long as
  they overlap.
- **A redo costs about what its scripts first did, patterns included.** 100,000 dependents that each
  used `sum(order.*)` took 6 minutes to load, and 7 each to preview and to confirm. Other commands
  wait for a confirmation.
- **A large redo makes later undos and `history` cost seconds and gigabytes.** After one of 200 bulk
  updates over 100,000 records, the preview of an unrelated undo took 17 s and 7 GB.
- **`load` believes a last line that's cut short,** so `set price.tea = 1250` that's cut after `12`
  commits 12. **CR alone doesn't end a line,** so a file that has only those is all one line, and
  one comment if it starts with `#`.
- **A hard-linked copy isn't a separate store.** After `cp -al shop trial`, a write to one can change
  the other.
- **New files don't inherit permissions.** A new log or index gets what your umask allows, whatever
  the other files have. To keep a store private, restrict its folder.
- **No other files belong in the folder.** One that's named like a log can make a healthy log be
  called damaged. The store may be a symbolic link, but a file in it may not.

## What's proved, and what's tested
It's proved that an undo finds the right transactions and changes the right records, given what the
log says. That the files hold the right log, and that scripts work out the right values, is only
tested. `stet prove --thorough` checks the proofs, and `stet test --thorough --scripts` runs the
tests.

### Proved
These hold for any history, provided that what's read from the store's files is what was committed
(`Store.holds` in src/store.stet). A *replay* here applies the logged writes in order, and runs no
script. A transaction that was run again counts with its latest reads and writes, in its original
place.
- An undo's dependents are exactly the transactions that read a key whose latest write came from the
  bad one or another dependent. Each comes with such a read. Earlier undos, and the work that they
  undid, are left out (src/preview.stet).
- Of the later work that stays, an undo finds exactly the transactions that overwrote a record which
  came from the bad one or a dependent, each with all such keys.
- A plain undo changes exactly the records that differ in a replay without the bad transaction and
  its dependents. It leaves a record alone if its latest write stays. In that replay, the work that
  stays finds each key that it read as the same writer left it.
- A redo changes exactly the records that differ in a replay which has the reruns' writes, and omits
  the bad transaction and the other dependents. Only dependents are run again, and none that's
  skipped or was undone.
- After any mix of scripts, undos and redos, every record equals a replay of the transactions that
  aren't undone (src/replay.stet).
- Looking a key up in the store gives its latest value, whichever segment it's in (src/lookup.stet).

These hold with no such condition.
- In `run` and `load`, each key that a script looks up, by name or by pattern, is logged as a read,
  unless the script has already written that key itself. No other key is (src/workspace.stet).
- A confirmation works out the preview again, and only goes ahead if that has the code that you gave.
  It adds one transaction at most, which writes just that preview's changes, and records each
  dependent as run again or omitted, as the preview has it. That holds with or without `--brief`.
- An undo's receipt counts the work to enter again, and lists just that work. With `--brief N` it
  lists the first N entries, and says how many others there are, if any.
- A commit only succeeds once its bytes have been written and then synced, and no receipt is printed
  before the commit.

The compiler also checks that a store's files are only reached through an open folder, and never by
their paths (src/main.stet).

### Only tested
**Scripts.** Tests check that a script is parsed correctly, fetches the records that it needs, uses
no others and works out the right values, and that each line of a `load` sees what the lines before
it wrote. They check that slips are refused with their place, and that other scripts keep their
meaning. Old logs are tested on src/golden/old_store, which was written before slips were refused.

**Redos.** Tests check that a rerun sees the corrected records as they stood then, that it writes the
right values, and that its reads are logged, which later undos rely on. They check that a redo only
omits a dependent if it's skipped or rolls back, and that the other work would read the same after
it. So it's tested, and not proved, that every record is what running the scripts that aren't undone
would give. `verify` checks that for your own store.

**Previews.** Tests check that a preview prints the counts and entries that were worked out, and that
a short one has the full one's counts, first entries and code, and says how many it left out. They
check that its code is accepted, that you're refused once the preview has changed, and that the
refusal names the undo that you asked for. A code is 64 bits of the preview's SHA-256, so two
previews could share one, at odds of 1 in 2^64.

**The command line.** Tests check how it's read, including `--skip`, `--brief` and repeated options.
They also check what `list`, `log`, `show` and `history` print, a receipt's count of reruns, and the
examples on this page.

**Files and damage.** Tests check that logs and indexes are written, found and read back correctly,
which is the condition of the proofs above. The program checks checksums on every read of a file,
and checks that the newest log reaches the latest commit whenever it opens a store. It's tested that
this notices a damaged file, or a log that has lost its end, within the limits above. It's also
tested that the advice to remove an index loses no record, and that a damaged sealed log stops only
the commands that need it.

**Crashes.** Tests check that a kill, a power cut or a failing disk loses nothing that was
acknowledged or shown, and leaves no part of a transaction. They check that someone who may only read
a store can look at it, even after a crash. That's on a simulated disk, with writes denied and with a
read-only disk's answer.

**Commands that run at once.** Tests check that they take turns, that none waits for another's output
to be read, and that a write isn't kept out by commands that start to look after it. They check that
a command keeps to one folder, so that it never changes a store that takes the place of its own, and
what it acknowledged is in the store that was moved.

src/model.tests also compares the whole program with a model that runs the surviving history again,
and works out each preview for itself. Its histories have every kind of statement, rollbacks, loads,
overlapping undos and redos, skips, short previews, stale confirmations and indexes of many blocks.
