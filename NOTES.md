# Notes

## Open questions about the spec
None.

## Rules that must always hold
1. After any mix of undos and redos, every record is what running the scripts that aren't undone,
   once each, in their original order, would give.
2. My later work survives an undo, unless it read something tainted. With `--redo`, that survives
   too, unless I skip it or it now rolls back.
3. An undo does just what my preview showed or counted, with or without `--brief`. Every dependent
   is either run again or on the list of work to enter again, each count in a preview or a receipt is
   the true total, and a shortened list says how many it left out. If new transactions or other
   options change the preview, even in a part that was left out, its code is refused.
4. A transaction that was run again is live work. Every later undo goes by its latest reads and
   writes, in its original place, and work that was undone earlier stays undone.
5. What I was told is committed is never lost or rewritten, even by an undo or a redo. After a
   crash, any transaction is there whole or not at all, and a redo is one transaction. A command
   never changes a store that takes the place of the one it started on.
6. Whatever is already in my log means what it did when it was committed, even if it's run again.
7. If a file is damaged, I'm told so, and don't get a wrong answer, within README.md's first two
   limits.
8. A script with one of README.md's slips changes nothing, and I'm told where the slip is.
9. Following a message's advice never loses me a record, or leads to a different undo from the one
   I asked for.

## Other rules

### Scripts and loads
- Overflow, division by zero, arithmetic on a text and using a missing record roll back, but `sum`
  and `count` give 0 for a missing record. Division rounds toward zero.
- A bulk `set` works out all its new values before it writes any, and creates no records.
- A text can't hold a control character, and its only escapes are `\"` and `\\`. A key can't be `it`,
  and any printable character outside ASCII counts as a letter, unless it's a slip. So do the
  invisible U+200C and U+FE0F. Parentheses nest up to 199 deep.
- A malformed script gets one message. An invisible character is reported ahead of any other fault.
- Only a key can't touch a statement's word, so `check1<2` and `check-1<a` are valid.
- `load` runs nothing if any line is malformed. It stops at the first line that's rolled back, and
  the earlier ones stay committed.
- In a `load`, a line of nothing but Unicode spaces, such as U+00A0 or U+200B, is blank.

### What's logged
- A transaction that only reads is logged, and is listed as a dependent if it saw something tainted.
- A transaction that's rolled back isn't logged, so an undo doesn't list one that bad data blocked,
  and a redo doesn't run it.
- `list`, `log`, `show`, `history`, `verify` and a preview aren't transactions, and aren't logged.
- History is never discarded, so a store only grows.

### What an undo takes with it
- A transaction depends on whoever last wrote what it read, unless it wrote that itself. Values
  aren't compared, so writing the same value taints a record.
- A pattern such as `price.*` reads every key that it could match, whether or not it has a record.
- Whoever reads a value that an undo restored depends on the transaction that it came from.
- A dependent is omitted or run again whole, including its writes that had nothing to do with the
  tainted read.
- A redo has the same dependents as a plain undo. One that only reads, or that writes the same
  values again, is still run again and marked, and so is whoever read from it.
- An undo can't be undone, with or without `--redo`, so the way back is to enter the work again. Nor
  can a transaction be undone twice, whether it was the bad one or an omitted dependent.
- A new transaction that leaves the full preview as it was doesn't stop a confirmation.

### Options and output
- An ID, or a number in `--skip`, is malformed if it doesn't fit in 64 bits. The N of `--brief` has
  no sign, so it goes up to 18446744073709551615.
- A preview's last line has `--skip` in order and without repeats, `--brief` without leading zeros,
  and never `--by`. A stale confirmation's message names the same command, less `--confirm CODE`.
- A redo's preview compares a dependent's new writes with those of its latest run. What a rerun's
  `get` finds is never printed.
- A redo's line in `log` is that of any undo, and counts only the dependents that it omitted. Why
  each was omitted is only in the preview.
- In `show` and `history`, what a rerun did is indented below its mark. `history` gives all of a
  transaction's marks, even for a rerun that didn't touch the key.

### Commands that run at once
- Other commands wait while one is writing, and that includes the whole of a `load`. They never wait
  for its output to be read, so a command can be piped into others on the same store.
- A `load` keeps its unread receipts in memory. If its output is closed, it still runs to its end.
- A write waits for the commands that were already looking, and later ones wait for it. Those still
  run side by side. Several writes that are waiting go in no fixed order.
- An `init` is refused at once if there's already a store, even one that's in use.
- A command keeps to the folder that had the store's name when it started, which for a `load` is
  before it reads its input. It only notices that folder's removal once it needs a file.

### Crashes
- A command that's killed, or exits with 3, may have committed work that it didn't acknowledge. So
  look at `log` before repeating it. What `log` shows is as safe as what a receipt acknowledged.
- For that, the first command after a crash may replace the newest log with a copy, even if it only
  looks. Without the room or the permission it just syncs the log, which isn't enough if the disk
  has failed a sync of it before.
- Someone who may only read a store, or has it on a read-only disk, can look at it, even after a
  crash. A `run` exits with 3.

### Damage
- An index file may be removed if its log is sound. Reads then use that log, and the next write
  makes the index again. If the log can't be read, the write goes ahead without it, and is silent.
- I'm only told to remove a damaged index if its log can be read to its end, and agrees with the
  index's intact blocks. If the log is damaged, that's what is named. If they disagree, I'm told to
  keep both, since either may be from another store.
- A store whose newest log has lost committed transactions refuses every command, until that log is
  restored or its `N.committed` file is removed. After a removal, their numbers are used again.
- A store that has an index without its log refuses every command too. Other damage to a sealed
  segment only stops the commands that read the damaged part, and `verify`.
- `verify` runs only a live transaction's latest run again. Its earlier runs, like undone work, are
  checked by their checksums and indexes.
- A folder that has lost its `settings` isn't a store until `init` is run, which keeps its history.
