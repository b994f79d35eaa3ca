# Notes

## Open questions about the spec
- **Can an undo be undone?** The spec doesn't say, so it's refused. Later transactions have built on
  the restored values, so the way back is to enter the work again.
- **Does a bulk statement depend on records that it didn't see?** It's taken to, since a bad delete
  changes a later sum as much as a bad update does. A pattern such as `price.*` counts as a read of
  every key that it could match, whether or not there's such a record.
- **Does writing the same value taint a record?** It's taken to. A transaction depends on whoever
  last wrote what it read, and values aren't compared.

## Rules that must always hold
1. After an undo, every record is what it would be if the bad transaction and those that depended on
   it had never run, and all the others had.
2. My later work survives an undo, unless it read something tainted.
3. If an undo takes my work away, it's on the list of work to enter again.
4. Nothing is undone but what I saw in the preview. If new transactions have changed the preview,
   my confirmation is refused.
5. A transaction that I was told is committed is never lost or rewritten, even by an undo. After a
   crash, any transaction is there whole or not at all.
6. If a file is damaged, I'm told so, and don't get a wrong answer.
