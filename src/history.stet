// The words in which claims talk about a store's history: the list of all its transactions, with
// the oldest first. They're written from the spec, and no code uses them.
import ./index { Version }
import ./records { Value }
import ./transaction { Footprint, Reruns, Transaction, has_read }

pub spec fn is_numbered(history: [Transaction]) -> Bool {
  every at in 0..history.size { history[at].id == at + 1 }
}

// What the transaction with this number wrote to a key.
pub spec fn written(history: [Transaction], id: Int, key: Str) -> Value? {
  if 1 <= id <= history.size { history[id - 1].footprint.writes.get(key) } else { none }
}

// Who wrote a key last, of the transactions up to `upto` that aren't left out. It's 0 for nobody.
pub spec fn writer(history: [Transaction], left_out: [Int], key: Str, upto: Int) -> Int {
  opaque

  claim result == 0
    or (1 <= result <= upto
      and not left_out.has(result)
      and written(history, result, key) is not none)
  claim every id in result + 1..=upto { left_out.has(id) or written(history, id, key) is none }

  if upto <= 0 { return 0 }
  if not left_out.has(upto) and written(history, upto, key) is not none { return upto }
  writer(history, left_out, key, upto - 1)
}

// A key's record after the transactions up to `upto`, in a replay that leaves some out.
pub spec fn record(history: [Transaction], left_out: [Int], key: Str, upto: Int) -> Value {
  written(history, writer(history, left_out, key, upto), key) else :absent
}

// Whether `found` is the write that gives that record, or none if there's no such write.
pub spec fn is_version(
  found: Version?,
  history: [Transaction],
  left_out: [Int],
  key: Str,
  upto: Int,
) -> Bool {
  id = writer(history, left_out, key, upto)
  if found is some(version) {
    version.id == id and written(history, id, key) == version.value
  } else {
    id == 0
  }
}

// Whether a transaction is an undo, or was omitted by one. A replay runs all the others.
pub spec fn is_retracted(history: [Transaction], id: Int) -> Bool {
  any each in history { retracts(each, id) }
}

pub spec fn retracts(transaction: Transaction, id: Int) -> Bool {
  transaction.action.as_undo() is some(undo)
    and (id == transaction.id or id == undo.bad or undo.omitted_dependents.has(id))
}

pub spec fn retracted(history: [Transaction]) -> [Int] {
  opaque

  claim every id: Int { result.has(id) == is_retracted(history, id) }

  history.flat_map(each => if each.action is :undo(undo) | :redo(undo, _) {
    [each.id, undo.bad] + undo.omitted_dependents
  } else {
    []
  })
}

// Whose write of a key the transaction with this number found there. An undo only restores what
// surviving transactions wrote, so it's one of those, or 0 for nobody.
pub spec fn source(history: [Transaction], id: Int, key: Str) -> Int {
  writer(history, retracted(history), key, id - 1)
}

pub spec fn was_read(history: [Transaction], id: Int, key: Str) -> Bool {
  1 <= id <= history.size and has_read(history[id - 1].footprint, key)
}

// What a transaction read and wrote when it was last run again, of the redos after number `since`.
pub spec fn latest_rerun(logged: [Transaction], id: Int, since: Int) -> Footprint? {
  decreases logged.size - since

  if not (0 <= since < logged.size) { return none }
  latest_rerun(logged, id, since + 1) else logged[since].action.rerun_of(id)
}

// Whether `revised` is `first`, with the reads and writes of its rerun if it has one.
pub spec fn is_revised(revised: Transaction, first: Transaction, rerun: Footprint?) -> Bool {
  identical(revised, Transaction { ..first, footprint: rerun else first.footprint })
}

// Whether `revised` is `history` with these reruns, each in its transaction's original place.
pub spec fn is_revision(revised: [Transaction], history: [Transaction], reruns: Reruns) -> Bool {
  revised.size == history.size
    and every at in 0..history.size { is_revised(revised[at], history[at], reruns.get(at + 1)) }
}

// Whether `history` is the log with each transaction's latest reads and writes. An undo goes by
// this.
pub spec fn is_as_last_run(history: [Transaction], logged: [Transaction]) -> Bool {
  history.size == logged.size and every at in 0..logged.size {
    is_revised(history[at], logged[at], latest_rerun(logged, at + 1, 0))
  }
}

pub proof fn a_revision_retracts_the_same(
  revised: [Transaction],
  history: [Transaction],
  reruns: Reruns,
) {
  require is_revision(revised, history, reruns)
  claim is_numbered(revised) == is_numbered(history)
  claim every id: Int { is_retracted(revised, id) == is_retracted(history, id) }
}
