// The spec's main rule, proved for any history: after an undo, every record equals a replay that
// omits exactly the bad transaction and those that depended on it, or has their reruns in their
// places. There's no code here.
//
// `logged` is what the logs hold, and `history` is that with each transaction's latest run.
import ./history {
  a_revision_retracts_the_same, is_as_last_run, is_retracted, latest_rerun, record, retracted,
  retracts, source, was_read, writer, written,
}
import ./preview { Preview }
import ./transaction { Transaction }

// Whether each record, as all the writes in the log leave it, is that of a replay of the survivors.
spec fn equals_its_replay(logged: [Transaction], history: [Transaction]) -> Bool {
  is_as_last_run(history, logged)
    and (every id: Int {
      if id > history.size {
        not is_retracted(history, id) and latest_rerun(logged, id, 0) is none
      }
    })
    and every key: Text {
      record(logged, [], key, history.size)
        == record(history, retracted(history), key, history.size)
    }
}

pub proof fn a_new_store_equals_its_replay() { claim equals_its_replay([], []) }

pub proof fn a_script_keeps_the_replay(
  logged: [Transaction],
  history: [Transaction],
  next: Transaction,
) {
  require equals_its_replay(logged, history), next.action is :script(_)
  claim equals_its_replay(logged + [next], history + [next])

  spec after = history + [next]
  prove every id: Int { is_retracted(after, id) == is_retracted(history, id) }
  prove every key: Text {
    record(logged + [next], [], key, after.size) == record(after, retracted(after), key, after.size)
  } by {
    appends(logged, next, [], [], key)
    appends(history, next, retracted(history), retracted(after), key)
  }
}

// `Preview.of` and `commands.confirm` claim what this requires of the preview and of `next`.
pub proof fn an_undo_gives_the_replay(
  logged: [Transaction],
  history: [Transaction],
  preview: Preview,
  next: Transaction,
) {
  require equals_its_replay(logged, history), preview.is_exact(history)
  require next.id == history.size + 1, preview.is_done_by(next.action, next.footprint)

  spec after = history + [next]

  claim every key: Text {
    record(logged + [next], [], key, after.size)
      == record(history, preview.left_out(history), key, history.size)
  }

  // It retracts nothing else, and so the same goes for the next undo.
  claim every id: Int {
    is_retracted(after, id) == (preview.left_out(history).has(id) or id == next.id)
  }

  claim equals_its_replay(logged + [next], after)

  appends_reruns(logged, next, 0)
  prove every id: Int {
    is_retracted(after, id) == (preview.left_out(history).has(id) or id == next.id)
  }

  prove every key: Text {
    record(logged + [next], [], key, after.size)
        == record(history, preview.left_out(history), key, history.size)
      and record(after, retracted(after), key, after.size)
        == record(history, preview.left_out(history), key, history.size)
  } by {
    appends(logged, next, [], [], key)
    appends(history, next, preview.left_out(history), retracted(after), key)
  }
}

// The same goes for a redo, and from then on, undos go by the corrected history.
pub proof fn a_redo_gives_the_replay(
  logged: [Transaction],
  history: [Transaction],
  corrected: [Transaction],
  preview: Preview,
  next: Transaction,
) {
  require equals_its_replay(logged, history)
  require preview.corrects(history, corrected), preview.is_exact_redo(history, corrected)
  require next.id == history.size + 1, preview.is_done_by(next.action, next.footprint)

  spec after = corrected + [next]
  spec left_out = preview.left_out_of_redo(history)

  claim equals_its_replay(logged + [next], after)
  claim every id: Int {
    is_retracted(after, id) == (left_out.has(id) or id == next.id)
  }

  // Work that was undone earlier stays undone, and work that's run again is live.
  claim every id: Int {
    if is_retracted(history, id) { is_retracted(after, id) and next.action.rerun_of(id) is none }
  }

  claim every id: Int {
    next.action.rerun_of(id) is none or not is_retracted(after, id)
  }

  appends_reruns(logged, next, 0)
  if preview.redo is some(redo) {
    a_revision_retracts_the_same(corrected, history, redo.reruns)
  }

  prove every id: Int {
    is_retracted(after, id) == (left_out.has(id) or id == next.id)
  }

  prove every key: Text {
    record(logged + [next], [], key, after.size) == record(after, retracted(after), key, after.size)
  } by {
    appends(logged, next, [], [], key)
    appends(corrected, next, left_out, retracted(after), key)
  }
}

// `record` applies the logged writes. That's what running the survivors again would give, since
// each would find the same value, from the same writer, in every key that it read.
pub proof fn a_survivor_reads_the_same(
  history: [Transaction],
  preview: Preview,
  id: Int,
  key: Str,
) {
  require preview.has_the_dependents(history, history.size),
    not preview.left_out(history).has(id),
    was_read(history, id, key)
  claim writer(history, preview.left_out(history), key, id - 1) == source(history, id, key)

  // It survives both the earlier undos and this one.
  prove not is_retracted(history, id) and not preview.omits(id)

  // If it had read from an omitted transaction, it would be a dependent.
  a_tainted_read_is_listed(history, preview, id, key)

  // So leaving those out as well doesn't change the key's writer.
  prove every each: Int {
    preview.left_out(history).has(each) == (retracted(history).has(each) or preview.omits(each))
  }
}

// Nobody loses work that read nothing, or that came before the mistake.
pub proof fn independent_work_stays(history: [Transaction], preview: Preview, id: Int) {
  require preview.is_exact(history), id != preview.bad.id
  require id < preview.bad.id or every key: Text { not was_read(history, id, key) }
  claim not preview.omits(id)
}

// An undo never touches a record whose latest write is from work that stays.
pub proof fn a_surviving_write_stays(history: [Transaction], preview: Preview, key: Str) {
  require preview.is_exact(history), not preview.omits(source(history, history.size + 1, key))
  claim not preview.changes.has(key)

  prove writer(history, preview.left_out(history), key, history.size)
    == source(history, history.size + 1, key)
}

proof fn a_tainted_read_is_listed(history: [Transaction], preview: Preview, id: Int, key: Str) {
  require preview.has_the_dependents(history, history.size)
  require not is_retracted(history, id), was_read(history, id, key)
  claim preview.dependent_ids().has(id) or not preview.omits(source(history, id, key))
}

proof fn appends(
  history: [Transaction],
  next: Transaction,
  left_out: [Int],
  now_left_out: [Int],
  key: Str,
) {
  require every id in 1..=history.size { left_out.has(id) == now_left_out.has(id) }

  spec before = record(history, left_out, key, history.size)
  claim record(history + [next], now_left_out, key, history.size + 1)
    == if now_left_out.has(history.size + 1) {
      before
    } else {
      next.footprint.writes.get(key) else before
    }
}

proof fn appends_reruns(logged: [Transaction], next: Transaction, since: Int) {
  require 0 <= since <= logged.size
  decreases logged.size - since
  claim every id: Int {
    identical(
      latest_rerun(logged + [next], id, since),
      next.action.rerun_of(id) else latest_rerun(logged, id, since),
    )
  }

  if since < logged.size { appends_reruns(logged, next, since + 1) }
}
