// Terms and lemmas for the claims in preview.stet.
part of preview

// Whether the search has taken in the history up to `upto`.
spec fn Search.has_reached(self, history: [Transaction], upto: Int) -> Bool {
  1 <= @found.bad.id <= upto <= history.size
    and @found.has_the_dependents(history, upto)
    and @found.has_the_survivors(history, upto)
    and (every id: Int {
      @omitted.has(id) == (is_retracted(history, id) or @found.omits(id))
    })
    and every key: Text {
      latest = source(history, upto + 1, key)
      @traced.taint_of(key)
        == if @found.omits(latest) and written(history, latest, key) is some(value) {
          some(Taint { writer: latest, value })
        } else {
          none
        }
    }
}

// Whether nothing in a span read or wrote a tainted key.
spec fn is_untouched(history: [Transaction], span: Span, traced: Trace) -> Bool {
  every id: Int, key: Text {
    if span.first_id <= id <= span.last_id and traced.taint_of(key) is not none {
      not was_read(history, id, key) and written(history, id, key) is none
    }
  }
}

proof fn passes_untouched(search: Search, history: [Transaction], span: Span, upto: Int) {
  require span.is_in(history), is_untouched(history, span, search.traced)
  require max(span.first_id - 1, search.found.bad.id) <= upto <= span.last_id
  require search.has_reached(history, max(span.first_id - 1, search.found.bad.id))
  decreases upto
  claim search.has_reached(history, upto)

  if upto > max(span.first_id - 1, search.found.bad.id) {
    passes_untouched(search, history, span, upto - 1)
  }
}

proof fn passes_dependent(before: Search, after: Search, history: [Transaction], id: Int) {
  spec count = before.found.dependents.size

  require before.has_reached(history, id - 1), id <= history.size, not is_retracted(history, id)
  require after.found.bad.id == before.found.bad.id, after.found.survivors == before.found.survivors
  require after.found.dependents.size == count + 1,
    after.found.dependents[..count] == before.found.dependents

  spec added = after.found.dependents[count]

  require added.0.names(history[id - 1])
  require added.0.id == id, was_read(history, id, added.1.key)
  require before.traced.taint_of(added.1.key)?.writer == added.1.writer
  require every each: Int {
    after.omitted.has(each) == (before.omitted.has(each) or each == id)
  }

  require every key: Text {
    after.traced.taint_of(key)
      == if written(history, id, key) is some(value) {
        some(Taint { writer: id, value })
      } else {
        before.traced.taint_of(key)
      }
  }

  claim after.has_reached(history, id)

  prove after.found.dependent_ids() == before.found.dependent_ids() + [id]
  prove every each: Int {
    after.found.omits(each) == (before.found.omits(each) or each == id)
  }

  prove every each: Int, key: Text {
    after.found.shows_overwrite(each, key) == before.found.shows_overwrite(each, key)
  }
}

spec fn Search.has_replayed(self, history: [Transaction], replayed: Records) -> Bool {
  every key: Text {
    if @traced.taint_of(key) is not none {
      (replayed.get(key) else :absent) == record(history, @omitted.keys(), key, history.size)
    }
  }
}

// A tainted key holds its taint's value, and the undo makes no difference to any other.
spec fn Search.knows_the_records(self, history: [Transaction], key: Str) -> Bool {
  from = record(history, retracted(history), key, history.size)
  to = record(history, @found.left_out(history), key, history.size)
  to == record(history, @omitted.keys(), key, history.size)
    and from == (@traced.taint_of(key)?.value else to)
}

proof fn records_are_known(search: Search, history: [Transaction], key: Str) {
  require search.has_reached(history, history.size)
  claim search.knows_the_records(history, key)

  spec left_out = search.found.left_out(history)
  prove every id: Int { left_out.has(id) == search.omitted.keys().has(id) }
  prove writer(history, left_out, key, history.size)
    == writer(history, search.omitted.keys(), key, history.size)
  prove search.traced.taint_of(key) is not none
    or writer(history, left_out, key, history.size)
      == writer(history, retracted(history), key, history.size)
}

// Whether the search is over, and `corrected` has reruns of some of the dependents that it found.
spec fn Search.is_redone(
  self,
  history: [Transaction],
  corrected: [Transaction],
  earlier: Amendments,
  redo: Redo,
) -> Bool {
  @has_reached(history, history.size)
    and is_revision(corrected, history, redo.reruns)
    and (every id: Int { earlier.is_retracted(id) == is_retracted(history, id) })
    and every id: Int { not redo.reruns.has(id) or @found.dependent_ids().has(id) }
}

proof fn leaves_out_the_same(history: [Transaction], one: [Int], other: [Int], key: Str) {
  require every id: Int { one.has(id) == other.has(id) }
  claim record(history, one, key, history.size) == record(history, other, key, history.size)
}

// A key that isn't tainted, and that no rerun writes, keeps its latest writer.
proof fn is_unaffected(
  search: Search,
  history: [Transaction],
  corrected: [Transaction],
  earlier: Amendments,
  redo: Redo,
  left_out: [Int],
  key: Str,
) {
  require search.is_redone(history, corrected, earlier, redo), search.traced.taint_of(key) is none
  require every id: Int {
    left_out.has(id) == (search.omitted.has(id) and not redo.reruns.has(id))
  }

  require every id: Int {
    not (redo.reruns.get(id) is some(rerun) and rerun.writes.has(key))
  }

  claim record(corrected, left_out, key, history.size)
    == record(history, retracted(history), key, history.size)

  prove not search.found.omits(source(history, history.size + 1, key))
}

// The two lookups in `Search.corrections` give the replays before and after the redo, and those
// only differ in `keys`.
proof fn lookups_are_replays(
  search: Search,
  earlier: Amendments,
  redo: Redo,
  keys: [Text],
  omitted_before: Set<Int>,
  omitted_after: Set<Int>,
  changes: Map<Text, Change>,
) {
  require every id: Int { omitted_before.has(id) == earlier.is_retracted(id) }
  require every id: Int {
    omitted_after.has(id) == (search.omitted.has(id) and not redo.reruns.has(id))
  }

  require every key: Text { search.traced.taint_of(key) is none or keys.has(key) }
  require every id: Int, key: Text {
    if redo.reruns.get(id) is some(rerun) and rerun.writes.has(key) { keys.has(key) }
  }

  spec done = Preview { ..search.found, changes, redo }
  claim every history: List<Transaction>, corrected: List<Transaction>, key: Text {
    if search.is_redone(history, corrected, earlier, redo) {
      from = record(history, retracted(history), key, history.size)
      to = record(corrected, done.left_out_of_redo(history), key, history.size)
      from == record(history, omitted_before.keys(), key, history.size)
        and to == record(corrected, omitted_after.keys(), key, history.size)
        and (keys.has(key) or from == to)
    }
  } by {
    spec left_out = done.left_out_of_redo(history)

    // Each lookup left out just what its replay does.
    prove every id: Int { retracted(history).has(id) == earlier.is_retracted(id) }
    prove every id: Int {
      left_out.has(id) == (search.omitted.has(id) and not redo.reruns.has(id))
    }

    prove every id: Int { omitted_before.keys().has(id) == retracted(history).has(id) }
    prove every id: Int { omitted_after.keys().has(id) == left_out.has(id) }
    leaves_out_the_same(history, retracted(history), omitted_before.keys(), key)
    leaves_out_the_same(corrected, left_out, omitted_after.keys(), key)

    // A key that wasn't looked up is the same in both replays.
    if not keys.has(key) {
      is_unaffected(search, history, corrected, earlier, redo, left_out, key)
    }
  }
}

proof fn stays_traced(search: Search, done: Preview, history: [Transaction]) {
  require search.has_reached(history, history.size), not is_retracted(history, search.found.bad.id)
  require identical(done, Preview { ..search.found, changes: done.changes, redo: done.redo })
  claim done.is_traced(history)
}
