// Terms and lemmas for the claims in preview.stet.
part of preview

// Whether the search has taken in the history up to `upto`.
spec fn Search.has_reached(self, history: [Transaction], upto: Int) -> Bool {
  1 <= @found.bad.id <= upto <= history.size
    and @found.has_the_dependents(history, upto)
    and @found.has_the_survivors(history, upto)
    and (every id: Int {
      @omitted.has(id) == (is_retracted(history, id) or @found.omits(id))
    })
    and every key: Text {
      latest = source(history, upto + 1, key)
      @traced.taint_of(key)
        == if @found.omits(latest) and written(history, latest, key) is some(value) {
          some(Taint { writer: latest, value })
        } else {
          none
        }
    }
}

// Whether nothing in a span read or wrote a tainted key.
spec fn is_untouched(history: [Transaction], span: Span, traced: Trace) -> Bool {
  every id: Int, key: Text {
    if span.first_id <= id <= span.last_id and traced.taint_of(key) is not none {
      not was_read(history, id, key) and written(history, id, key) is none
    }
  }
}

proof fn passes_untouched(search: Search, history: [Transaction], span: Span, upto: Int) {
  require span.is_in(history), is_untouched(history, span, search.traced)
  require max(span.first_id - 1, search.found.bad.id) <= upto <= span.last_id
  require search.has_reached(history, max(span.first_id - 1, search.found.bad.id))
  decreases upto
  claim search.has_reached(history, upto)

  if upto > max(span.first_id - 1, search.found.bad.id) {
    passes_untouched(search, history, span, upto - 1)
  }
}

proof fn passes_dependent(before: Search, after: Search, history: [Transaction], id: Int) {
  spec count = before.found.dependents.size

  require before.has_reached(history, id - 1), id <= history.size, not is_retracted(history, id)
  require after.found.bad.id == before.found.bad.id, after.found.survivors == before.found.survivors
  require after.found.dependents.size == count + 1,
    after.found.dependents[..count] == before.found.dependents

  spec added = after.found.dependents[count]

  require added.0.names(history[id - 1])
  require added.0.id == id, was_read(history, id, added.1.key)
  require before.traced.taint_of(added.1.key)?.writer == added.1.writer
  require every each: Int {
    after.omitted.has(each) == (before.omitted.has(each) or each == id)
  }

  require every key: Text {
    after.traced.taint_of(key)
      == if written(history, id, key) is some(value) {
        some(Taint { writer: id, value })
      } else {
        before.traced.taint_of(key)
      }
  }

  claim after.has_reached(history, id)

  prove after.found.dependent_ids() == before.found.dependent_ids() + [id]
  prove every each: Int {
    after.found.omits(each) == (before.found.omits(each) or each == id)
  }

  prove every each: Int, key: Text {
    after.found.shows_overwrite(each, key) == before.found.shows_overwrite(each, key)
  }
}

spec fn Search.has_replayed(self, history: [Transaction], replayed: Records) -> Bool {
  every key: Text {
    if @traced.taint_of(key) is not none {
      (replayed.get(key) else :absent) == record(history, @omitted.keys(), key, history.size)
    }
  }
}

// A tainted key holds its taint's value, and the undo makes no difference to any other.
spec fn Search.knows_the_records(self, history: [Transaction], key: Str) -> Bool {
  from = record(history, retracted(history), key, history.size)
  to = record(history, @found.left_out(history), key, history.size)
  to == record(history, @omitted.keys(), key, history.size)
    and from == (@traced.taint_of(key)?.value else to)
}

proof fn records_are_known(search: Search, history: [Transaction], key: Str) {
  require search.has_reached(history, history.size)
  claim search.knows_the_records(history, key)

  spec left_out = search.found.left_out(history)
  prove every id: Int { left_out.has(id) == search.omitted.keys().has(id) }
  prove writer(history, left_out, key, history.size)
    == writer(history, search.omitted.keys(), key, history.size)
  prove search.traced.taint_of(key) is not none
    or writer(history, left_out, key, history.size)
      == writer(history, retracted(history), key, history.size)
}
