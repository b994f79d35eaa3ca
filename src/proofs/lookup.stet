// Terms and lemmas for the claims in lookup.stet.
part of lookup

// A key's latest version in a span, if a transaction there that isn't left out wrote it.
spec fn latest_in(
  history: [Transaction],
  span: Span,
  left_out: [Int],
  key: Str,
  upto: Int,
) -> Version? {
  id = writer(history, left_out, key, min(span.last_id, upto))
  if id >= span.first_id and written(history, id, key) is some(value) {
    Version { id, value }
  } else {
    none
  }
}

proof fn versions_are_writes(history: [Transaction], span: Span, key: Str) {
  require is_numbered(history), span.is_in(history)
  decreases span.last_id

  spec versions = index.versions_of(span.of(history), key)
  claim every each in versions {
    span.first_id <= each.id <= span.last_id and written(history, each.id, key) == each.value
  }

  claim every id in span.first_id..=span.last_id {
    written(history, id, key) is none or any each in versions { each.id == id }
  }

  claim every j in 0..versions.size {
    every i in 0..j { versions[i].id < versions[j].id }
  }

  if span.last_id >= span.first_id {
    versions_are_writes(history, Span { ..span, last_id: span.last_id - 1 }, key)
  }
}
