// Answers from a segment's index, or from its log if it has none, and repairs indexes.
part of store

fn Store.open_index(self, span: Span) -> index.Reader {
  index.Reader.open(@folder.open(index_name(span.first_id)), span)
}

// Returns a segment's index entries for the wanted keys, as `index.entries_of` does.
pub fn Store.entries(self, segment: Segment, wants: fn(Str, Str) -> Bool) -> List<Entry> {
  claim every history: List<Transaction> {
    if succeeds and @holds(history) {
      index.are_entries_of(result, segment.span.of(history), wants)
    }
  }

  if not segment.has_index {
    return @with_transactions(segment, transactions => index.entries_of(transactions, wants))
  }

  @open_index(segment.span).entries(wants) catch index.Damage {} {
    fail @damaged_index(segment.span)
  }
}

pub fn Store.overview(self, segment: Segment) -> Overview {
  claim every history: List<Transaction> {
    if succeeds and @holds(history) { index.is_overview_of(result, segment.span.of(history)) }
  }

  if not segment.has_index { return @with_transactions(segment, index.overview_of) }
  @open_index(segment.span).overview() catch index.Damage {} { fail @damaged_index(segment.span) }
}

// Returns true if a transaction in a segment read a wanted key by its name, or wrote one. This and
// `has_scan_in` let a command pass over a log. Neither knows of reruns.
pub fn Store.has_key_in(self, segment: Segment, wants: fn(Str, Str) -> Bool) -> Bool {
  not @entries(segment, wants).is_empty()
}

// Returns true if a transaction in a segment scanned a wanted prefix.
pub fn Store.has_scan_in(self, segment: Segment, wants: fn(Str) -> Bool) -> Bool {
  @overview(segment).scanners.any((prefix, _) => wants(prefix))
}

// Fails unless a segment's index is the one that its transactions give.
pub fn Store.check_index(self, segment: Segment, transactions: [Transaction]) {
  is_right = @overview(segment) == index.overview_of(transactions)
    and @entries(segment, (_, _) => true) == index.entries_of(transactions, (_, _) => true)
  if not is_right { fail @damaged_index(segment.span) }
}

// A bad index may still be the only copy of some records, so its removal is only advised if the log
// has all that it does. If the log is damaged too, this fails with that.
fn Store.damaged_index(self, span: Span) -> Problem {
  transactions = @read_sealed(span)
  is_disputed = @open_index(span).contradicts(transactions) catch index.Damage {} { false }
  advice = if is_disputed {
    "either it or {log_name(span.first_id)} may be from another store, so keep both"
  } else {
    "remove it, and it's made again"
  }

  :damaged(index_name(span.first_id), "it doesn't match its log; {advice}")
}

fn save_index(folder: io.Folder, span: Span, transactions: [Transaction]) {
  folder.save(index_name(span.first_id), index.encode(span, transactions))
}

fn Store.restore_indexes(edit self) {
  for at in 0..@sealed.size {
    Segment { span, has_index } = @sealed[at]
    if has_index { continue }

    // A log that can't be read is left for the commands that need it to report.
    transactions = @read_sealed(span) catch _ { continue }

    // An index says that there's a later log, so that log's name has to be durable first.
    @folder.sync()
    save_index(@folder, span, transactions)
    @sealed[at].has_index = true
  }
}
