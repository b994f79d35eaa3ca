// Follows a bad transaction's results through the later ones.
//
// A key is tainted while its latest write is from a transaction that the undo omits: the bad one,
// or one that read a tainted key. Any other write makes the key clean again.
import sorted { SortedMap }
import ./execute { Records }
import ./records { Value }
import ./transaction { Footprint, Scan }

// A tainted key's latest write.
data Taint { writer: Int, value: Value }

pub type Trace { tainted: SortedMap<Text, Taint> }

// A tainted key that a transaction read, and the transaction that had written it.
pub data Cause { key: Text, writer: Int }

pub type Verdict =
  | depends(Cause)
  | survives(overwritten: List<Text>)  // The tainted keys that it made clean.

pub data Change { key: Text, from: Value, to: Value }

fn Trace.taint(edit self, writer: Int, writes: Map<Text, Value>) {
  for key, value in writes { _ = @tainted.put(key, Taint { writer, value }) }
}

// Returns the keys that were tainted.
fn Trace.clean(edit self, writes: Map<Text, Value>) -> List<Text> {
  var overwritten = List<Text>()
  for key, _ in writes {
    if @tainted.remove(key) is not none { overwritten.push(key) }
  }

  overwritten
}

pub fn Trace.from(bad_id: Int, bad: Footprint) -> Trace {
  var trace = Trace { tainted: SortedMap.new() }
  trace.taint(bad_id, bad.writes)
  trace
}

fn Trace.cause_in_scan(self, scan: Scan) -> Cause? {
  for entry in sorted.with_prefix(@tainted.iter(), scan.prefix) {
    if not scan.own_keys.has(entry.key) {
      return Cause { key: entry.key, writer: entry.value.writer }
    }
  }

  none
}

fn Trace.cause_in(self, footprint: Footprint) -> Cause? {
  for key, _ in footprint.reads {
    if @tainted.get(key) is some(taint) { return Cause { key, writer: taint.writer } }
  }

  for scan in footprint.scans {
    if @cause_in_scan(scan) is some(cause) { return cause }
  }

  none
}

// Takes in the next transaction. One that neither reads nor writes a tainted key may be left out.
pub fn Trace.follow(edit self, id: Int, footprint: Footprint) -> Verdict {
  cause = @cause_in(footprint) else return :survives(@clean(footprint.writes))
  @taint(id, footprint.writes)
  :depends(cause)
}

pub fn Trace.tainted_keys(self) -> List<Text> { @tainted.keys() }

pub fn Trace.has_taint_between(self, first: Str, last: Str) -> Bool {
  @tainted.iter().at_least(first).at_most(last).any((_, _) => true)
}

pub fn Trace.has_taint_under(self, prefix: Str) -> Bool {
  sorted.with_prefix(@tainted.iter(), prefix).any((_, _) => true)
}

// Returns what the compensation has to write, in order of key. `replayed` has the tainted keys'
// records as the surviving transactions left them.
pub fn Trace.changes(self, replayed: Records) -> List<Change> {
  var changes = List<Change>()
  for entry in @tainted.iter() {
    to = replayed.get(entry.key) else :absent
    if to != entry.value.value {
      changes.push(Change { key: entry.key, from: entry.value.value, to })
    }
  }

  changes
}
