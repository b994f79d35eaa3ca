// Follows a bad transaction's results through the later ones.
//
// A key is tainted while its latest write is from a transaction that the undo omits: the bad one,
// or one that read a tainted key. Any other write makes the key clean again.
//
// The claims here say what one step does to the taint. preview.stet and replay.stet say what that
// comes to over a whole history.
import sorted { SortedMap }
import ./records { Records, Value, prefix_selects }
import ./transaction { Footprint, Scan, has_read, has_scanned }

// A tainted key's latest write.
pub data Taint { writer: Int, value: Value }

pub type Trace { tainted: SortedMap<Text, Taint> }
  claim @tainted.is_valid()

pub spec fn Trace.taint_of(self, key: Str) -> Taint? { @tainted.get(key) }

// A tainted key that a transaction read, and the transaction that had written it.
pub data Cause { key: Text, writer: Int }

pub type Verdict =
  | depends(Cause)
  | survives(overwritten: List<Text>)  // The tainted keys that it made clean.

pub data Change { from: Value, to: Value }

fn taint(edit tainted: SortedMap<Text, Taint>, writer: Int, writes: Map<Text, Value>) {
  proved require tainted.is_valid()
  claim tainted.is_valid()
  claim every key: Text {
    tainted.get(key)
      == if writes.get(key) is some(value) {
        some(Taint { writer, value })
      } else {
        (old tainted).get(key)
      }
  }

  for written, value in writes {
    invariant tainted.is_valid()
    invariant every key: Text {
      tainted.get(key)
        == if writes.get(key) is some(new) and not _rest.has(key) {
          some(Taint { writer, value: new })
        } else {
          (old tainted).get(key)
        }
    }

    _ = tainted.put(written, Taint { writer, value })
  }
}

// Returns the keys that were tainted.
fn clean(edit tainted: SortedMap<Text, Taint>, writes: Map<Text, Value>) -> List<Text> {
  proved require tainted.is_valid()
  claim tainted.is_valid()
  claim every key: Text {
    tainted.get(key) == if writes.has(key) { none } else { (old tainted).get(key) }
  }

  claim every key: Text {
    result.has(key) == (writes.has(key) and (old tainted).has(key))
  }

  var overwritten = List<Text>()
  for written, _ in writes {
    invariant every key: Text {
      overwritten.has(key) == (writes.has(key) and not _rest.has(key) and (old tainted).has(key))
    }

    invariant tainted.is_valid()
    invariant every key: Text {
      tainted.get(key)
        == if writes.has(key) and not _rest.has(key) { none } else { (old tainted).get(key) }
    }

    if tainted.remove(written) is not none { overwritten.push(written) }
  }

  overwritten
}

pub fn Trace.from(bad_id: Int, bad: Footprint) -> Trace {
  claim every key: Text {
    result.taint_of(key)
      == if bad.writes.get(key) is some(value) {
        some(Taint { writer: bad_id, value })
      } else {
        none
      }
  }

  var tainted = SortedMap<Text, Taint>.new()
  taint(edit tainted, bad_id, bad.writes)
  Trace { tainted }
}

fn Trace.cause_in_scan(self, scan: Scan) -> Cause? {
  claim if result is some(cause) {
    has_scanned(scan, cause.key) and @tainted.get(cause.key)?.writer == cause.writer
  }

  claim if result is none {
    every key: Text { not (has_scanned(scan, key) and @tainted.has(key)) }
  }

  proof prefix_selects(@tainted.entries(), scan.prefix)
  spec under = sorted.entries_with_prefix(@tainted.entries(), scan.prefix)
  spec var done = 0
  for entry in sorted.with_prefix(@tainted.iter(), scan.prefix) {
    // The loop has passed the first `done` tainted keys under the prefix.
    invariant 0 <= done <= under.size and identical(_rest.entries(), under[done..])

    // The transaction had itself written each tainted key so far.
    invariant every i in 0..done { scan.own_keys.has(under[i].key) }

    // Without this, the search for the proof is long.
    prove identical(entry, under[done])
    spec done += 1
    if not scan.own_keys.has(entry.key) {
      return Cause { key: entry.key, writer: entry.value.writer }
    }
  }

  none
}

fn Trace.cause_in(self, footprint: Footprint) -> Cause? {
  claim if result is some(cause) {
    has_read(footprint, cause.key) and @tainted.get(cause.key)?.writer == cause.writer
  }

  claim if result is none {
    every key: Text { not (has_read(footprint, key) and @tainted.has(key)) }
  }

  for key, _ in footprint.reads {
    if @tainted.get(key) is some(latest) { return Cause { key, writer: latest.writer } }
  }

  for scan in footprint.scans {
    if @cause_in_scan(scan) is some(cause) { return cause }
  }

  none
}

// Takes in the next transaction. One that neither reads nor writes a tainted key may be left out.
pub fn Trace.follow(edit self, id: Int, footprint: Footprint) -> Verdict {
  // A transaction is only omitted if it read something tainted, and one that survives didn't.
  claim match result {
    :depends(cause) => has_read(footprint, cause.key) and (old self).taint_of(cause.key) is not none
    :survives(_) => every key: Text {
      if has_read(footprint, key) { (old self).taint_of(key) is none }
    }
  }

  // A dependent's cause names the key's latest writer, and a survivor's keys are just the tainted
  // ones that it wrote.
  claim match result {
    :depends(cause) => (old self).taint_of(cause.key)?.writer == cause.writer
    :survives(overwritten) => every key: Text {
      overwritten.has(key) == (footprint.writes.has(key) and (old self).taint_of(key) is not none)
    }
  }

  claim every key: Text {
    @taint_of(key) == match footprint.writes.get(key) {
      none => (old self).taint_of(key)
      some(value) => if result is :depends(_) { some(Taint { writer: id, value }) } else { none }
    }
  }

  match @cause_in(footprint) {
    none => :survives(clean(edit @tainted, footprint.writes))
    some(cause) => {
      taint(edit @tainted, id, footprint.writes)
      :depends(cause)
    }
  }
}

// Returns true if a transaction read or wrote a key that's tainted so far.
pub fn Trace.is_touched_by(self, footprint: Footprint) -> Bool {
  claim every key: Text {
    if (has_read(footprint, key) or footprint.writes.has(key)) and @taint_of(key) is not none {
      result
    }
  }

  @cause_in(footprint) is not none or footprint.writes.any((key, _) => @tainted.has(key))
}

pub fn Trace.tainted_keys(self) -> List<Text> {
  claim every key: Text { result.has(key) == (@taint_of(key) is not none) }

  @tainted.keys()
}

pub fn Trace.has_taint_between(self, first: Str, last: Str) -> Bool {
  claim every key: Text {
    if first <= key <= last and @taint_of(key) is not none { result }
  }

  @tainted.iter().at_least(first).at_most(last).any((_, _) => true)
}

pub fn Trace.has_taint_under(self, prefix: Str) -> Bool {
  claim every key: Text {
    if key.starts_with(prefix) and @taint_of(key) is not none { result }
  }

  proof prefix_selects(@tainted.entries(), prefix)
  sorted.with_prefix(@tainted.iter(), prefix).any((_, _) => true)
}

// Returns what the compensation has to write, in order of key. `replayed` has the tainted keys'
// records as the surviving transactions left them.
pub fn Trace.changes(self, replayed: Records) -> Map<Text, Change> {
  // It has just the tainted keys whose records differ, each with both values.
  claim every key: Text {
    to = replayed.get(key) else :absent
    result.get(key)
      == if @taint_of(key) is some(latest) and latest.value != to {
        some(Change { from: latest.value, to })
      } else {
        none
      }
  }

  var changes = Map<Text, Change>()
  spec all = @tainted.entries()
  spec var done = 0
  for entry in @tainted.iter() {
    invariant 0 <= done <= all.size and identical(_rest.entries(), all[done..])
    invariant every key: Text {
      if changes.get(key) is some(change) {
        @tainted.get(key)?.value == change.from
          and change.to == (replayed.get(key) else :absent)
          and change.to != change.from
      }
    }

    // No key so far whose record differs has been missed.
    invariant every i in 0..done {
      changes.has(all[i].key) or all[i].value.value == (replayed.get(all[i].key) else :absent)
    }

    change = Change { from: entry.value.value, to: replayed.get(entry.key) else :absent }
    if change.to != change.from { changes[entry.key] = change }
    spec done += 1
  }

  changes
}
