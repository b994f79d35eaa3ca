// The records as a running transaction sees them. A script can reach the stored records in no other
// way, so the claims here say that its footprint has all that it read, and nothing else.
import sorted { SortedMap }
import ./records { Records, Value, prefix_selects }
import ./transaction { Footprint, Scan, has_read, has_scanned }

// It's unique, since a copy could be read and then dropped with its log.
pub unique type Workspace {
  stored: read Records,
  reads: Map<Text, Value> = Map(),
  scans: List<Scan> = [],
  scanned_prefixes: Set<List<u8>> = Set(),
  writes: Records = SortedMap.new(),
}
  claim @writes.is_valid()
  claim every scan in @scans {
    every key: Text {
      if scan.own_keys.has(key) { @writes.has(key) }
    }
  }
  claim every prefix: List<u8> {
    @scanned_prefixes.has(prefix) == any scan in @scans { scan.prefix.bytes == prefix }
  }
  // Nothing is ever taken out of the log.
  claim every method {
    every key: Text {
      if (old self).has_logged(key) { @has_logged(key) }
    }
  }

spec fn Workspace.has_logged(self, key: Str) -> Bool {
  @reads.has(key) or any scan in @scans { has_scanned(scan, key) }
}

// The transaction's own write hides the stored record.
spec fn Workspace.value_of(self, key: Str) -> Value {
  @writes.get(key) else @stored.get(key) else :absent
}

pub fn Workspace.over(stored: Records) -> Workspace {
  claim every key: Text { not result.has_logged(key) and not result.writes.has(key) }

  Workspace { stored }
}

pub fn Workspace.read_key(edit self, key: Str) -> Value {
  // It logs the key, unless the transaction has written that itself.
  claim every each: Text {
    @has_logged(each) == ((old self).has_logged(each) or (each == key and not @writes.has(each)))
  }

  claim result == @value_of(key) and identical(@writes, old @writes)

  if @writes.get(key) is some(own) { return own }
  value = @stored.get(key) else :absent
  @reads[key] = value
  value
}

fn add_under(edit found: List<(Text, Value)>, from: Records, prefix: Str, hidden: Set<Text>) {
  claim if from.is_valid() {
    every key: Text, value: Value {
      found.has((key, value))
        == ((old found).has((key, value))
          or (key.starts_with(prefix) and from.get(key) == value and not hidden.has(key)))
    }
  }

  proof prefix_selects(from.entries(), prefix)
  spec under = sorted.entries_with_prefix(from.entries(), prefix)
  spec var done = 0
  for entry in sorted.with_prefix(from.iter(), prefix) {
    invariant if from.is_valid() {
      0 <= done <= under.size
        and identical(_rest.entries(), under[done..])
        and _rest.is_valid()
        and not _rest.is_reversed()
    }

    invariant if from.is_valid() {
      every key: Text, value: Value {
        found.has((key, value))
          == ((old found).has((key, value))
            or (not hidden.has(key)
              and any i in 0..done { under[i].key == key and under[i].value == value }))
      }
    }

    spec done += 1
    if not hidden.has(entry.key) { found.push((entry.key, entry.value)) }
  }
}

fn Workspace.has_scan_over(self, prefix: Str) -> Bool {
  // Old logs are compared with a replay, so just the same scans have to be left out as ever.
  claim result == any scan in @scans { prefix.starts_with(scan.prefix) }

  for size in 0..=prefix.size {
    if @scanned_prefixes.has(prefix.bytes[..size]) { return true }
  }

  false
}

// Returns the records under a prefix, in order of key.
pub fn Workspace.read_prefix(edit self, prefix: Str) -> List<(Text, Value)> {
  // It logs every key under the prefix, even an absent one, unless the transaction has written it.
  claim every key: Text {
    @has_logged(key)
      == ((old self).has_logged(key) or (key.starts_with(prefix) and not @writes.has(key)))
  }

  // It returns the records of those keys and of the transaction's own, and no others.
  claim if @stored.is_valid() {
    every key: Text, value: Value {
      result.has((key, value))
        == (key.starts_with(prefix) and value == @value_of(key) and value is not :absent)
    }
  }

  claim identical(@writes, old @writes)

  var found = List<(Text, Value)>()
  add_under(edit found, @writes, prefix, Set())
  own_keys = Set.of(found.map(record => record.0))
  prove every key: Text {
    own_keys.has(key) == (key.starts_with(prefix) and @writes.has(key))
  } by {
    // Each of its writes under the prefix was found.
    if @writes.get(key) is some(value) {
      prove not key.starts_with(prefix) or found.has((key, value))
    }

    // Each own key came from a record that was found.
    if found.find_where(record => record.0 == key) is some(at) {
      prove found.has((key, found[at].1))
    }
  }

  add_under(edit found, @stored, prefix, own_keys)

  // An earlier scan that covers this one has read all that this one does.
  if not @has_scan_over(prefix) {
    @scanned_prefixes.add(prefix.bytes)
    @scans.push(Scan { prefix, own_keys })
  }

  found.retain(((_, value)) => value is not :absent)
  found.sort_by(record => record.0[..])
  found
}

pub fn Workspace.write(edit self, key: Str, take value: Value) {
  claim every each: Text {
    @has_logged(each) == (old self).has_logged(each)
      and @writes.get(each) == if each == key { some(value) } else { (old @writes).get(each) }
  }

  _ = @writes.put(key, value)
}

pub fn Workspace.into_footprint(take self) -> Footprint {
  claim every key: Text { has_read(result, key) == @has_logged(key) }
  claim every key: Text { result.writes.get(key) == @writes.get(key) }

  writes = Map.of_pairs(@writes.iter().map((key, value) => (key, value)))
  Footprint { reads: take @reads, scans: take @scans, writes }
}
