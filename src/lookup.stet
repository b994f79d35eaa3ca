// Finds keys' latest versions, by going through a store's segments from the newest back.
part proofs/lookup

import sorted { SortedMap }
import ./history { is_numbered, is_version, record, writer, written }
import ./index { Entry, Span, Version }
import ./records { Records }
import ./selection { Selection }
import ./store { Store, count_in }
import ./transaction { Transaction }

// Returns the current records of the selected keys.
pub fn current_records(opened: Store, selection: Selection) -> Records {
  claim every history: List<Transaction>, key: Text {
    if succeeds and opened.holds(history) and selection.selects(key) {
      (result.get(key) else :absent) == record(history, [], key, history.size)
    }
  }

  records_in(versions_without(opened, selection, Set(), opened.last_id()))
}

pub fn records_in(versions: Map<Text, Version>) -> Records {
  claim result.is_valid()
  claim every key: Text {
    (result.get(key) else :absent) == (versions.get(key)?.value else :absent)
  }

  var found: Records = SortedMap.new()
  for key, version in versions {
    if version.value is not :absent { _ = found.put(key, version.value) }
  }

  found
}

// Returns each selected key's latest write, of the transactions up to `upto` that aren't omitted.
pub fn versions_without(
  opened: Store,
  selection: Selection,
  omitted: Set<Int>,
  upto: Int,
) -> Map<Text, Version> {
  spec left_out = omitted.keys()
  claim every history: List<Transaction>, key: Text {
    if succeeds and opened.holds(history) and selection.selects(key) {
      is_version(result.get(key), history, left_out, key, upto)
    }
  }

  segments = opened.segments()
  var latest = Map<Text, Version>()
  for at, segment in reverse segments {
    invariant every history: List<Transaction>, key: Text {
      if opened.holds(history) {
        if latest.get(key) is some(version) {
          selection.selects(key) and is_version(version, history, left_out, key, upto)
        } else {
          not selection.selects(key)
            or writer(history, left_out, key, upto) <= count_in(segments, at)
        }
      }
    }

    if selection.is_all_in(latest) { break }
    if segment.span.first_id > upto { continue }
    add_older(
      edit latest,
      opened.entries(segment, (first, last) => selection.overlaps(first, last)),
      omitted,
      upto,
    )
  }

  latest
}

// Takes in an older segment's entries, for the keys that have no value yet.
fn add_older(edit latest: Map<Text, Version>, entries: [Entry], omitted: Set<Int>, upto: Int) {
  claim every history: List<Transaction>, span: Span, key: Text {
    if is_numbered(history) and span.is_in(history) and every entry in entries {
      entry.versions == index.versions_of(span.of(history), entry.key)
    } {
      latest.get(key)
        == if (old latest).has(key) or not index.has_key(entries, key) {
          (old latest).get(key)
        } else {
          latest_in(history, span, omitted.keys(), key, upto)
        }
    }
  }

  for at, entry in entries {
    invariant every history: List<Transaction>, span: Span, key: Text {
      if is_numbered(history) and span.is_in(history) and every each in entries {
        each.versions == index.versions_of(span.of(history), each.key)
      } {
        latest.get(key)
          == if (old latest).has(key) or not index.has_key(entries[..at], key) {
            (old latest).get(key)
          } else {
            latest_in(history, span, omitted.keys(), key, upto)
          }
      }
    }

    if latest.has(entry.key) { continue }
    if latest_of(entry, omitted, upto) is some(version) { latest[entry.key] = version }
  }
}

// Returns the latest of a key's versions up to `upto` that isn't omitted.
fn latest_of(entry: Entry, omitted: Set<Int>, upto: Int) -> read Version? {
  claim every history: List<Transaction>, span: Span {
    if is_numbered(history)
        and span.is_in(history)
        and entry.versions == index.versions_of(span.of(history), entry.key) {
      result == latest_in(history, span, omitted.keys(), entry.key, upto)
    }
  }

  prove every history: List<Transaction>, span: Span {
    if is_numbered(history)
        and span.is_in(history)
        and entry.versions == index.versions_of(span.of(history), entry.key) {
      entry.versions.last_where(each => each.id <= upto and not omitted.has(each.id))
        == latest_in(history, span, omitted.keys(), entry.key, upto)
    }
  } by {
    versions_are_writes(history, span, entry.key)
  }

  entry.versions.last_where(each => each.id <= upto and not omitted.has(each.id))
}
