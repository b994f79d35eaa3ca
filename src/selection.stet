// A set of keys that are wanted from the store.
import ./records { Target }

// The targets are sorted and none covers another, so a lookup only has to try one.
pub type Selection {
  targets: List<Target>,
  key_count: Size?,  // This is none if there's a prefix, which selects any number.
}
  claim are_apart(@targets)
  claim if @key_count is some(count) {
    count == @targets.size and every target in @targets { not target.is_prefix }
  }

spec fn are_apart(targets: [Target]) -> Bool {
  every j in 0..targets.size {
    every i in 0..j {
      targets[i].name < targets[j].name and not covers(targets[i], targets[j].name)
    }
  }
}

pub spec fn covers(target: Target, key: Str) -> Bool {
  key == target.name or (target.is_prefix and key.starts_with(target.name))
}

pub spec fn Selection.selects(self, key: Str) -> Bool {
  any target in @targets { covers(target, key) }
}

pub fn Selection.of(take targets: List<Target>) -> Selection {
  claim every key: Text {
    result.selects(key) == any target in targets { covers(target, key) }
  }

  targets.sort_by(target => (target.name[..], not target.is_prefix))
  spec all = targets
  var kept = List<Target>()
  for at, target in take targets {
    invariant are_apart(kept)
    invariant every each in kept { all[..at].has(each) }
    invariant every i in 0..at {
      any each in kept {
        covers(each, all[i].name) and (each.is_prefix or not all[i].is_prefix)
      }
    }

    is_covered = kept.last() is some(last) and last.matches(target.name)
    if not is_covered { kept.push(target) }
  }

  key_count = if kept.any(target => target.is_prefix) { none } else { kept.size }
  Selection { targets: kept, key_count }
}

pub fn Selection.of_keys(keys: [Text]) -> Selection {
  claim every key: Text { result.selects(key) == keys.has(key) }

  Selection.of(keys.map(key => Target { name: key }))
}

// Returns true if any key from `first` to `last` is selected.
pub fn Selection.overlaps(self, first: Str, last: Str) -> Bool {
  claim every key: Text {
    if first <= key <= last and @selects(key) { result }
  }

  claim if first == last and result { @selects(first) }

  count = @targets.partition_point(target => target.name <= last)
  nearest = @targets[..count].last() else return false
  nearest.name >= first or nearest.matches(first)
}

pub fn Selection.has(self, key: Str) -> Bool {
  claim result == @selects(key)

  @overlaps(key, key)  // That range has just this key.
}

// Returns true if there's nothing more to look for. `found` has to have only selected keys.
pub fn Selection.is_all_in<V: Any>(self, found: Map<Text, V>) -> Bool {
  claim if result and every key, _ in found { @selects(key) } {
    every key: Text {
      if @selects(key) { found.has(key) }
    }
  }

  proof if @key_count is not none and every key, _ in found { @selects(key) } {
    pigeonhole(found.keys(), key => key, @targets.map(target => target.name))
  }

  @key_count == found.size
}
