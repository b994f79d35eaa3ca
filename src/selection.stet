// A set of keys that are wanted from the store.
import ./records { Target }

// The targets are sorted and none covers another, so a lookup only has to try one.
pub type Selection {
  targets: List<Target>,
  pub readonly key_count: Size?,  // This is none if there's a prefix, which selects any number.
}

pub fn Selection.of(take targets: List<Target>) -> Selection {
  targets.sort_by(target => (target.name[..], not target.is_prefix))
  var kept = List<Target>()
  for target in take targets {
    is_covered = kept.last() is some(last) and last.matches(target.name)
    if not is_covered { kept.push(target) }
  }

  key_count = if kept.any(target => target.is_prefix) { none } else { kept.size }
  Selection { targets: kept, key_count }
}

// Returns true if any key from `first` to `last` is selected.
pub fn Selection.overlaps(self, first: Str, last: Str) -> Bool {
  count = @targets.partition_point(target => target.name <= last)
  nearest = @targets[..count].last() else return false
  nearest.name >= first or nearest.matches(first)
}
