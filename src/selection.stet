// A set of keys that are wanted from the store.
import ./records { Target }

// The targets are sorted and none covers another, so a lookup only has to try one.
pub type Selection { targets: List<Target> }

pub fn Selection.of(take targets: List<Target>) -> Selection {
  targets.sort_by(target => (target.name[..], not target.is_prefix))
  var kept = List<Target>()
  for target in take targets {
    is_covered = kept.last() is some(last) and last.matches(target.name)
    if not is_covered { kept.push(target) }
  }

  Selection { targets: kept }
}

// Returns true if any key from `first` to `last` is selected.
pub fn Selection.overlaps(self, first: Str, last: Str) -> Bool {
  count = @targets.partition_point(target => target.name <= last)
  nearest = @targets[..count].last() else return false
  nearest.name >= first or nearest.matches(first)
}

pub fn Selection.has(self, key: Str) -> Bool { @overlaps(key, key) }
