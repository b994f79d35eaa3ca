const names: List<Text> = ["", "a", "aa", "ab", "aba", "b", "ba"]

type Name = Int where 0 <= it < 7

test "a selection agrees with trying every target" (choices: List<(Name, Bool)>) {
  targets = choices.map(((name, is_prefix)) => Target { name: names[name], is_prefix })
  selection = Selection.of(targets)
  for first in 0..names.size {
    for last in first..names.size {
      expect selection.overlaps(names[first], names[last])
        == names[first..last + 1].any(key => targets.any(target => target.matches(key)))
    }
  }
}
