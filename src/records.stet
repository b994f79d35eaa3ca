// What the store holds, and how a statement names it.
import bytes { Bytes }
import sorted

// What a key holds. A delete is a write of `absent`, so it's traced like any other write.
pub type Value = absent | number(Int) | text(Text)

pub Value is Bytes

pub Value is Shown {
  // A number or a text is written as it would be in a script.
  fn text(self) -> Text {
    match self {
      :absent => "absent"
      :number(number) => "{number}"
      :text(text) => "\"{text.replace(`\`, `\\`).replace(`"`, `\"`)}\""
    }
  }
}

// One key, or all the keys that start with a prefix.
pub data Target { name: Text, is_prefix: Bool = false }

pub Target is Shown {
  fn text(self) -> Text {
    if @is_prefix { "{@name}*" } else { @name }
  }
}

pub fn Target.matches(self, key: Str) -> Bool {
  if @is_prefix { key.starts_with(@name) } else { key == @name }
}

// Records by key. A key that's missing is absent.
pub type Records = sorted.SortedMap<Text, Value>

pub proof fn prefix_selects<V: Any>(all: [sorted.Entry<Text, V>], prefix: Str) {
  claim every entry in sorted.entries_with_prefix(all, prefix) {
    all.has(entry) and entry.key.starts_with(prefix)
  }

  claim every entry in all {
    if entry.key.starts_with(prefix) { sorted.entries_with_prefix(all, prefix).has(entry) }
  }

  if all.size > 0 { prefix_selects(all[1..], prefix) }
}
