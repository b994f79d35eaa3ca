// What the store holds, and how a statement names it.
import bytes { Bytes }

// What a key holds. A delete is a write of `absent`, so it's traced like any other write.
pub type Value = absent | number(Int) | text(Text)

pub Value is Bytes

pub Value is Shown {
  // A number or a text is written as it would be in a script.
  fn text(self) -> Text {
    match self {
      :absent => "absent"
      :number(number) => "{number}"
      :text(text) => "\"{text.replace(`\`, `\\`).replace(`"`, `\"`)}\""
    }
  }
}

// One key, or all the keys that start with a prefix.
pub data Target { name: Text, is_prefix: Bool = false }

pub Target is Shown {
  fn text(self) -> Text {
    if @is_prefix { "{@name}*" } else { @name }
  }
}

pub fn Target.matches(self, key: Str) -> Bool {
  if @is_prefix { key.starts_with(@name) } else { key == @name }
}
