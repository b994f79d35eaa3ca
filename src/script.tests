fn number(n: Int) -> Expression { :literal(:number(n)) }

fn complaint(text: Str) -> Text {
  _ = parse(text) catch e { return "{e.column}: {e.message}" }
  "accepted"
}

test "each kind of statement is parsed" {
  prices = Target { name: "price.", is_prefix: true }
  script = parse(`get *; set price.* = it; delete café/2027-01-05; check sum(price.*) <= count(a);`)
  expect script.statements == [
    :get(Target { name: "", is_prefix: true }),
    :set(prices, :current),
    :delete(Target { name: "café/2027-01-05" }),
    :check(:sum(prices), :at_most, :count(Target { name: "a" })),
  ]
}

test "products bind more tightly than sums" {
  product: Expression = :chain(:record("sum"), [(:multiply, number(-2))])
  expect parse("set a = 1 - sum * -2 + (3)").statements
    == [:set(Target { name: "a" }, :chain(number(1), [(:subtract, product), (:add, number(3))]))]
}

test "the source is kept on one line" {
  expect parse("  get a;\n\tget b\n").source == "get a;  get b"
}

test "a value that's printed can be typed back in" (value: Value) {
  if value is :absent { return }
  if value is :text(text) and text.char_list().any(c => c.is_unsafe_to_print()) {
    expect parse("set a = {value}") fails scan.ParseError { .. }
    return
  }

  expect parse("set a = {value}").statements == [:set(Target { name: "a" }, :literal(value))]
}

test complaint {
  ""                            => "1: expected get, set, delete or check"
  "get a; put b"                => "8: expected get, set, delete or check"
  "getaway"                     => "1: expected get, set, delete or check"
  "get 7"                       => "5: expected a key, or a pattern such as price.*"
  "set it = 1"                  => "7: `it` can't be a key"
  "set a = "                    => "9: expected a number, a text or a key"
  "set a = -b"                  => "10: expected a digit"
  "set a = 9223372036854775808" => "9: the number is too large"
  `set a = "tea`                => "13: the text has no closing quote"
  "check it > 0"                => "9: `it` can only be used in a set"
  "check a = 1"                 => "9: expected ==, !=, <, <=, > or >="
}

test "what follows a statement has to be another one" {
  expect parse("get a get b") fails scan.ParseError { column: 7, .. }
}

test "deep parentheses are refused, and don't overflow the stack" {
  expect complaint("set a = {"(".repeat(50)}1{")".repeat(50)}") == "accepted"
  expect complaint("set a = {"(".repeat(100_000)}").ends_with("nested too deeply")
}

// Any sign before `=` reads as an operator of some other language, whichever signs a target may
// have.
test "a set's = can touch a letter, a digit or _, and no other end of a target" {
  for stem in ["", "a", "a.", "a.1", "é"] {
    for code in 33..=126 {
      last = u8(code)
      name = "{stem}{Char(last)}"
      target = parse_target(name) catch _ { continue }
      meaning: List<Statement> = [:set(target, number(-1))]
      for gap in [" ", "\t", "\n"] { expect parse("set {name}{gap}=-1").statements == meaning }

      for tight in ["set {name}=-1", "set {name}= -1"] {
        if last.is_letter() or last.is_digit() or last == '_' {
          expect parse(tight).statements == meaning
        } else {
          expect parse(tight) fails error and tight[error.offset..].starts_with("{Char(last)}=")
        }
      }
    }
  }
}

test "the space after a statement's word can be left out, unless a key comes next" {
  (word, ending) = (each("get", "set", "delete", "check"), each("", "*", "1", "a)", `a"`))
  closing = if word == "set" { " = 1" } else if word == "check" { "<0" } else { "" }
  for first in List.filled_by(94, at => Char(u8(33 + at))) + "é€茶🍵".char_list() {
    rest = "{first}{ending}{closing}"
    spaced = parse("{word} {rest}") catch _ { continue }
    is_key = { parse_key("{first}") == "{first}" } catch _ { false }
    if is_key {
      expect parse("{word}{rest}") fails error
        and error.offset == if first is 'a'..='z' | 'A'..='Z' { 0 } else { word.size }
    } else {
      expect parse("{word}{rest}").statements == spaced.statements
    }
  }
}

const invisible_codes =
  "00A0 00AD 1680 2000 2001 2002 2003 2004 2005 2006 2007 2008 2009 200A 200B "
    + "202F 205F 2060 3000 FEFF"

fn char_of(code: Str) -> Char {
  Char.of(u32(code.parse_digits(16) else panic("it isn't hex"))) else panic("it isn't a character")
}

// Below each character is where one that's put before it would be: in a text (t), in an escape (e)
// or outside.
const sample = ` get é*; set a = (it + -12) * sum(b*); set t="a\"; \\"; check "" <= t; delete t; `
const places = `..............................................ttetttet.........t..................`

test "wherever an invisible character is put, it's kept in a text or else named with its place" {
  for code in invisible_codes.words() {
    for column, place in places.bytes {
      at = sample.char_list()[..column].sum(c => c.utf8_size())
      text = "{sample[..at]}{char_of(code)}{sample[at..]}"
      match place {
        't' => expect parse(text) == parse_logged(text) and parse(text).source == text.trim()
        'e' => expect complaint(text).contains("an escape other than")
        else => expect complaint(text).starts_with("{column + 1}: U+{code} ")
      }
    }
  }
}

test "every other printable character outside ASCII is still a letter" {
  refused = Set.of(invisible_codes.words().map(char_of))
  for code in 0x80..=0x1ffff {
    c = Char.of(u32(code)) else continue
    if c.is_unsafe_to_print() or refused.has(c) { continue }
    expect parse("get {c}{c}").statements == [:get(Target { name: "{c}{c}" })]
  }
}

test "whichever spaces are left out, a script that's accepted means what it would in a log" {
  target = each("a", "_a", "é.1", "a-", "a.*", "*")
  statement = each(
    "get {target} ; delete {target}",
    "set {target} = -1 - it * sum ( {target} )",
    "set {target} = \"*=\" ; check b. == \"\"",
    "check ( b- ) <= count ( {target} )",
  )

  tokens = statement.words().list()
  expect parse(statement) succeeds
  for spaces in 0..(1 << (tokens.size - 1)) {
    var text = ""
    for at, token in tokens {
      text.add(if (spaces >> at) & 1 == 1 { "{token} " } else { token })
    }

    accepted = parse(text) catch _ { continue }
    expect parse_logged(accepted.source) == accepted
  }
}

fn reads_of(text: Str) -> Text {
  var targets = Set<Target>()
  parse(text).add_reads(edit targets)
  targets.map(target => "{target}").join(" ")
}

test reads_of {
  "set a = 1; delete b"          => ""
  "set a = it + (b * sum(c*))"   => "a b c*"
  "get a; set b* = 1; delete c*" => "a b* c*"
  "check count(a) < b; get a"    => "a b"
}
