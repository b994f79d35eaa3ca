// The language that transactions are written in. README.md has its grammar.
import scan
import ./records { Target, Value }

pub data Script {
  source: Text,  // The script on one line, for the log.
  statements: List<Statement>,
}

pub type Statement =
  | get(Target)
  | set(Target, Expression)
  | delete(Target)
  | check(Expression, Comparison, Expression)

// The word that a statement starts with.
type Word = get | set | delete | check

pub type Expression =
  | literal(Value)
  | record(Text)
  | current  // `it`: the value of the record that's being set.
  | sum(Target)
  | count(Target)
  // Operators of one precedence, applied from the left. As a list, a long sum needs no deep stack.
  | chain(Expression, List<(Operator, Expression)>)

pub table Operator | symbol: Str {
  add              | "+"
  subtract         | "-"
  multiply         | "*"
  divide           | "/"
}

// The parser tries these in order, so `<=` has to come before `<`.
pub table Comparison | symbol: Str {
  equal              | "=="
  not_equal          | "!="
  at_most            | "<="
  at_least           | ">="
  less               | "<"
  greater            | ">"
}

// A slip is a likely typo that would otherwise fit the grammar. A new script can't have one, but a
// log may hold scripts from before that rule, which keep their meaning.
type Slips = refused | allowed

const digits = ascii_set("0123456789")
const letters = ascii_set_where(c => c is 'a'..='z' | 'A'..='Z')

// A key can't start as a number or an operator does.
fn starts_key(c: Char) -> Bool {
  c is 'a'..='z' | 'A'..='Z' | '_' or (Int(c) > 127 and not c.is_unsafe_to_print())
}

fn continues_key(c: Char) -> Bool { starts_key(c) or c is '0'..='9' | '.' | ':' | '/' | '-' }

// Returns the word that comes next, which is empty if there's none.
fn eat_name(edit input: scan.Scanner) -> Text {
  _ = input.skip_to_token()
  if input.peek() is some(first) and starts_key(first) {
    input.eat_chars_while(continues_key)
  } else {
    ""
  }
}

fn read_target(edit input: scan.Scanner) -> Target {
  name = eat_name(edit input)
  if input.eat("*") { return Target { name, is_prefix: true } }
  if name.is_empty() {
    fail input.error("expected a key, or a pattern such as price.*")
  }

  if name == "it" { fail input.error("`it` can't be a key") }
  Target { name }
}

fn read_number(edit input: scan.Scanner) -> Int {
  start = input.offset()
  _ = input.eat("-")
  if input.eat_while(digits).is_empty() { fail input.error("expected a digit") }
  input.text_since(start).to_int() else fail input.error_at(start, "the number is too large")
}

// Reads the rest of a text, after its opening quote. Control characters are refused, so that all
// that's stored is safe to print.
fn read_text(edit input: scan.Scanner) -> Text {
  var text = ""
  loop {
    text.add(input.eat_chars_while(c => c != '"' and c != '\\' and not c.is_unsafe_to_print()))
    if input.eat(`"`) { return text }
    if input.eat(`\"`) {
      text.add(`"`)
    } else if input.eat(`\\`) {
      text.add(`\`)
    } else if input.is_at_end() {
      fail input.error("the text has no closing quote")
    } else {
      fail input.error(`a text can't have a control character, or an escape other than \" and \\`)
    }
  }
}

fn read_operand(edit input: scan.Scanner, allows_it: Bool) -> Expression {
  max_depth 200

  if input.eat_token("(") {
    inner = read_sum(edit input, allows_it)
    input.expect_token(")")
    return inner
  }

  if input.eat(`"`) { return :literal(:text(read_text(edit input))) }
  if input.peek_byte() is some('-' | '0'..='9') {
    return :literal(:number(read_number(edit input)))
  }

  name = eat_name(edit input)
  if name.is_empty() { fail input.error("expected a number, a text or a key") }
  if name == "it" {
    if not allows_it { fail input.error("`it` can only be used in a set") }
    return :current
  }

  if (name == "sum" or name == "count") and input.eat_token("(") {
    target = read_target(edit input)
    input.expect_token(")")
    return if name == "sum" { :sum(target) } else { :count(target) }
  }

  :record(name)
}

fn eat_operator(edit input: scan.Scanner, choices: [Operator]) -> Operator? {
  for operator in choices {
    if input.eat_token(operator.symbol) { return operator }
  }

  none
}

fn read_product(edit input: scan.Scanner, allows_it: Bool) -> Expression {
  first = read_operand(edit input, allows_it)
  var rest = List<(Operator, Expression)>()
  while eat_operator(edit input, [:multiply, :divide]) is some(operator) {
    rest.push((operator, read_operand(edit input, allows_it)))
  }

  if rest.is_empty() { first } else { :chain(first, rest) }
}

fn read_sum(edit input: scan.Scanner, allows_it: Bool) -> Expression {
  first = read_product(edit input, allows_it)
  var rest = List<(Operator, Expression)>()
  while eat_operator(edit input, [:add, :subtract]) is some(operator) {
    rest.push((operator, read_product(edit input, allows_it)))
  }

  if rest.is_empty() { first } else { :chain(first, rest) }
}

fn read_comparison(edit input: scan.Scanner) -> Comparison {
  for comparison in Comparison.all {
    if input.eat_token(comparison.symbol) { return comparison }
  }

  fail input.error("expected ==, !=, <, <=, > or >=")
}

// This follows a statement's word. In `delete_old`, the rest would be the key `_old`.
fn refuse_key_after_word(input: scan.Scanner, word: Word) {
  if input.peek() is some(next) and starts_key(next) {
    fail input.error("expected a space after `{word.name}`")
  }
}

// This follows the target of a set. In `set a*=2`, that would be the pattern `a*`.
fn refuse_sign_before_equals(input: scan.Scanner) {
  last = input.offset() - 1
  sign = input.text[last]
  if sign is '*' | '-' | '/' | ':' | '.' and input.peek_byte() == '=' {
    advice = "put a space before `=`, or use `it`, as in `set a = it * 2`"
    fail input.error_at(last, "there's no `{Char(sign)}=`; {advice}")
  }
}

fn read_statement(edit input: scan.Scanner, slips: Slips) -> Statement {
  _ = input.skip_to_token()
  start = input.offset()
  word = Word.from_name(input.eat_word(letters))
    else fail input.error_at(start, "expected get, set, delete or check")
  if slips is :refused { refuse_key_after_word(input, word) }

  match word {
    :get => :get(read_target(edit input))
    :delete => :delete(read_target(edit input))
    :set => {
      target = read_target(edit input)
      if slips is :refused { refuse_sign_before_equals(input) }
      input.expect_token("=")
      :set(target, read_sum(edit input, true))
    }
    :check => {
      left = read_sum(edit input, false)
      comparison = read_comparison(edit input)
      :check(left, comparison, read_sum(edit input, false))
    }
  }
}

// These look like a space or like nothing, and would count as letters.
fn is_invisible(c: Char) -> Bool {
  Int(c) is 0xa0 | 0xad | 0x1680 | 0x2000..=0x200b | 0x202f | 0x205f | 0x2060 | 0x3000 | 0xfeff
}

// This has a pass of its own, so that the character is named even where it breaks up a token.
fn refuse_invisible(text: Str) {
  if text.is_ascii() { return }
  var input = scan.new(text), is_quoted = false
  while input.peek() is some(c) {
    if is_invisible(c) and not is_quoted {
      name = "U+{Int(c).hex(4).upper_ascii()}"
      fail input.error("{name} can only be in a quoted text; remove it, or type a plain space")
    }

    _ = input.next()
    if c == '"' { is_quoted = not is_quoted }
    if c == '\\' and is_quoted { _ = input.next() }
  }
}

fn read_script(text: Str, slips: Slips) -> Script {
  if slips is :refused { refuse_invisible(text) }

  var input = scan.new(text), statements = List<Statement>()
  loop {
    statements.push(read_statement(edit input, slips) catch TooDeep {} {
      fail input.error("the parentheses are nested too deeply")
    })

    if not input.eat_token(";") or input.skip_to_token() is none { break }
  }

  input.expect_end()

  // A text can't hold a control character, so any that's here is white space between tokens.
  var source = ""
  for c in text.trim().chars {
    source.push_char(if c.is_unsafe_to_print() { ' ' } else { c })
  }

  Script { source, statements }
}

pub fn parse(text: Str) -> Script { read_script(text, :refused) }

// Parses a script that's already committed. Whatever was once accepted has to stay so here.
pub fn parse_logged(text: Str) -> Script { read_script(text, :allowed) }

// Parses a key or a pattern that stands by itself.
pub fn parse_target(text: Str) -> Target {
  var input = scan.new(text)
  target = read_target(edit input)
  input.expect_end()
  target
}

pub fn parse_key(text: Str) -> Text {
  target = parse_target(text)
  if target.is_prefix {
    fail scan.new(text).error("expected one key, and not a pattern")
  }

  target.name
}

fn Expression.add_reads(self, edit targets: Set<Target>, subject: Target?) {
  match self {
    :literal(_) => {}
    :record(key) => targets.add(Target { name: key })
    :current => targets.add(subject else panic("`it` is outside a set"))
    :sum(target) | :count(target) => targets.add(target)
    :chain(first, rest) => {
      first.add_reads(edit targets, subject)
      for (_, operand) in rest { operand.add_reads(edit targets, subject) }
    }
  }
}

// Adds all that the script may read. A script can't compute a key, so that's known before it runs,
// and the store can fetch it all in one pass.
pub fn Script.add_reads(self, edit targets: Set<Target>) {
  for statement in @statements {
    match statement {
      :get(target) => targets.add(target)
      :delete(target) => if target.is_prefix { targets.add(target) }
      :set(target, expression) => {
        if target.is_prefix { targets.add(target) }
        expression.add_reads(edit targets, target)
      }
      :check(left, _, right) => {
        left.add_reads(edit targets, none)
        right.add_reads(edit targets, none)
      }
    }
  }
}
