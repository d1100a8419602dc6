// The words, names and values that a history is written in.
import json
import scan { Scanner }
import ./value { Value, is_bare_literal }

const line_ends = ascii_set("\r\n")

// Moves to the start of the next token, and returns its first byte. The Scanner isn't told about
// comments, since it would only end them at an LF.
pub fn peek(edit input: Scanner) -> u8? {
  while input.skip_to_token() == '#' { _ = input.eat_until_one_of(line_ends) }
  input.peek_byte()
}

// Moves to the start of the next token, and returns its offset.
pub fn start(edit input: Scanner) -> Size {
  _ = peek(edit input)
  input.offset()
}

pub fn word(edit input: Scanner) -> Text {
  _ = peek(edit input)
  input.eat_chars_while(
    c => not (c.is_space() or c.is_unsafe_to_print() or c is '"' | '#' | ',' | '=')
  )
}

// Skips the next word if it's `keyword`.
pub fn accept(edit input: Scanner, keyword: Str) -> Bool {
  var ahead = copy input
  if word(edit ahead) != keyword { return false }
  input = ahead
  true
}

pub fn keyword(edit input: Scanner, expected: Str) {
  at = start(edit input)
  if not accept(edit input, expected) { fail input.error_at(at, "expected `{expected}`") }
}

pub fn accept_comma(edit input: Scanner) -> Bool { peek(edit input) == ',' and input.eat(",") }

pub fn symbol(edit input: Scanner, expected: Str) {
  _ = peek(edit input)
  input.expect_token(expected)
}

pub fn name(edit input: Scanner) -> Text {
  at = start(edit input)
  found = word(edit input)
  if found.split('.').any(part => part.is_empty()) {
    fail input.error_at(at, "expected a field's name")
  }

  found
}

// Says whether a history could give a field exactly this name.
pub fn is_name(text: Str) -> Bool {
  var input = scan.new(text)
  found = name(edit input) catch _ { return false }
  found == text
}

pub fn is_at_value(edit input: Scanner) -> Bool {
  if peek(edit input) is some('"' | '-' | '0'..='9') { return true }
  var ahead = copy input
  word(edit ahead) is "true" | "false" | "null"
}

pub fn literal(edit input: Scanner) -> Value {
  at = start(edit input)
  if input.peek_byte() == '"' { return :text(quoted(edit input)) }
  found = word(edit input)
  if is_bare_literal(found) { return :other(found) }

  fail input.error_at(at, "expected a text in quotes, a number, true, false or null")
}

pub fn quoted(edit input: Scanner) -> Text {
  at = start(edit input)
  if not input.eat("\"") { fail input.error_at(at, "expected a text in quotes") }
  while not input.eat("\"") {
    _ = input.eat("\\")
    if input.next() is none | some('\n') {
      fail input.error_at(at, "this text has no closing quote")
    }
  }

  source = input.text_since(at)
  if json.unquote(source) is some(text) and not json.has_lone_surrogate(source) { return text }
  fail input.error_at(at, "this text isn't a valid JSON string")
}

// Reads one or more values with commas between them.
pub fn literals(edit input: Scanner) -> List<Value> {
  var values: List<Value> = [literal(edit input)]
  while accept_comma(edit input) { values.push(literal(edit input)) }
  values
}
