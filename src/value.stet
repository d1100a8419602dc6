// What one field of an event holds, and how a text is split and joined again.
import json

// Being missing counts as a value, so that a default is just a mapping from `missing`.
pub type Value =
  | missing
  | text(Text)
  | other(Text)  // Any other JSON value, kept as its source so that no number is rounded.

pub type Separator = Text where it.size > 0

// Returns the text before the first separator. If there's no separator, that's the whole value.
pub fn Value.before(self, separator: Separator) -> Value {
  claim never panics

  :text(whole) = self else return self
  at = whole.find_bytes(separator) else return self
  :text(whole[..at])
}

// Returns the text after the first separator. If there's no separator, it's missing rather than
// empty, which keeps "a" apart from "a/".
pub fn Value.after(self, separator: Separator) -> Value {
  claim never panics

  :text(whole) = self else return :missing
  at = whole.find_bytes(separator) else return :missing
  :text(whole[at + separator.size..])
}

// Undoes a split.
pub fn joined(first: Value, separator: Separator, rest: Value) -> Value {
  claim every whole: Value {
    if first == whole.before(separator) and rest == whole.after(separator) { result == whole }
  }

  if first is :text(start) and rest is :text(end) { :text(start + separator + end) } else { first }
}

// Spells the value as it's written in a history or an event.
pub fn Value.spelling(self) -> Text {
  match self {
    :missing => "missing"
    :text(text) => json.quote(text)
    :other(source) => source
  }
}

// Says whether this is JSON for a code that isn't a text.
pub fn is_bare_literal(source: Str) -> Bool {
  source is "true" | "false" | "null" or json.Number.of(source) is not none
}
