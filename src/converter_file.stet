// Converters as JSON files, which run without the history.
import json { Json }
import ./converter { Converter }
import ./formula { Formula }
import ./names
import ./value { Value, is_bare_literal }

pub type Direction = forward | backward

// A reverse converter's file holds the forward formulas too. They're inverted when it's loaded, so
// not even an edited file can reverse an upgrade that loses something.
pub data ConverterFile { older: Text, newer: Text, direction: Direction, converter: Converter }

pub ConverterFile is Json { is_saved = true }

pub data BadFile { message: Text }

pub fn ConverterFile.name(self) -> Text {
  match @direction {
    :forward => "{@older}-to-{@newer}.json"
    :backward => "{@newer}-to-{@older}.json"
  }
}

pub fn ConverterFile.encode(self) -> Text { json.pretty(json.encode(self)) + "\n" }

pub fn decode(contents: [u8]) -> ConverterFile {
  file = json.decode_saved<ConverterFile>(contents) catch e { fail BadFile { message: "{e}" } }

  // Either version's fields may be written, depending on the direction.
  check_names(file.converter.source.fields.keys())
  check_names(file.converter.formulas.keys())
  for name, domain in file.converter.source.fields { check_values(name, domain.listed.keys()) }
  for name, formula in file.converter.formulas { check_values(name, values_in(formula)) }

  file
}

// A field and a group of one name would be written as the same key twice.
fn check_names(fields: [Text]) {
  taken = Set.of(fields)
  for field in fields {
    if names.groups_around(field).first_where(group => taken.has(group)) is some(name) {
      fail BadFile { message: "{name} is both a field and a group" }
    }
  }
}

// The source of a value that isn't text is copied into events as it is.
fn check_values(name: Str, values: [Value]) {
  if values.any(value => value is :other(source) and not is_bare_literal(source)) {
    fail BadFile { message: "a value for {name} isn't JSON" }
  }
}

fn values_in(formula: Formula) -> List<Value> {
  match formula {
    :constant(value) => [value]
    :field(_, steps) =>
      steps.flat_map(step => if step is :recode(mapping) { mapping.mentioned() } else { [] })
  }
}
