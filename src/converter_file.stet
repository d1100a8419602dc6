// Converters as JSON files, which run without the history.
import json { Json }
import ./converter { Converter }
import ./formula { Formula }
import ./value { Value, is_bare_literal }

pub type Direction = forward | backward

// A reverse converter's file holds the forward formulas too. They're inverted when it's loaded, so
// not even an edited file can reverse an upgrade that loses something.
pub data ConverterFile { older: Text, newer: Text, direction: Direction, converter: Converter }

pub ConverterFile is Json { is_saved = true }

pub data BadFile { message: Text }

pub fn ConverterFile.name(self) -> Text {
  match @direction {
    :forward => "{@older}-to-{@newer}.json"
    :backward => "{@newer}-to-{@older}.json"
  }
}

pub fn ConverterFile.encode(self) -> Text { json.pretty(json.encode(self)) + "\n" }

pub fn decode(contents: [u8]) -> ConverterFile {
  file = json.decode_saved<ConverterFile>(contents) catch e { fail BadFile { message: "{e}" } }
  for name, formula in file.converter.formulas {
    if not writes_valid_json(formula) { fail BadFile { message: "a value for {name} isn't JSON" } }
  }

  file
}

// The source of a value that isn't text is copied into events as it is.
fn writes_valid_json(formula: Formula) -> Bool {
  match formula {
    :constant(value) => is_valid(value)
    :field(_, steps) => not steps.any(
      step => step is :recode(mapping) and mapping.entries.any((_, to) => not is_valid(to))
    )
  }
}

fn is_valid(value: Value) -> Bool {
  :other(source) = value else return true
  is_bare_literal(source)
}
