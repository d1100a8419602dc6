// Generated histories for tests. They use few names and codes, so that changes often meet.
import ./history { History }
import ./parser
import ./value { Value }

pub table Code | spelling: Str {
  x            | `"x"`
  y            | `"y"`
  empty        | `""`
  slashed      | `"x/y"`
  number       | `1`
}

pub table Kind   | spelling: Str {
  text           | "text"
  optional_text  | "optional text"
  codes          | `codes "x", "y", "x/y", "x/", "y--x"`
  optional_codes | `optional codes "x", 1`
  one_code       | `codes "x"`
  anything       | "optional any"
}

// A u8 picks one of the fields that exist at that point.
pub type Edit =
  | add(Code?)
  | delete(u8)
  | move(u8)
  | default(u8, Code)
  | map(u8, Code, Code)
  | exchange(u8, Code, Code)
  | split_at_slash(u8)
  | split_at_dashes(u8)

// Starts with the fields a and b, and makes a version of each edit that the parser accepts.
pub fn history_of(a: Kind, b: Kind, edits: [Edit]) -> History {
  var text = "version 0 field a {a.spelling} field b {b.spelling}\n"
  for index, each_edit in edits {
    longer = "{text}version {index + 1} {statement(each_edit, fields_at_end(text))}\n"
    _ = parser.parse(longer) catch _ { continue }
    text = longer
  }

  parser.parse(text)
}

fn fields_at_end(text: Str) -> List<Text> {
  parser.parse("{text} version y version z").between("y", "z").schema.fields.keys()
}

fn statement(chosen: Edit, fields: [Text]) -> Text {
  // The first free name is taken, so a deleted or moved field is soon recreated.
  free = ["a", "b", "c", "g.a", "g.b", "g.c"].first_where(name => not fields.has(name)) else "d"
  match chosen {
    :add(none) => "add {free} text"
    :add(some(code)) => "add {free} text = {code.spelling}"
    :delete(n) => "delete {pick(fields, n)}"
    :move(n) => "move {pick(fields, n)} to {free}"
    :default(n, code) => "default {pick(fields, n)} = {code.spelling}"
    :map(n, from, to) => "map {pick(fields, n)} {from.spelling} => {to.spelling}"
    :exchange(n, p, q) =>
      "map {pick(fields, n)} {p.spelling} => {q.spelling} {q.spelling} => {p.spelling}"
    :split_at_slash(n) => "split {pick(fields, n)} at \"/\" into {pick(fields, n)}, {free}"
    :split_at_dashes(n) => "split {pick(fields, n)} at \"--\" into {free}, {pick(fields, n)}"
  }
}

fn pick(fields: [Text], n: u8) -> Text {
  if fields.is_empty() { "a" } else { fields[Int(n) % fields.size] }
}

// Every text of up to three of the pieces that the histories mention, and some other values.
pub fn values() -> List<Value> {
  pieces = ["", "x", "y", "/", "--", "-", "x/y"]
  var all = Set.of([Value.missing, Value.other("1"), Value.other("null")])
  for first in pieces {
    for second in pieces {
      for third in pieces { all.add(:text("{first}{second}{third}")) }
    }
  }

  all.keys()
}
