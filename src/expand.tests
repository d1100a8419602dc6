import ./change { replay }
import ./event_json { event_of }
import ./parser

// Upgrades an event that has the group g, and two fields whose names only start as g's does.
fn upgraded(statement: Str) -> Text {
  fields =
    "field g.a text  field g.h.a text  field g.h.b optional text  field gh text  field g-1 text"
  history = parser.parse("version 1 {fields} version 2 {statement}") catch e {
    return "{e.message}"
  }

  line = `{"g":{"a":"1","h":{"a":"2"}},"gh":"3","g-1":"4"}`
  event = event_of(line, history.schema.fields.keys())
  event_json.encode(replay(history.changes(), event))
}

test "a deleted group takes its inner groups with it, and nothing else" {
  expect upgraded("delete g") == `{"g-1":"4","gh":"3"}`
  expect upgraded("delete g.h") == `{"g-1":"4","g":{"a":"1"},"gh":"3"}`
  expect upgraded("delete g  add g.h.a text") == `{"g-1":"4","gh":"3"}`
  expect upgraded("delete h") == "there's no field named h"
}

test "a moved group keeps its shape, and never mixes with another" {
  expect upgraded("move g to é.g") == `{"g-1":"4","gh":"3","é":{"g":{"a":"1","h":{"a":"2"}}}}`
  expect upgraded("rename g.h to g") == `{"g-1":"4","g":{"a":"1","g":{"a":"2"}},"gh":"3"}`
  expect upgraded("move g.h to g") == "there's already a group named g"
  expect upgraded("move g to gh.g") == "gh is a field, so it can't hold gh.g"
}

fn split_text(text: Str, parts: [Text]) -> Text {
  var event = Event.new()
  event.set("a", :text(text))
  event_json.encode(replay(split("a", "--", parts), event))
}

test "the last part gets all that's left, and those that the text doesn't reach are missing" {
  parts: List<Text> = ["b", "c", "d", "e"]
  expect split_text("1--2--3--4--5", parts) == `{"b":"1","c":"2","d":"3","e":"4--5"}`
  expect split_text("1--", parts) == `{"b":"1","c":""}`
  expect split_text("-----", parts) == `{"b":"","c":"","d":"-"}`
}

test "any of the parts can keep the whole field's name" {
  expect split_text("1--2--3", ["a", "b", "c"]) == `{"a":"1","b":"2","c":"3"}`
  expect split_text("1--2--3", ["b", "a", "c"]) == `{"a":"2","b":"1","c":"3"}`
  expect split_text("1--2--3", ["b", "c", "a"]) == `{"a":"3","b":"1","c":"2"}`
  expect split_text("1", ["b", "a", "c"]) == `{"b":"1"}`
}
