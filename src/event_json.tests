pub fn event_of(line: Str, field_names: [Text]) -> Event {
  read(parse(line), Layout(field_names), :refused)
}

const fields: List<Text> = ["a", "g.x", "g.h.y", "g-1", "g1"]

fn rewritten(line: Str) -> Text {
  encode(event_of(line, fields)) catch bad { bad.message }
}

test "groups are written nested, and in order" {
  expect rewritten(`{"g1":1, "g":{"x":"\u00e9\n","h":{"y":null}}, "g-1":2}`)
    == `{"g-1":2,"g":{"h":{"y":null},"x":"é\n"},"g1":1}`
}

test "a group without fields is left out, but a field's empty object is kept" {
  expect rewritten(`{"a":{},"g":{"h":{}}}`) == `{"a":{}}`
}

test "numbers and nested values pass through exactly" {
  value = each("12345678901234567890123.10", "1E400", "-0", `{"z":[1.0,{"a.b":2}],"a":0}`)
  expect rewritten("\{\"a\":{value}}") == "\{\"a\":{value}}"
}

test "a value may be nested deeper than the parser reads" {
  line = `{"a":` + "[".repeat(20_000) + "]".repeat(20_000) + "}"
  expect rewritten(line) == line
}

test "an extra may be nested as deeply" {
  line = `{"x":` + "[".repeat(20_000) + "]".repeat(20_000) + "}"
  expect encode(read(parse(line), Layout(fields), :kept(Layout([])))) == line
}

test "a line that can't be read without loss is refused" {
  expect rewritten(`{"b":1}`) == `this version has no field "b"`
  expect rewritten(`{"":{"a":1}}`) == `this version has no field ""`
  expect rewritten(`{"g.x":1}`) == `the key "g.x" has a dot in it`
  expect rewritten(`{"g":null}`) == "g has to be an object"
  expect rewritten(`[]`) == "an event has to be an object"
  expect rewritten(`{"a":"\ud800"}`) == "a text has half of a surrogate pair"
  expect event_of(`{"a":1,"a":2}`, fields) fails BadEvent { .. }
  expect event_of(`{"a":1`, fields) fails BadEvent { .. }
}

test "an event reads back as it was written" (values: List<(u8, json.Sample)>) {
  var event = Event.new()
  for (index, sample) in values {
    tree = sample.tree()
    event.set(fields[Int(index) % fields.size], read_value(tree.root()))
  }

  expect event_of(encode(event), fields) == event
}
