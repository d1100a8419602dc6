// Converts by dropping every field, so only the extras are left. Returns them, or the refusal.
fn carried(source: [Text], target: [Text], line: Str) -> Text {
  carrier = Carrier(source, () => target, keeps_extras: true)
  event_json.encode(carrier.convert(event_json.parse(line), _ => Event.new())) catch bad {
    bad.message
  }
}

fn kept(line: Str) -> Text {
  carried(["a", "g.x", "h.x"], ["b", "g.y", "g.k.y", "h"], line)
}

fn rejoined(line: Str) -> Text { carried(["a"], ["g.x", "g.h.y"], line) }

pub fn clash_of(extra: Str, place: Str) -> Text {
  "this version has no field \"{extra}\", and as an extra it would clash with the target's {place}"
}

test "an extra may hold any JSON, which is written as an any value is" {
  value = each("null", `{}`, "[]", "1.50", `""`, `{"z":{},"a.b":[1E400]}`)
  expect kept(`{"a":1,"x":` + value + `,"g":{"x":2,"z":` + value + "}}")
    == `{"g":{"z":` + value + `},"x":` + value + "}"
  expect kept(`{"x": { "\u0061": [ "\u00e9\/" ] } }`) == `{"x":{"a":["é/"]}}`
}

test "an extra's key may have anything in it but a dot" {
  key = json.quote(each("", " ", "a b", "\"#,=", "\n\\", "é"))
  expect kept("\{{key}:1}") == "\{{key}:1}"
  expect kept("\{\"g\":\{{key}:1}}") == "\{\"g\":\{{key}:1}}"
  expect kept(`{"x.y":1}`) == `the key "x.y" has a dot in it`
  expect kept(`{"g":{".":1}}`) == `the key "." has a dot in it`
}

test "a group isn't an extra, and a line that can't be read is still refused" {
  expect kept(`{"g":{},"h":{},"x":1}`) == `{"x":1}`
  expect kept(`{"g":1}`) == "g has to be an object"
  expect kept(`{"x":"\ud800"}`) == "a text has half of a surrogate pair"
  expect kept(each(`{"x":1,"x":1}`, `{"x":{"y":1,"y":1}}`)) == "has a duplicate key in an object"
}

test "an extra can't replace a field or a group of the target, or lie inside a field" {
  value = each("1", "null", `{}`, `{"z":1}`)
  expect kept(`{"b":` + value + "}") == clash_of("b", "field b")
  expect kept(`{"g":{"y":` + value + "}}") == clash_of("g.y", "field g.y")
  expect kept(`{"g":{"k":` + value + "}}")
    == if value == `{"z":1}` { `{"g":{"k":{"z":1}}}` } else { clash_of("g.k", "group g.k") }
  expect kept(`{"h":{"z":` + value + "}}") == clash_of("h.z", "field h")
  expect kept(`{"bb":1,"g":{"b":2,"k-":3}}`) == `{"bb":1,"g":{"b":2,"k-":3}}`
}

test "an object joins the target's group only if none of it would be lost" {
  line = `{"g":{"e":{},"h":{"z":{"b.":1,"a":2}}}}`
  expect rejoined(line) == line
  expect rejoined(`{"g":` + each(`{}`, "1", "null", "[1]") + "}") == clash_of("g", "group g")
  expect rejoined(`{"g":{"z":1,"h":{}}}`) == clash_of("g.h", "group g.h")
  expect rejoined(`{"g":{"h":{"y":1}}}`) == clash_of("g.h.y", "field g.h.y")
  expect rejoined(`{"g":{"h.z":1}}`) == `the key "h.z" has a dot in it`
}

test "whatever's left behind in a group is written as the target would write it again" (
  members: List<(u8, Text, json.Sample)>,
) {
  target: List<Text> = ["g.x"]
  var event = Event.new()
  for (index, key, sample) in members {
    group = ["", "g.", "g.h.", "k.", "k.m."][Int(index) % 5]
    tree = sample.tree()
    event.set(
      "{group}{["h-", "k ", "m!", "z"][Int(index) % 4]}{key.replace(".", "")}",
      :other(tree.root().json()),
    )
  }

  line = event_json.encode(event)
  once = carried(["g.x", "g.h.x", "k.m.x"], target, line)
  expect json.parse(once).root().equals(json.parse(line).root())
  expect carried(target, target, once) == once
}
