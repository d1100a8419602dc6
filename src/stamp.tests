import ./parser

// Only version 2 has `note`, and no version has `tmp`.
const sample = """
  version 1  field id text  field extra any
  version 2  move id to scan.place.id  add note text
  version 3  delete note  move extra to tmp  move tmp to more
  """

fn refusal(name: Str) -> Text? {
  _ = Stamp(name, parser.parse(sample)) catch BadStamp(bad) { return bad.message }
  none
}

test "a stamp may share a group with fields, or begin as a field's name does" {
  expect refusal(each("v", "meta.v", "scan.v", "scan.place.v", "ids", "sc", "é", "tmp")) is none
}

test "a stamp can't be a field or a group of any version, or lie inside a field" {
  expect refusal("id") == "in version 1, there's already a field named id"
  expect refusal("note") == "in version 2, there's already a field named note"
  expect refusal("more") == "in version 3, there's already a field named more"
  expect refusal("scan.place") == "in version 2, there's already a group named scan.place"
  expect refusal("extra.a.v") == "in version 1, extra is a field, so it can't hold extra.a.v"
}

test "a stamp is named as a field is" {
  name = each("", ".", "v.", ".v", "a..v", "a v", " v", "v\n", "#v", "v#", "a,v", "a=v", "\"v\"")
  expect refusal(name) == "no field could have the name {json.quote(name)}"
}

fn stamp_of(line: Str) -> Text? {
  document = json.parse(line)
  Stamp { name: "meta.v" }.version_in(document.root())
}

test "a text or a number gives the version as it's spelled" {
  expect stamp_of(`{"meta":{"v":3}}`) == "3" and stamp_of(`{"meta":{"v":"\u0033"}}`) == "3"
  expect stamp_of(`{"meta":{"v":3.0}}`) == "3.0" and stamp_of(`{"meta":{"v":3e0}}`) == "3e0"
}

test "any other value is refused, and doesn't pass for having no stamp" {
  value = each("null", "true", "[3]", `{"v":3}`)
  expect stamp_of(`{"meta":{"v":` + value + "}}") fails BadEvent {
    message: "the stamp meta.v can't be {value}",
  }
}

test "a stamp is only found in its own group" {
  expect stamp_of(each(`{}`, `{"v":3}`, `{"meta.v":3}`, `{"meta":3}`, `{"meta":{}}`)) is none
}

test "a stamp is only as deep as an event can be read" {
  deepest = "s.".repeat(9_999) + "v"
  expect refusal(deepest) is none
  expect refusal("s.{deepest}") == "it's nested too deeply to be read"

  document = event_json.parse(`{"s":`.repeat(9_999) + `{"v":3` + "}".repeat(10_000))
  expect Stamp { name: deepest }.version_in(document.root()) == "3"
}
