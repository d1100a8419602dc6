import ./event_json { event_of }
import ./parser

// The last version merges two codes, one of which the first version lacks.
const sample = """
  version 9  field a codes 1, 2
  version 5  rename a to b  allow b 3
  version 7  map b 3 => 1
  """

fn routed(from: Size, to: Size, line: Str) -> Text {
  route = Route.of(parser.parse(sample), from, to) else return "no route"
  event_json.encode(route.convert(event_of(line, route.source_fields()))) catch bad { bad.message }
}

test "a route goes forward or back by the order of the history" {
  expect routed(0, 2, `{"a":2}`) == `{"b":2}` and routed(1, 2, `{"b":3}`) == `{"b":1}`
  expect routed(1, 0, `{"b":2}`) == `{"a":2}`
  expect routed(1, 0, `{"b":3}`) == "the older version can't say that b is 3"
}

test "a route from a version to itself checks the event, and changes nothing" {
  expect routed(0, 0, `{"a":1}`) == `{"a":1}` and routed(1, 1, `{"b":3}`) == `{"b":3}`
  expect routed(2, 2, `{"b":3}`) == "b can't be 3"
}

test "there's no route back only if the pair itself loses information" {
  expect routed(2, 1, `{"b":2}`) == "no route"
  expect routed(2, 0, `{"b":2}`) == `{"a":2}`
}
