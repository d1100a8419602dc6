import ./parser

fn feed_of(
  text: Str,
  target: Str,
  stamp: Str,
  unstamped: Str? = none,
  keeps_extras: Bool = false,
) -> Feed {
  history = parser.parse(text)
  Feed(history, target, Stamp(stamp, history), unstamped, keeps_extras)
}

fn fed(edit feed: Feed, line: Str) -> Text {
  event_json.encode(feed.convert(line)) catch bad { bad.message }
}

test "a history of one version checks each event, and prints it in the usual form" {
  var feed = feed_of("version 1  field a text  field z optional any", "1", "v")
  expect fed(edit feed, `{"z":[1, 2], "v":1, "a":"\u0078"}`) == `{"a":"x","v":"1","z":[1,2]}`
  expect fed(edit feed, `{"v":1,"a":1}`) == "a can't be 1"
}

test "a version is never guessed" {
  var feed = feed_of("version 3  field a text  version null", "3", "v")
  expect fed(edit feed, `{"a":"x"}`) == "the stamp v is missing"
  expect fed(edit feed, `{"v":3.0,"a":"x"}`) == `there's no version "3.0"`
  expect fed(edit feed, `{"v":"","a":"x"}`) == `there's no version ""`
  expect fed(edit feed, `{"v":null,"a":"x"}`) == "the stamp v can't be null"
  expect fed(edit feed, `{"v":"null","a":"x"}`) == `{"a":"x","v":"3"}`
}

test "a group only goes if the stamp leaves it empty" {
  var feed = feed_of("version 1  field a text", "1", "g.h.v", unstamped: "1")
  expect fed(edit feed, each(`{"a":"x"}`, `{"a":"x","g":{"h":{"v":1}}}`))
    == `{"a":"x","g":{"h":{"v":"1"}}}`
  expect fed(edit feed, `{"a":"x","g":{"h":{"v":1},"k":{}}}`) == `this version has no field "g.k"`
  expect fed(edit feed, `{"a":"x","g":{"h":{}}}`) == `this version has no field "g"`
  expect fed(edit feed, `{"a":"x","g.h.v":1}`) == `the key "g.h.v" has a dot in it`
}

test "only the versions that are met get compiled" {
  var feed = feed_of("version 1  field a text  version 2  version 3  version 4", "3", "v")
  for version in ["4", "1", "9", "4"] { _ = fed(edit feed, `{"a":"x","v":` + version + "}") }
  expect feed.lanes.keys() == ["4", "1"]
}

test "a line only counts under the unstamped version if it's an event with no stamp" {
  var feed = feed_of("version 1  field a text  version 2", "2", "v", unstamped: "1")
  expect feed.counts().is_empty()

  unstamped = [`{"a":"x"}`, `{}`]
  untold = [`{"v":null}`, `{"v":3}`, `[]`, `{"v":1`, `{"v":1,"v":2}`, `{"v":1,"a":"\ud800"}`]
  for line in untold { _ = fed(edit feed, line) }
  for line in unstamped { _ = fed(edit feed, line) }
  expect feed.counts() == ["version 1: 1 converted, 1 refused", "no version: 6 refused"]
}

test "lines that are taken out of the counts leave no trace in them" (
  kept: List<u8>,
  dropped: List<u8>,
) {
  lines = [`{"a":"x"}`, `{}`, `{"v":2}`, `{"v":2,"a":"x"}`, `{"v":3}`, `{"v":4}`, "["]
  var feed = feed_of("version 1  field a text  version 2  version 3  delete a", "2", "v", "1")
  for pick in kept { _ = fed(edit feed, lines[Int(pick) % lines.size]) }
  counts = feed.counts()

  for pick in dropped { _ = fed(edit feed, lines[Int(pick) % lines.size]) }
  for pick in dropped { feed.uncount(lines[Int(pick) % lines.size]) }
  expect feed.counts() == counts
}

test "extras may share the stamp's groups, but can't take their place" {
  var feed = feed_of("version 1  field a text", "1", "g.h.v", unstamped: "1", keeps_extras: true)
  stamp = each("", `"v":1,`)
  expect fed(edit feed, `{"a":"x","g":{"k":{},"h":{` + stamp + `"w":2}}}`)
    == `{"a":"x","g":{"h":{"v":"1","w":2},"k":{}}}`
  expect fed(edit feed, `{"a":"x","g":{"h":{` + stamp + `"k.l":1}}}`)
    == `the key "k.l" has a dot in it`

  value = each(`{}`, "1", "null", "[]")
  expect fed(edit feed, `{"a":"x","g":` + value + "}").ends_with("the target's group g")
  expect fed(edit feed, `{"a":"x","g":{"k":1,"h":` + value + "}}")
    .ends_with("the target's group g.h")
}

test "an extra in the stamp's group can't pass for a later field there" {
  var feed =
    feed_of("version 1  field a text  version 2  add g.b any", "2", "g.v", keeps_extras: true)
  expect fed(edit feed, `{"a":"x","g":{"v":1,"c":2}}`) == `{"a":"x","g":{"c":2,"v":"2"}}`
  expect fed(edit feed, `{"a":"x","g":{"v":1,"b":2}}`).ends_with("the target's field g.b")
  expect feed.counts() == ["version 1: 1 converted, 1 refused"]
}
