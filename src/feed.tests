import ./outcome { Counts }
import ./parser

pub fn feed_of(
  text: Str,
  target: Str,
  stamp: Str,
  unstamped: Str? = none,
  keeps_extras: Bool = false,
) -> Feed {
  history = parser.parse(text)
  Feed(history, target, Stamp(stamp, history), unstamped, keeps_extras)
}

fn fed(edit feed: Feed, line: Str) -> Text {
  match feed.convert(line) {
    :converted(event, _) => event_json.encode(event)
    :refused(reason, _) => reason
  }
}

pub fn counts_of(edit feed: Feed, lines: [Str]) -> List<Text> {
  var counts = Counts()
  for line in lines {
    match feed.convert(line) {
      :converted(_, version) => counts.add_converted(version)
      :refused(_, version) => counts.add_refused(version)
    }
  }

  counts.by_version(feed.history)
}

test "a history of one version checks each event, and prints it in the usual form" {
  var feed = feed_of("version 1  field a text  field z optional any", "1", "v")
  expect fed(edit feed, `{"z":[1, 2], "v":1, "a":"\u0078"}`) == `{"a":"x","v":"1","z":[1,2]}`
  expect fed(edit feed, `{"v":1,"a":1}`) == "a can't be 1"
}

test "a version is never guessed" {
  var feed = feed_of("version 3  field a text  version null", "3", "v")
  expect fed(edit feed, `{"a":"x"}`) == "the stamp v is missing"
  expect fed(edit feed, `{"v":3.0,"a":"x"}`) == `there's no version "3.0"`
  expect fed(edit feed, `{"v":"","a":"x"}`) == `there's no version ""`
  expect fed(edit feed, `{"v":null,"a":"x"}`) == "the stamp v can't be null"
  expect fed(edit feed, `{"v":"null","a":"x"}`) == `{"a":"x","v":"3"}`
}

test "a group only goes if the stamp leaves it empty" {
  var feed = feed_of("version 1  field a text", "1", "g.h.v", unstamped: "1")
  expect fed(edit feed, each(`{"a":"x"}`, `{"a":"x","g":{"h":{"v":1}}}`))
    == `{"a":"x","g":{"h":{"v":"1"}}}`
  expect fed(edit feed, `{"a":"x","g":{"h":{"v":1},"k":{}}}`) == `this version has no field "g.k"`
  expect fed(edit feed, `{"a":"x","g":{"h":{}}}`) == `this version has no field "g"`
  expect fed(edit feed, `{"a":"x","g.h.v":1}`) == `the key "g.h.v" has a dot in it`
}

test "only the versions that are met get compiled" {
  var feed = feed_of("version 1  field a text  version 2  version 3  version 4", "3", "v")
  for version in ["4", "1", "9", "4"] { _ = fed(edit feed, `{"a":"x","v":` + version + "}") }
  expect feed.lanes.keys() == ["4", "1"]
}

test "a line only counts under the unstamped version if it's an event with no stamp" {
  var feed = feed_of("version 1  field a text  version 2", "2", "v", unstamped: "1")
  expect counts_of(edit feed, []).is_empty()

  unstamped = [`{"a":"x"}`, `{}`]
  untold = [`{"v":null}`, `{"v":3}`, `[]`, `{"v":1`, `{"v":1,"v":2}`, `{"v":1,"a":"\ud800"}`]
  expect counts_of(edit feed, untold[..] + unstamped[..])
    == ["version 1: 1 converted, 1 refused", "no version: 6 refused"]
}

test "extras may share the stamp's groups, but can't take their place" {
  var feed = feed_of("version 1  field a text", "1", "g.h.v", unstamped: "1", keeps_extras: true)
  stamp = each("", `"v":1,`)
  expect fed(edit feed, `{"a":"x","g":{"k":{},"h":{` + stamp + `"w":2}}}`)
    == `{"a":"x","g":{"h":{"v":"1","w":2},"k":{}}}`
  expect fed(edit feed, `{"a":"x","g":{"h":{` + stamp + `"k.l":1}}}`)
    == `the key "k.l" has a dot in it`

  value = each(`{}`, "1", "null", "[]")
  expect fed(edit feed, `{"a":"x","g":` + value + "}").ends_with("the target's group g")
  expect fed(edit feed, `{"a":"x","g":{"k":1,"h":` + value + "}}")
    .ends_with("the target's group g.h")
}

test "an extra in the stamp's group can't pass for a later field there" {
  var feed =
    feed_of("version 1  field a text  version 2  add g.b any", "2", "g.v", keeps_extras: true)
  (free, taken) = (`{"a":"x","g":{"v":1,"c":2}}`, `{"a":"x","g":{"v":1,"b":2}}`)
  expect fed(edit feed, free) == `{"a":"x","g":{"c":2,"v":"2"}}`
  expect fed(edit feed, taken).ends_with("the target's field g.b")
  expect counts_of(edit feed, [free, taken]) == ["version 1: 1 converted, 1 refused"]
}
