import ./event_json { event_of }
import ./parser
import ./samples { Edit, Kind }

const lossless = """
  version 1  field loc text  field st codes 1, 2
  version 2
    split loc at "/" into country, depot
    map st 1 => "PU"  2 => "DL"
    allow st "HELD"
    add fast codes true, false = false
    add note text
  """

fn reversed_line(line: Str) -> Text {
  history = parser.parse(lossless)
  back = Reverse.of(history.compile()) else panic("nothing is lost")
  event = event_of(line, back.forward.formulas.keys())
  event_json.encode(back.convert(event)) catch bad { bad.message }
}

test "halves are joined, codes mapped back and constants dropped" {
  expect reversed_line(`{"country":"DE","depot":"H/7","st":"DL","fast":false}`)
    == `{"loc":"DE/H/7","st":2}`
}

test "an event that the older version can't express is refused" {
  cannot = "the older version can't say that "
  expect reversed_line(`{"country":"DE","st":"HELD","fast":false}`) == cannot + `st is "HELD"`
  expect reversed_line(`{"country":"DE","st":"DL","fast":true}`) == cannot + "fast is true"
  expect reversed_line(`{"country":"DE","st":"DL"}`) == cannot + "fast is missing"
  expect reversed_line(`{"country":"N/A","st":"DL","fast":false}`) == cannot + `country is "N/A"`
  expect reversed_line(`{"country":"","st":"DL","fast":false,"note":""}`) == cannot + `note is ""`
  expect reversed_line(`{"st":"DL","fast":false}`) == "in the older version, loc can't be missing"
}

test "an upgraded event comes back as it was" (a: Kind, edits: List<Edit>) {
  history = samples.history_of(a, :one_code, edits)
  forward = history.compile()
  back = Reverse.of(forward) else return
  for value in samples.values().filter(value => history.schema.fields["a"].has(value)) {
    var event = Event.new()
    event.set("a", value)
    event.set("b", :text("x"))
    expect back.convert(forward.convert(event)) == event
  }
}
