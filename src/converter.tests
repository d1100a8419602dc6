import ./parser
import ./samples { Edit, Kind }

fn formulas_of(text: Str) -> Map<Text, Formula> {
  history = parser.parse(text)
  history.compile().formulas
}

test "a chain of renames and moves becomes one copy" {
  expect formulas_of(
    "version 1 field a text  version 2 rename a to b  move b to g.c  rename g to h"
  ) == Map.of_pairs([("h.c", Formula.field("a", []))])
}

test "work on a deleted field is discarded, and its namesake is a constant" {
  expect formulas_of(
    `version 1 field a text  version 2 map a "x" => "y"  delete a  add a text = "x"  map a "x" => "z"`
  ) == Map.of_pairs([("a", Formula.constant(:text("z")))])
}

test "a converted event matches the replay, and fits the newer version" (
  a: Kind,
  b: Kind,
  edits: List<Edit>,
) {
  history = samples.history_of(a, b, edits)
  changes = history.changes()
  converter = history.compile()
  var target = copy history.schema
  for change in changes { target.apply(change) }

  b_values = samples.values().filter(value => history.schema.fields["b"].has(value))
  for index, value in samples.values().filter(value => history.schema.fields["a"].has(value)) {
    var event = Event.new()
    event.set("a", value)
    event.set("b", b_values[(index + 1) % b_values.size])
    converted = converter.convert(event)
    expect converted == replay(changes, event)
    target.check(converted)
  }
}
