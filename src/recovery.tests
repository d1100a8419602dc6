import ./change { replay }
import ./event_json
import ./history { History }
import ./parser
import ./samples { Edit, Kind }

fn recovery_of_a(history: History) -> Recovery { recover_field(history.compile(), "a") }

fn survives(kind: Str, changes: Str) -> Bool {
  recovery_of_a(parser.parse("version 1 field a {kind} version 2 {changes}")) is :possible(_)
}

test "a mapping loses nothing unless two values meet" {
  expect survives("codes 1, 2", "map a 1 => 2  2 => 3")
  expect not survives("codes 1, 2", "map a 1 => 2")
  expect not survives("text", `map a "DL" => "delivered"`)  // An old event may say "delivered".
  expect survives("text", `map a "DL" => 40`)
  expect not survives("any", `map a "DL" => 40`)
  expect survives("text", `map a "x" => "y"  "y" => "x"`)
}

test "a default loses nothing only if no old event can have its value" {
  expect not survives("optional text", `default a = "N/A"`)
  expect survives("optional codes 1", "allow a 0  default a = 0")
  expect survives("optional text", `split a at "/" into a, b  default a = "N/A"`)
  expect not survives("text", `split a at "/" into a, b  default b = ""`)
}

test "a split loses nothing unless a half that matters is deleted" {
  expect survives("optional text", `split a at "/" into a, b, c`)
  expect not survives("text", `split a at "/" into a, b, c  delete b`)
  expect survives(`codes "DL-1", "PU-2"`, `split a at "-" into a, b  delete b`)
  expect not survives(`codes "DL-1", "DL-2"`, `split a at "-" into a, b  delete b`)
}

test "a second split loses nothing by what the first has ruled out" {
  expect survives("text", `split a at " " into a, b  split a at ", " into a, c  default c = ""`)
  expect survives("text", `split a at "-" into a, b  split a at "--" into a, c  delete c`)
  expect survives("text", `split a at "--" into a, b  split a at "-" into a, c  default c = "-"`)
  expect not survives(
    "text",
    `split a at "--" into a, b  split a at "/" into a, c  default c = "-"`,
  )
}

test "a deleted field is lost, unless it only ever had one value" {
  expect not survives("text", "delete a  add a text")
  expect survives("codes 1", "delete a")
  expect not survives("optional codes 1", "delete a")
}

// Replays many values of the field a, and says whether two of them end as the same event.
fn has_collision(history: History) -> Bool {
  var event = Event.new(), seen = Set<Text>()
  changes = history.changes()
  for value in samples.values().filter(value => history.schema.fields["a"].has(value)) {
    event.set("a", value)
    line = event_json.encode(replay(changes, event))
    if seen.has(line) { return true }
    seen.add(line)
  }

  false
}

test "no two values of a surviving field meet, and a lost one has a reason" (
  a: Kind,
  edits: List<Edit>,
) {
  history = samples.history_of(a, :text, edits)
  match recovery_of_a(history) {
    :possible(_) => expect not has_collision(history)
    :impossible(losses) => expect not losses.is_empty()
  }
}

// The field a starts as number 0, and its halves are 1 and 2 after a split.
fn edits_of(field: u8) -> List<Edit> {
  [
    :delete(field),
    :default(field, :slashed),
    :map(field, :x, :slashed),
    :exchange(field, :x, :empty),
    :split_at_slash(field),
    :split_at_dashes(field),
  ]
}

test "in short histories, every loss that's found is real" {
  kind = each(Kind.all)
  first = each(edits_of(0))
  for second in edits_of(0) + edits_of(1) + edits_of(2) {
    for third in edits_of(1) + edits_of(2) {
      history = samples.history_of(kind, :text, [first, second, third])
      expect (recovery_of_a(history) is :impossible(_)) == has_collision(history)
    }
  }
}
