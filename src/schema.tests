import ./value { Value }

const any_text = Domain { open: :texts([]) }

fn sample() -> Schema {
  status = Domain { listed: Set.of([Value.other("10"), Value.missing]) }
  Schema { fields: Map.of_pairs([("id", any_text), ("scan.status", status)]) }
}

fn refusal(change: Change) -> Text? {
  var schema = sample()
  schema.apply(change) catch bad { return bad.message }
  none
}

fn recode_status(from: Value, to: Value) -> Change {
  :recode("scan.status", Mapping { entries: Map.of_pairs([(from, to)]) })
}

test "no change overwrites a field or a group" {
  expect refusal(:move("scan.status", "id")) == "there's already a field named id"
  expect refusal(:add("scan", any_text)) == "there's already a group named scan"
  expect refusal(:move("scan.status", "id.status")) == "id is a field, so it can't hold id.status"
  expect refusal(:split("id", "-", "a", "a")) == "there's already a field named a"
}

test "a field can turn into a group of the same name" {
  expect refusal(:move("id", "id.number")) is none
  expect refusal(:split("id", "-", "id.prefix", "id.number")) is none
}

test "a change has to suit its field" {
  expect refusal(:delete("nope")) == "there's no field named nope"
  expect refusal(recode_status(:other("11"), :text("a"))) == "scan.status is never 11"
  expect refusal(recode_status(:missing, :other("11"))) == "scan.status can't hold the default 11"
  expect refusal(:split("scan.status", "-", "a", "b"))
    == "scan.status can't be split, since it isn't always text"
}

test "an event fits if it has each required field, only known codes and nothing else" {
  var schema = sample(), event = Event.new()
  expect schema.misfit(event) == "id"
  event.set("id", :text("P1"))
  expect schema.misfit(event) is none
  event.set("scan.status", :other("11"))
  expect schema.misfit(event) == "scan.status"
  schema.apply(:allow("scan.status", Set.of([Value.other("11")])))
  expect schema.misfit(event) is none
  event.set("extra", :text("x"))
  expect schema.misfit(event) == "extra"
}
