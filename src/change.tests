fn event_of(fields: [(Str, Str)]) -> Event {
  var event = Event.new()
  for (name, text) in fields { event.set(name, :text(text)) }
  event
}

fn default_to(name: Str, text: Str) -> Change {
  :recode(name, Mapping { entries: Map.of_pairs([(Value.missing, Value.text(text))]) })
}

test "changes apply in order" {
  changes: List<Change> = [
    :move("loc", "place"),
    :split("place", "/", "place", "depot"),
    default_to("depot", "?"),
  ]
  expect replay(changes, event_of([("loc", "DE/HAM")]))
    == event_of([("place", "DE"), ("depot", "HAM")])
  expect replay(changes, event_of([("loc", "DE")])) == event_of([("place", "DE"), ("depot", "?")])
  expect replay(changes, event_of([])) == event_of([("depot", "?")])
}

test "a recreated field takes its default, and not its old value" {
  changes: List<Change> = [
    :delete("by"),
    :add("by", Domain { open: :anything }),
    default_to("by", "nobody"),
  ]
  expect replay(changes, event_of([("by", "Ann")])) == event_of([("by", "nobody")])
}
