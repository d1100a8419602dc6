// Extras are the keys that a vendor adds to an event. They go around a converter, and not through
// it.
import json
import ./event { BadEvent, Event }
import ./event_json { Extras, Layout }
import ./names
import ./value { Value }

// Reads one version's events for a converter, and refuses their extras or carries them around it.
pub type Carrier { source: Layout, extras: Extras }

// The target's fields are only asked for if extras are kept, since they can be slow to work out.
pub fn Carrier.new(
  source_fields: [Text],
  target_fields: fn() -> List<Text>,
  keeps_extras: Bool,
) -> Carrier {
  extras: Extras = if keeps_extras { :kept(Layout(target_fields())) } else { :refused }
  Carrier { source: Layout(source_fields), extras }
}

// `convert` is only given the event's fields.
pub fn Carrier.convert(
  self,
  document: json.Doc,
  convert: fn(take Event) -> Event fails BadEvent,
) -> Event {
  event = event_json.read(document, @source, @extras)
  :kept(target) = @extras else return convert(event)
  (fields, extras) = separate(event, @source)
  var printed = combine(convert(fields), extras, target)
  pack_lost_groups(edit printed, extras, target)
  printed
}

// Returns the event's fields, and its extras.
fn separate(take event: Event, source: Layout) -> (Event, Event) {
  claim every name: Text {
    value = (old event).get(name)
    (result.0.get(name), result.1.get(name))
      == if source.fields.has(name) { (value, Value.missing) } else { (Value.missing, value) }
  }

  var extras = Event.new()
  for name, value in event.values {
    invariant every other: Text {
      extras.get(other)
        == if _rest.has(other) or source.fields.has(other) {
          Value.missing
        } else {
          event.get(other)
        }
    }

    if not source.fields.has(name) { extras.set(name, value) }
  }

  for name, _ in extras.values {
    invariant every other: Text {
      event.get(other)
        == if extras.values.has(other) and not _rest.has(other) {
          Value.missing
        } else {
          (old event).get(other)
        }
    }

    event.set(name, :missing)
  }

  (event, extras)
}

// Says whether the name is a field or a group of the target, or lies inside one of its fields.
spec fn is_taken(name: Text, target: Layout) -> Bool {
  any field in target.fields { names.is_at(field, name) or names.is_inside(name, field) }
}

fn combine(take converted: Event, extras: Event, target: Layout) -> Event {
  claim fails == any name, _ in extras.values { is_taken(name, target) }

  // Each extra arrives with its own name and value, and nothing else is touched.
  claim every name: Text {
    if succeeds {
      result.get(name)
        == if extras.values.has(name) { extras.get(name) } else { (old converted).get(name) }
    }
  }

  // No field gets its value from an extra, not even one that would otherwise be missing.
  claim every field in target.fields {
    if succeeds { result.get(field) == (old converted).get(field) }
  }

  for name, value in extras.values {
    check_free(name, target)
    converted.set(name, value)
  }

  converted
}

// This goes by the version and not the event, or an extra could pass for a field that's missing.
fn check_free(name: Str, target: Layout) {
  claim fails == is_taken(name, target)

  if target.fields.has(name) { fail clash(name, "field", name) }
  if target.groups.has(name) { fail clash(name, "group", name) }
  if names.groups_around(name).first_where(group => target.fields.has(group)) is some(field) {
    fail clash(name, "field", field)
  }
}

fn clash(extra: Str, kind: Str, place: Str) -> BadEvent {
  BadEvent {
    message: "this version has no field {json.quote(extra)}, and as an extra it would clash with "
      + "the target's {kind} {place}",
  }
}

// The target version reads a group that it lacks as one extra, which sorts by the group's own name.
// Packing it now keeps a second run from changing the order.
fn pack_lost_groups(edit event: Event, extras: Event, target: Layout) {
  var packs = Map<Text, Event>()
  for name, value in extras.values {
    groups = names.groups_around(name)
    lost = groups.first_where(group => not target.groups.has(group)) else continue
    event.set(name, :missing)
    packs.get_or_insert(lost, Event.new()).set(name[lost.size + 1..], value)
  }

  for group, pack in packs { event.set(group, :other(event_json.encode(pack))) }
}
