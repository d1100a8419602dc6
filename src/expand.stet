// Breaks a statement about several fields into single changes. Each claim says what the whole
// statement does to an event, as if it happened at once.
import ./change { Change, value_after }
import ./event { Event }
import ./names
import ./schema { BadChange, Schema }
import ./value { Separator, Value }

// Deletes a field or a group.
pub fn delete(schema: Schema, place: Str) -> List<Change> {
  claim succeeds == schema.has_place(place)
  claim every event: Event {
    if succeeds and schema.fits(event) {
      every name: Text {
        value_after(result, event, name)
          == if names.is_at(name, place) { Value.missing } else { event.get(name) }
      }
    }
  }

  members = schema.fields_at(place)
  var changes = List<Change>()
  for at, member in members {
    invariant every event: Event {
      every name: Text {
        value_after(changes, event, name)
          == if members[..at].has(name) { Value.missing } else { event.get(name) }
      }
    }

    changes.push(:delete(member))
  }

  changes
}

// Moves a field or a group.
pub fn move(schema: Schema, from: Str, to: Str) -> List<Change> {
  // Each field arrives with its own value, and keeps the part of its name below `from`.
  claim every event: Event {
    every field, _ in schema.fields {
      every name: Text {
        if succeeds and names.moves(field, from, to, name) {
          value_after(result, event, name) == event.get(field)
        }
      }
    }
  }

  // Nothing stays behind, and nothing else is touched.
  claim every event: Event {
    every name: Text {
      if succeeds
          and schema.fits(event)
          and every field, _ in schema.fields { not names.moves(field, from, to, name) } {
        value_after(result, event, name)
          == if names.is_at(name, from) { Value.missing } else { event.get(name) }
      }
    }
  }

  members = schema.fields_at(from)
  if members is [only] and only == from { return [:move(from, to)] }
  if names.is_inside(to, from) {
    fail BadChange { message: "the group {from} can't move into itself" }
  }

  schema.check_free(to)
  targets = members.map(member => names.moved(member, from, to))
  prove every i in 0..members.size {
    names.moves(members[i], from, to, targets[i]) and not schema.fields.has(targets[i])
  }

  move_each(members, targets)
}

// No name is used twice, so no move disturbs another.
fn move_each(sources: [Text], targets: [Text]) -> List<Change> {
  proved require sources.size == targets.size,
    names.are_distinct(sources),
    names.are_distinct(targets)
  proved require every target in targets { not sources.has(target) }
  claim every event: Event {
    every i in 0..sources.size {
      value_after(result, event, targets[i]) == event.get(sources[i])
    }
  }

  claim every event: Event {
    every name: Text {
      targets.has(name)
        or value_after(result, event, name)
          == if sources.has(name) { Value.missing } else { event.get(name) }
    }
  }

  var changes = List<Change>()
  for at, source in sources {
    invariant every event: Event {
      every i in 0..at {
        value_after(changes, event, targets[i]) == event.get(sources[i])
      }
    }

    invariant every event: Event {
      every name: Text {
        targets[..at].has(name)
          or value_after(changes, event, name)
            == if sources[..at].has(name) { Value.missing } else { event.get(name) }
      }
    }

    changes.push(:move(source, targets[at]))
  }

  changes
}

// What's left of a value once `count` pieces have been cut off its front.
spec fn remainder(whole: Value, separator: Separator, count: Int) -> Value {
  if count <= 0 { whole } else { remainder(whole, separator, count - 1).after(separator) }
}

// A split into more than two fields becomes a series of splits, each of which cuts one field off
// the front of the last.
pub fn split(from: Str, separator: Separator, parts: [Text]) -> List<Change> {
  claim succeeds == (parts.size >= 2 and names.are_distinct(parts))

  // Each part gets its own piece, and the last gets all that's left.
  claim every event: Event {
    every i, part in parts {
      left = remainder(event.get(from), separator, i)
      if succeeds {
        value_after(result, event, part)
          == if i == parts.size - 1 { left } else { left.before(separator) }
      }
    }
  }

  claim every event: Event {
    every name: Text {
      if succeeds and not parts.has(name) {
        value_after(result, event, name)
          == if name == from { Value.missing } else { event.get(name) }
      }
    }
  }

  if parts.size < 2 {
    fail BadChange { message: "a split needs at least two fields" }
  }

  if names.repeated(parts) is some(name) {
    fail BadChange { message: "there's already a field named {name}" }
  }

  rest = parts[parts.size - 1]
  var changes: List<Change> = [:split(from, separator, parts[0], rest)]
  for at in 1..parts.size - 1 {
    invariant every event: Event {
      value_after(changes, event, rest) == remainder(event.get(from), separator, at)
    }

    invariant every event: Event {
      every i in 0..at {
        value_after(changes, event, parts[i])
          == remainder(event.get(from), separator, i).before(separator)
      }
    }

    changes.push(:split(rest, separator, parts[at], rest))
  }

  changes
}
