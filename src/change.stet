// The changes that a version can make to the format, and what each does to an event.
import ./domain { Domain }
import ./event { Event }
import ./mapping { Mapping }
import ./value { Separator, Value }

pub type Change =
  | add(name: Text, domain: Domain)
  | allow(name: Text, codes: Set<Value>)  // Scanners may send these codes from now on.
  | delete(name: Text)
  | move(from: Text, to: Text)            // A rename is a move within a group.
  | recode(name: Text, mapping: Mapping)  // A default is a mapping from `missing`.
  | split(from: Text, separator: Separator, first: Text, rest: Text)

// What the field `name` holds once `event` has been through all the changes. This is the meaning of
// a history, which both `replay` and the direct converters are proved to follow.
pub spec fn value_after(changes: [Change], event: Event, name: Text) -> Value {
  last = changes.last() else return event.get(name)
  earlier = changes[..changes.size - 1]
  match last {
    :add(field, _) | :delete(field) if name == field => :missing
    :move(from, to) if name == to => value_after(earlier, event, from)
    :recode(field, mapping) if name == field => mapping.apply(value_after(earlier, event, name))
    :split(from, separator, _, rest) if name == rest =>
      value_after(earlier, event, from).after(separator)
    :split(from, separator, first, _) if name == first =>
      value_after(earlier, event, from).before(separator)
    :move(from, _) | :split(from, _, _, _) if name == from => :missing
    else => value_after(earlier, event, name)
  }
}

// Upgrades an event the slow way, by applying every change in order.
pub fn replay(changes: [Change], original: Event) -> Event {
  claim every name: Text { result.get(name) == value_after(changes, original, name) }

  var event = original
  for at, change in changes {
    invariant every name: Text {
      event.get(name) == value_after(changes[..at], original, name)
    }

    change.apply(edit event)
  }

  event
}

fn Change.apply(self, edit event: Event) {
  match self {
    :add(name, _) | :delete(name) => event.set(name, :missing)
    :allow(_, _) => {}
    :move(from, to) => {
      value = event.get(from)
      event.set(from, :missing)
      event.set(to, value)
    }
    :recode(name, mapping) => event.set(name, mapping.apply(event.get(name)))
    :split(from, separator, first, rest) => {
      whole = event.get(from)
      event.set(from, :missing)
      event.set(first, whole.before(separator))
      event.set(rest, whole.after(separator))
    }
  }
}

// What a field held when it was deleted has no effect on any field afterwards, whether or not its
// name is used again: two events that differed only in that field end up the same.
pub proof fn deleted_value_is_forgotten(
  changes: [Change],
  at: Size,
  deleted: Text,
  a: Event,
  b: Event,
) {
  require at < changes.size and changes[at] is :delete(field) and field == deleted
  require every name: Text {
    name == deleted or value_after(changes[..at], a, name) == value_after(changes[..at], b, name)
  }

  claim every name: Text {
    value_after(changes, a, name) == value_after(changes, b, name)
  }

  if at < changes.size - 1 {
    deleted_value_is_forgotten(changes[..changes.size - 1], at, deleted, a, b)
  }
}

// Upgrading in two legs, by way of the event `middle`, is the same as upgrading in one.
pub proof fn upgrades_chain(first: [Change], second: [Change], original: Event, middle: Event) {
  require every name: Text { middle.get(name) == value_after(first, original, name) }
  claim every name: Text {
    value_after(second, middle, name) == value_after(first + second, original, name)
  }

  if second.size > 0 {
    upgrades_chain(first, second[..second.size - 1], original, middle)
  }
}
