// A tracking event.
import ./value { Value }

// Fields are found by their whole name, such as "scan.place.country", so nesting is only a matter
// of how an event is read and written.
pub type Event { pub readonly values: Map<Text, Value> }
  // A missing field has no entry, so two events with the same fields are equal.
  claim every _, value in @values { value is not :missing }

// An event that can't be converted.
pub data BadEvent { message: Text }

pub fn Event.new() -> Event { Event { values: Map() } }

pub fn Event.get(self, name: Str) -> Value { @values.get(name) else :missing }

pub fn Event.set(edit self, name: Str, take value: Value) {
  claim every other: Text {
    @get(other) == if other == name { old value } else { (old self).get(other) }
  }

  if value is :missing { @values.swap_remove(name) } else { @values[name] = value }
}

// Returns the name of a field in which the two events differ.
pub fn Event.difference_from(self, other: Event) -> Text? {
  claim if result is some(name) { @get(name) != other.get(name) }
  claim if result is none {
    every name: Text { @get(name) == other.get(name) }
  }

  for name, value in @values {
    if value != other.get(name) { return name }
  }

  for name, value in other.values {
    if value != @get(name) { return name }
  }

  none
}
