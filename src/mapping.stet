// Code mappings, and how two of them become one.
import ./value { Value }

// Replaces the values that it lists, and leaves every other value as it is.
pub data Mapping { entries: Map<Value, Value> = Map() }

pub fn Mapping.apply(self, value: Value) -> Value { @entries.get(value) else value }

// Returns one mapping that does the work of this one followed by `next`.
pub fn Mapping.then(self, next: Mapping) -> Mapping {
  claim every value: Value { result.apply(value) == next.apply(@apply(value)) }

  var entries = copy next.entries
  for from, to in @entries { entries[from] = next.apply(to) }
  Mapping { entries }
}
