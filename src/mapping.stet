// Code mappings, and how two of them become one.
import ./value { Value }

// Replaces the values that it lists, and leaves every other value as it is.
pub data Mapping { entries: Map<Value, Value> = Map() }

pub fn Mapping.apply(self, value: Value) -> Value { @entries.get(value) else value }

// Returns one mapping that does the work of this one followed by `next`.
pub fn Mapping.then(self, next: Mapping) -> Mapping {
  claim every value: Value { result.apply(value) == next.apply(@apply(value)) }

  var entries = copy next.entries
  for from, to in @entries { entries[from] = next.apply(to) }
  Mapping { entries }
}

// Returns each value that's on either side of an entry, once.
pub fn Mapping.mentioned(self) -> List<Value> {
  claim every from, to in @entries { result.has(from) and result.has(to) }

  Set.of(@entries.keys() + @entries.values()).keys()
}
