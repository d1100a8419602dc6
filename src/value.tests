fn halves(value: Value, separator: Separator) -> (Value, Value) {
  (value.before(separator), value.after(separator))
}

test "a text is split at its first separator" {
  expect halves(:text("DE/HAM/7"), "/") == (Value.text("DE"), Value.text("HAM/7"))
  expect halves(:text("Köln → Łódź"), " → ") == (Value.text("Köln"), Value.text("Łódź"))
  expect halves(:text("aaa"), "aa") == (Value.text(""), Value.text("a"))
}

test "the second half is missing without a separator, and empty after a final one" {
  expect halves(:text("DE"), "/") == (Value.text("DE"), Value.missing)
  expect halves(:text("DE/"), "/") == (Value.text("DE"), Value.text(""))
  expect halves(:missing, "/") == (Value.missing, Value.missing)
}
