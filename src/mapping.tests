fn mapping(pairs: [(Str, Str)]) -> Mapping {
  Mapping { entries: Map.of(pairs, ((from, to)) => (Value.text(from), Value.text(to))) }
}

test "a mapping's entries apply at once, so it can swap two codes" {
  swapped = mapping([("a", "b"), ("b", "a")])
  expect swapped.apply(:text("a")) == :text("b")
  expect swapped.apply(:text("b")) == :text("a")
  expect swapped.apply(:text("c")) == :text("c")
}

test "a number isn't the same code as its text" {
  expect mapping([("10", "a")]).apply(:other("10")) == :other("10")
}

test "a composed mapping also covers the codes that only the second one lists" {
  expect mapping([("a", "b")]).then(mapping([("b", "c"), ("a", "d")]))
    == mapping([("a", "c"), ("b", "c")])
}
