const any_text = Domain { open: :texts([]) }

test "mapping a list of codes retires the old ones" {
  codes = Domain { listed: Set.of([Value.other("1"), Value.other("2")]) }
  mapping = Mapping { entries: Map.of_pairs([(Value.other("1"), Value.text("a"))]) }
  expect codes.mapped(mapping) == Domain { listed: Set.of([Value.text("a"), Value.other("2")]) }
}

test "the first half of a required text is always there, and never has the separator" {
  first = any_text.before("/")
  expect first.has(:text("DE")) and not first.has(:text("N/A")) and not first.has(:missing)
}

test "the second half may be missing, and may have more separators" {
  rest = any_text.after("/")
  expect rest.has(:missing) and rest.has(:text("HAM/7"))
}

test "a first half has nothing more to give at the same separator" {
  expect any_text.before("/").after("/") == Domain { listed: Set.of([Value.missing]) }
}
