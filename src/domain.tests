import ./formula { Step, run_steps }

const any_text = Domain { open: :texts([]) }

test "mapping a list of codes retires the old ones" {
  codes = Domain { listed: Set.of([Value.other("1"), Value.other("2")]) }
  mapping = Mapping { entries: Map.of_pairs([(Value.other("1"), Value.text("a"))]) }
  expect codes.mapped(mapping) == Domain { listed: Set.of([Value.text("a"), Value.other("2")]) }
}

test "the first half of a required text is always there, and never has the separator" {
  first = any_text.before("/")
  expect first.has(:text("DE")) and not first.has(:text("N/A")) and not first.has(:missing)
}

test "the second half may be missing, and may have more separators" {
  rest = any_text.after("/")
  expect rest.has(:missing) and rest.has(:text("HAM/7"))
}

test "a first half has nothing more to give at the same separator" {
  expect any_text.before("/").after("/") == Domain { listed: Set.of([Value.missing]) }
}

// With only two characters, separators often overlap, or hold each other.
table Mark | text: Str {
  dash     | "-"
  slash    | "/"
}

type Marks = List<Mark> where it.size <= 3
data Cut { first: Mark, more: Marks, keeps_rest: Bool }

fn text_of(marks: [Mark]) -> Text { marks.map(mark => mark.text).join("") }

fn Cut.step(self) -> Step {
  separator = @first.text + text_of(@more)
  if @keeps_rest { :after(separator) } else { :before(separator) }
}

// It's proved that a part's domain has every value that reaches it. One that had more would lead to
// the report of a loss that can't happen.
test "after any cuts, a part's domain has only texts that some event gives it" (
  cuts: List<Cut>,
  parts: List<Marks>,
) {
  steps = cuts.map(cut => cut.step())
  var domain = copy any_text, front = ""
  for at, step in steps {
    domain = step.image(domain)
    if step is :after(separator) { front.add("x{separator}") }
    for part in parts.map(marks => text_of(marks)) {
      arrives = run_steps(steps[..at + 1], :text(front + part)) == :text(part)
      expect domain.has(:text(part)) == arrives
    }
  }
}
