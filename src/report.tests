import ./change { replay }
import ./event { Event }
import ./parser
import ./samples { Edit, Kind }

fn report_of(text: Str) -> Text {
  history = parser.parse(text)
  write(history, history.compile())
}

test "each fate is reported, with its reason" {
  history = """
    version 1
      field id text  field st codes 1, 2, 3  field by text  field loc text  field name text
    version 2
      rename by to operator
      map st 1, 2 => "open"
      split loc at "/" into country, depot
      split name at " " into given, family
      default family = ""
    version 3
      delete operator  delete depot
      add by text  add fast codes true, false = false
    """
  expect report_of(history) == """
    Version 1 to version 3

    Original fields
      by: disappears
        operator is deleted in version 3
      id: survives
        goes to id
      loc: partly disappears
        goes to country
        loses the part (loc | after "/")
        depot is deleted in version 3
      name: merges
        goes to family, given
        no longer told apart in the part (name | after " "): missing, ""
      st: merges
        goes to st
        no longer told apart: 1, 2

    Direct converter
      by = missing  (new, and unrelated to the old field of this name)
      country = loc | before "/"
      family = name | after " " | map missing => ""
      fast = false  (new)
      given = name | before " "
      id = id
      st = st | map 1 => "open", 2 => "open"

    Reverse converter: not offered, since information is lost

    """
}

test "a lost part's cuts are listed in the order that they're made" {
  expect report_of(`version 1 field a text  version 2 split a at "/" into a, b, c  delete b`)
    .contains(`loses the part (a | after "/" | before "/")`)
}

test "a field that's added and deleted between the two versions loses nothing" {
  expect report_of(`version 1 field a text  version 2 add b text = ""  version 3 delete b`)
    .ends_with("  a = a\n\nReverse converter: offered, since nothing is lost\n")
}

test "a field disappears if the only part that's kept is one that it never reaches" {
  changes = each(
    `text  version 2 split a at "/" into a, b  delete b  split a at "/" into a, c  delete a`,
    `codes "DE", "NL"  version 2 split a at "/" into a, c  delete a`,
  )
  report = report_of("version 1 field a {changes}")
  expect report.contains("  a: disappears\n") and not report.contains("goes to")
}

fn edits_of(field: u8) -> List<Edit> {
  [:delete(field), :default(field, :slashed), :split_at_slash(field), :split_at_dashes(field)]
}

fn check_derived_fields(history: History) {
  domain = history.schema.fields["a"]
  changes = history.changes()
  values = domain.listed.keys() + samples.values().filter(value => domain.open.has(value))
  upgraded = values.map(value => {
    var event = Event.new()
    event.set("a", value)
    replay(changes, event)
  })

  converter = history.compile()
  derived = derived_by_origin(converter).get("a") else []
  for name, _ in converter.formulas {
    arrivals = Set.of(upgraded.map(event => event.get(name)))
    if arrivals.size > 1 {
      expect derived.has(name)
    } else if arrivals.has(:missing) or not domain.is_finite() {  // Codes may all merge into one.
      expect not derived.has(name)
    }
  }
}

test "in short histories, a field goes to just the fields that something of it reaches" {
  kind = each(Kind.all)
  first = each(edits_of(0))
  later = edits_of(0) + edits_of(1) + edits_of(2) + edits_of(3)
  for second in later {
    for third in later {
      check_derived_fields(samples.history_of(kind, :text, [first, second, third]))
    }
  }
}
