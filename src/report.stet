// The report on which of a version's information survives an upgrade, merges or disappears.
import ./converter { Converter }
import ./formula { Formula }
import ./history { History }
import ./recovery { Loss, Recovery, recover_field, restored_is_preserved }
import ./reverse { Reverse }

data Deletion { field: Text, version: Text }

// `converter` has to be the one that was compiled from `span`.
pub fn write(span: History, converter: Converter) -> Text {
  claim if result.ends_with("nothing is lost\n") {
    every name, _ in converter.source.fields { converter.preserves(name) }
  }

  var out = "Version {span.oldest()} to version {span.newest()}\n\nOriginal fields\n"
  derived = derived_by_origin(converter)
  deletions = deletions_by_origin(span)
  for name in converter.source.fields.keys().sorted() {
    out.add(describe_field(converter, name, derived.get(name) else [], deletions.get(name) else []))
  }

  out.add("\nDirect converter\n")
  for name in converter.formulas.keys().sorted() {
    out.add("  {describe_formula(name, converter)}\n")
  }

  verdict = if Reverse.of(converter) is none {
    "not offered, since information is lost"
  } else {
    "offered, since nothing is lost"
  }

  out + "\nReverse converter: {verdict}\n"
}

fn describe_field(
  converter: Converter,
  name: Text,
  derived: [Text],
  deletions: [Deletion],
) -> Text {
  require converter.source.fields.has(name)
  claim if result.starts_with("  {name}: survives") { converter.preserves(name) }

  recovery = recover_field(converter, name)
  if recovery is :possible(recipe) {
    proof restored_is_preserved(recipe, converter, name)
  }

  var details = List<Text>()
  if not derived.is_empty() { details.push("goes to {derived.sorted().join(", ")}") }
  for loss in (copy recovery).losses() {
    if not is_total(loss) { details.push(describe_loss(name, loss)) }
  }

  for deletion in deletions {
    details.push("{deletion.field} is deleted in version {deletion.version}")
  }

  "  {name}: {fate(recovery)}\n" + details.map(detail => "    {detail}\n").join("")
}

fn fate(recovery: Recovery) -> Text {
  match recovery {
    :possible(_) => "survives"
    :impossible(losses) if losses.any(is_total) => "disappears"
    :impossible(losses) if losses.any(loss => loss.kind is :dropped) => "partly disappears"
    :impossible(_) => "merges"
  }
}

fn is_total(loss: Loss) -> Bool { loss.kind is :dropped and loss.cuts.is_empty() }

fn describe_loss(name: Str, loss: Loss) -> Text {
  part = Formula.field(name, loss.cuts.reversed()).spelling()
  match loss.kind {
    :dropped => "loses the part ({part})"
    :merged(values) => {
      place: Text = if loss.cuts.is_empty() { "" } else { " in the part ({part})" }
      "no longer told apart{place}: {values.map(value => value.spelling()).join(", ")}"
    }
  }
}

fn describe_formula(name: Str, converter: Converter) -> Text {
  formula = converter.formulas[name]
  remark = match formula {
    :field(_, _) => ""
    :constant(_) if converter.source.fields.has(name) =>
      "  (new, and unrelated to the old field of this name)"
    :constant(_) => "  (new)"
  }

  "{name} = {formula.spelling()}{remark}"
}

// Returns the newer version's fields that are worked out from each original one.
fn derived_by_origin(converter: Converter) -> Map<Text, List<Text>> {
  var derived = Map<Text, List<Text>>()
  for name, formula in converter.formulas {
    if formula is :field(origin, _) { derived.get_or_insert(origin, []).push(name) }
  }

  derived
}

// A converter keeps no trace of what it discarded, so this follows the fields again.
fn deletions_by_origin(span: History) -> Map<Text, List<Deletion>> {
  var deletions = Map<Text, List<Deletion>>(), so_far = Converter.identity(span.schema)
  for version in span.versions {
    for change in version.changes {
      if change is :delete(field) and so_far.formulas[field] is :field(origin, _) {
        deletions.get_or_insert(origin, []).push(Deletion { field, version: version.name })
      }

      so_far.follow(change)
    }
  }

  deletions
}
