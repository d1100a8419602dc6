// Works out how to get an original field back from a converted event, or else what has been lost.
import ./converter { Converter }
import ./domain { Domain }
import ./event { BadEvent, Event }
import ./formula { Step, outcome, run_steps }
import ./mapping { Mapping }
import ./value { Separator, Value, joined }

// A field of the converted event, and the steps that lead to it from the value being recovered.
data Use { field: Str, steps: [Step] }

pub type Recipe =
  | read_field(Text)
  | look_up(fields: List<Text>, originals: Map<List<Value>, Value>)
  | unmap(inverse: Mapping, mapped: Recipe)
  | join(first: Recipe, separator: Separator, rest: Recipe)

// `cuts` are the splits that lead to the part of the field that's affected, with the last one
// first.
pub data Loss { cuts: List<Step> = [], kind: LossKind }
pub type LossKind = dropped | merged(List<Value>)

pub type Recovery = possible(Recipe) | impossible(List<Loss>)

pub spec fn Recipe.gives(self, event: Event, value: Value) -> Bool {
  match self {
    :read_field(name) => event.get(name) == value
    :look_up(fields, originals) => originals.get(fields.map(name => event.get(name))) == value
    :unmap(inverse, mapped) => any code: Value {
      mapped.gives(event, code) and inverse.apply(code) == value
    }
    :join(first, separator, rest) =>
      first.gives(event, value.before(separator)) and rest.gives(event, value.after(separator))
  }
}

pub proof fn gives_one_value(recipe: Recipe, event: Event) {
  claim every a: Value {
    every b: Value {
      if recipe.gives(event, a) and recipe.gives(event, b) { a == b }
    }
  }

  match recipe {
    :read_field(_) | :look_up(_, _) => {}
    :unmap(_, mapped) => gives_one_value(mapped, event)
    :join(first, separator, rest) => {
      gives_one_value(first, event)
      gives_one_value(rest, event)
    }
  }
}

pub fn Recipe.evaluate(self, event: Event) -> Value {
  claim every value: Value {
    if @gives(event, value) { succeeds and result == value }
  }

  match self {
    :read_field(name) => event.get(name)
    :look_up(fields, originals) =>
      originals.get(fields.map(name => event.get(name))) else fail no_older_form(event, fields)
    :unmap(inverse, mapped) => inverse.apply(mapped.evaluate(event))
    :join(first, separator, rest) => joined(first.evaluate(event), separator, rest.evaluate(event))
  }
}

// Refuses an event because of what it has in these fields.
pub fn no_older_form(event: Event, fields: [Text]) -> BadEvent {
  found = fields.map(name => "{name} is {event.get(name).spelling()}").join(" and ")
  BadEvent { message: "the older version can't say that {found}" }
}

// Says whether the event's fields are what these uses make from `value`.
spec fn comes_from(event: Event, uses: [Use], value: Value) -> Bool {
  every use in uses { event.get(use.field) == outcome(use.steps, value) }
}

spec fn Recipe.recovers(self, domain: Domain, uses: [Use]) -> Bool {
  every event: Event {
    every value: Value {
      if domain.has(value) and comes_from(event, uses, value) { @gives(event, value) }
    }
  }
}

// Says whether the recipe gets the field `name` back from every event that the converter makes.
pub spec fn Recipe.restores(self, converter: Converter, name: Text) -> Bool {
  every original: Event {
    every converted: Event {
      if converter.turns(original, converted) { @gives(converted, original.get(name)) }
    }
  }
}

pub proof fn restored_is_preserved(recipe: Recipe, converter: Converter, name: Text) {
  require recipe.restores(converter, name)
  claim converter.preserves(name)

  prove every converted: Event {
    every a: Value {
      every b: Value {
        if recipe.gives(converted, a) and recipe.gives(converted, b) { a == b }
      }
    }
  } by {
    gives_one_value(recipe, converted)
  }
}

pub fn recover_field(converter: Converter, name: Text) -> Recovery {
  require converter.source.fields.has(name)
  claim if result is :possible(recipe) { recipe.restores(converter, name) }

  var uses = List<Use>()
  for field, formula in converter.formulas {
    invariant every original: Event {
      every converted: Event {
        if converter.turns(original, converted) { comes_from(converted, uses, original.get(name)) }
      }
    }

    if formula is :field(origin, steps) and origin == name { uses.push(Use { field, steps }) }
  }

  recover(converter.source.fields[name], uses)
}

fn recover(domain: Domain, uses: [Use]) -> Recovery {
  claim if result is :possible(recipe) { recipe.recovers(domain, uses) }

  if domain.is_finite() { return recover_codes(domain, uses) }
  use = uses.first() else return :impossible([Loss { kind: :dropped }])

  // A field only branches where it's split, so the first use shows what happens to it next.
  step = use.steps.first() else return :possible(:read_field(use.field))
  match step {
    :recode(mapping) => recover_mapped(domain, uses, mapping)
    :before(separator) | :after(separator) => recover_split(domain, uses, separator)
  }
}

// A list of codes can simply be tried one at a time.
fn recover_codes(domain: Domain, uses: [Use]) -> Recovery {
  require domain.is_finite()
  claim if result is :possible(recipe) { recipe.recovers(domain, uses) }

  codes = domain.listed.keys()
  if uses.is_empty() and codes.size > 1 { return :impossible([Loss { kind: :dropped }]) }
  results = codes.map(code => uses.map(use => run_steps(use.steps, code)))
  originals = inverted(codes, results) else return :impossible(merges(codes, results))
  :possible(:look_up(uses.map(use => Text(use.field)), originals))
}

fn recover_mapped(domain: Domain, uses: [Use], mapping: Mapping) -> Recovery {
  claim if result is :possible(recipe) { recipe.recovers(domain, uses) }

  // Any value that the mapping doesn't mention stays as it is, and nothing else turns into it.
  codes = mapping.mentioned().filter(code => domain.has(code))
  results = codes.map(code => mapping.apply(code))
  later = recover_after(:recode(mapping), domain, uses)
  if later is :possible(mapped) and inverted(codes, results) is some(entries) {
    inverse = Mapping { entries }
    prove every value: Value {
      if domain.has(value) { inverse.apply(mapping.apply(value)) == value }
    } by {
      cases codes.has(value)
    }

    return :possible(:unmap(inverse, mapped))
  }

  :impossible(merges(codes, results) + later.losses())
}

fn recover_split(domain: Domain, uses: [Use], separator: Separator) -> Recovery {
  claim if result is :possible(recipe) { recipe.recovers(domain, uses) }

  first = recover_after(:before(separator), domain, uses)
  rest = recover_after(:after(separator), domain, uses)
  if first is :possible(start) and rest is :possible(end) {
    return :possible(:join(start, separator, end))
  }

  :impossible(first.losses_in(:before(separator)) + rest.losses_in(:after(separator)))
}

// Recovers the result of `step`, from the uses that begin with it.
fn recover_after(step: Step, domain: Domain, uses: [Use]) -> Recovery {
  claim if result is :possible(recipe) {
    every event: Event {
      every value: Value {
        if domain.has(value) and comes_from(event, uses, value) {
          recipe.gives(event, step.apply(value))
        }
      }
    }
  }

  recover(step.image(domain), uses_after(step, uses))
}

fn uses_after(step: Step, uses: [Use]) -> List<Use> {
  claim every event: Event {
    every value: Value {
      if comes_from(event, uses, value) { comes_from(event, result, step.apply(value)) }
    }
  }

  var remaining = List<Use>()
  for use in uses {
    invariant every event: Event {
      every value: Value {
        if comes_from(event, uses, value) { comes_from(event, remaining, step.apply(value)) }
      }
    }

    if use.steps.size > 0 and use.steps[0] == step {
      proof first_step_first(use.steps)
      remaining.push(Use { field: use.field, steps: use.steps[1..] })
    }
  }

  remaining
}

proof fn first_step_first(steps: [Step]) {
  require steps.size > 0
  claim every value: Value {
    outcome(steps, value) == outcome(steps[1..], steps[0].apply(value))
  }

  if steps.size > 1 { first_step_first(steps[..steps.size - 1]) }
}

// Maps each result back to its code, unless two codes have the same result.
fn inverted<K: Key + Copy>(codes: [Value], results: [K]) -> Map<K, Value>? {
  require codes.size == results.size
  claim if result is some(originals) {
    (every i in 0..codes.size { originals.get(results[i]) == codes[i] })
      and every key, _ in originals { results.has(key) }
  }

  var originals = Map<K, Value>()
  for at, code in codes {
    if originals.has(results[at]) { return none }
    originals[results[at]] = code
  }

  originals
}

fn merges<K: Key + Copy>(codes: [Value], results: [K]) -> List<Loss> {
  var groups = Map<K, List<Value>>()
  for at, code in codes { groups.get_or_insert(results[at], []).push(code) }
  groups.values().filter(group => group.size > 1).map(group => Loss { kind: :merged(group) })
}

pub fn Recovery.losses(take self) -> List<Loss> {
  match take self {
    :possible(_) => []
    :impossible(losses) => losses
  }
}

// The losses are changed in place, since a copy at each of many splits would take too long.
fn Recovery.losses_in(take self, cut: Step) -> List<Loss> {
  var losses = @losses()
  for edit loss in losses { loss.cuts.push(cut) }
  losses
}
