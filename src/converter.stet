// Direct converters, and the compiler that makes them by following each field through the changes.
import ./change { Change, replay, value_after }
import ./event { Event }
import ./formula { Formula }
import ./schema { Schema }
import ./simplify
import ./value { Value }

// Takes events that fit `source`, and has a formula for each field of the newer version.
pub data Converter { source: Schema, formulas: Map<Text, Formula> }

pub spec fn Converter.value_of(self, event: Event, name: Text) -> Value {
  if @formulas.get(name) is some(formula) { formula.value_in(event) } else { :missing }
}

// Says whether the converter accepts `original`, and turns it into `converted`.
pub spec fn Converter.turns(self, original: Event, converted: Event) -> Bool {
  @source.fits(original) and every name: Text { converted.get(name) == @value_of(original, name) }
}

// Says whether the original field `name` can be told from the converted event.
pub spec fn Converter.preserves(self, name: Text) -> Bool {
  every a: Event {
    every b: Event {
      every converted: Event {
        if @turns(a, converted) and @turns(b, converted) { a.get(name) == b.get(name) }
      }
    }
  }
}

pub fn Converter.convert(self, event: Event) -> Event {
  claim succeeds == @source.fits(event)
  claim if succeeds { @turns(event, result) }

  @source.check(event)
  var converted = Event.new()
  for field, formula in @formulas {
    invariant every name: Text {
      converted.get(name) == if _rest.has(name) { Value.missing } else { @value_of(event, name) }
    }

    converted.set(field, formula.evaluate(event))
  }

  converted
}

pub spec fn Converter.implements(self, changes: [Change]) -> Bool {
  every event: Event {
    if @source.fits(event) {
      every name: Text { @value_of(event, name) == value_after(changes, event, name) }
    }
  }
}

pub fn compile(source: Schema, changes: [Change]) -> Converter {
  claim identical(result.source, source) and result.implements(changes)

  var converter = Converter.identity(source)
  for at, change in changes {
    invariant identical(converter.source, source) and converter.implements(changes[..at])

    converter.follow(change)
  }

  converter.simplified()
}

// A direct converter accepts every event of its version, and gives exactly the same record as
// applying every change in order.
pub proof fn direct_equals_replay(source: Schema, changes: [Change], event: Event) {
  require source.fits(event)
  claim compile(source, changes).convert(event) == replay(changes, event)
}

pub fn Converter.identity(source: Schema) -> Converter {
  claim identical(result.source, source) and result.implements([])

  var formulas = Map<Text, Formula>()
  for name, _ in source.fields {
    invariant every field: Text {
      formulas.has(field) == (source.fields.has(field) and not _rest.has(field))
    }

    invariant every field, formula in formulas { formula is :field(origin, []) and origin == field }

    formulas[name] = :field(name, [])
  }

  Converter { source, formulas }
}

// Applies a change to the formulas, as `replay` would to the values that they stand for. A deleted
// field takes its formula with it, which discards all the work that went into it.
pub fn Converter.follow(edit self, change: Change) {
  match change {
    :add(name, _) => @formulas[name] = :constant(:missing)
    :allow(_, _) => {}
    :delete(name) => @formulas.swap_remove(name)
    :move(from, to) => {
      moved = @remove(from)
      @formulas[to] = moved
    }
    :recode(name, mapping) => {
      recoded = @remove(name).then(:recode(mapping))
      @formulas[name] = recoded
    }
    :split(from, separator, first, rest) => {
      whole = @remove(from)
      @formulas[first] = whole.then(:before(separator))
      @formulas[rest] = whole.then(:after(separator))
    }
  }
}

fn Converter.remove(edit self, name: Str) -> Formula {
  @formulas.swap_remove(name) else :constant(:missing)
}

fn Converter.simplified(self) -> Converter {
  claim identical(result.source, @source)
  claim every event: Event {
    if @source.fits(event) {
      every name: Text { result.value_of(event, name) == @value_of(event, name) }
    }
  }

  var formulas = Map<Text, Formula>()
  for name, formula in @formulas {
    invariant every field, shorter in formulas {
      every event: Event {
        if @source.fits(event) { shorter.value_in(event) == @value_of(event, field) }
      }
    }

    formulas[name] = simplify.simplified(formula, @source)
  }

  Converter { source: @source, formulas }
}
