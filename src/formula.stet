// How one field of a converted event is worked out from the original.
import json
import ./domain { Domain }
import ./event { Event }
import ./mapping { Mapping }
import ./value { Separator, Value }

pub type Step = recode(Mapping) | before(Separator) | after(Separator)

// No change combines two fields, so a formula reads at most one.
pub type Formula = constant(Value) | field(name: Text, steps: List<Step>)

pub fn Step.apply(self, value: Value) -> Value {
  claim never panics

  match self {
    :recode(mapping) => mapping.apply(value)
    :before(separator) => value.before(separator)
    :after(separator) => value.after(separator)
  }
}

// Returns a domain with every value that this step can make from one in `domain`.
pub fn Step.image(self, domain: Domain) -> Domain {
  claim every value: Value {
    if domain.has(value) { result.has(@apply(value)) }
  }

  match self {
    :recode(mapping) => domain.mapped(mapping)
    :before(separator) => domain.before(separator)
    :after(separator) => domain.after(separator)
  }
}

pub spec fn outcome(steps: [Step], value: Value) -> Value {
  last = steps.last() else return value
  last.apply(outcome(steps[..steps.size - 1], value))
}

pub fn run_steps(steps: [Step], original: Value) -> Value {
  claim result == outcome(steps, original)

  var value = original
  for at, step in steps {
    invariant value == outcome(steps[..at], original)

    value = step.apply(value)
  }

  value
}

pub spec fn Formula.value_in(self, event: Event) -> Value {
  match self {
    :constant(value) => value
    :field(name, steps) => outcome(steps, event.get(name))
  }
}

pub fn Formula.evaluate(self, event: Event) -> Value {
  claim result == @value_in(event)

  match self {
    :constant(value) => value
    :field(name, steps) => run_steps(steps, event.get(name))
  }
}

// Adds a step at the end. A step on a constant is done right away, and not for each event.
pub fn Formula.then(take self, take step: Step) -> Formula {
  claim every event: Event {
    result.value_in(event) == (old step).apply((old self).value_in(event))
  }

  match take self {
    :constant(value) => :constant(step.apply(value))
    :field(name, steps) => :field(name, steps + [step])
  }
}

// Spells the formula as a pipeline, as in `loc | after "/" | map missing => "?"`.
pub fn Formula.spelling(self) -> Text {
  match self {
    :constant(value) => value.spelling()
    :field(name, steps) => name + steps.map(step => " | {step.spelling()}").join("")
  }
}

fn Step.spelling(self) -> Text {
  match self {
    :recode(mapping) =>
      "map " + mapping.entries.map((from, to) => "{from.spelling()} => {to.spelling()}").join(", ")
    :before(separator) => "before {json.quote(separator)}"
    :after(separator) => "after {json.quote(separator)}"
  }
}
