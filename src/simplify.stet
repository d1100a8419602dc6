// Makes a formula shorter without changing its result for any value that its field can hold.
import ./domain { Domain }
import ./event { Event }
import ./formula { Formula, Step, outcome, run_steps }
import ./mapping { Mapping }
import ./schema { Schema }
import ./value { Value }

pub fn simplified(formula: Formula, source: Schema) -> Formula {
  claim every event: Event {
    if source.fits(event) { result.value_in(event) == formula.value_in(event) }
  }

  :field(name, steps) = formula else return formula
  domain = source.fields.get(name) else return :constant(run_steps(steps, :missing))
  if fixed_result(steps, domain) is some(value) { return :constant(value) }

  composed: List<Step> = if domain.is_finite() {
    [:recode(tabulated(steps, domain.listed))]
  } else {
    fused(steps)
  }

  :field(name, pruned(composed, domain))
}

// A split may make a part that no old event reaches, which is then always missing or a default.
// Codes that are all mapped to one don't count, since they do arrive.
fn fixed_result(steps: [Step], original: Domain) -> Value? {
  claim every value: Value {
    if result is some(fixed) and original.has(value) { outcome(steps, value) == fixed }
  }

  if not steps.any(step => step is :after(_)) { return none }
  var domain = copy original, codes_arrive = original.is_finite()
  for at, step in steps {
    invariant every value: Value {
      if original.has(value) { domain.has(outcome(steps[..at], value)) }
    }

    domain = step.image(domain)
    if domain.only_value() is some(:missing) { codes_arrive = false }
  }

  if codes_arrive { none } else { domain.only_value() }
}

// If a field has a list of codes, then everything that's done to it, splits too, is one mapping.
fn tabulated(steps: [Step], codes: Set<Value>) -> Mapping {
  claim every code in codes { result.apply(code) == outcome(steps, code) }

  var entries = Map<Value, Value>()
  for code in codes { entries[code] = run_steps(steps, code) }

  Mapping { entries }
}

// Composes each run of mappings and defaults into one.
fn fused(steps: [Step]) -> List<Step> {
  claim every value: Value { outcome(result, value) == outcome(steps, value) }

  var kept = List<Step>()
  for at, step in steps {
    invariant every value: Value { outcome(kept, value) == outcome(steps[..at], value) }

    if step is :recode(next) and kept.last() is some(:recode(previous)) {
      both = previous.then(next)
      _ = kept.pop()
      kept.push(:recode(both))
    } else {
      kept.push(step)
    }
  }

  kept
}

// Drops the entries that change nothing or that no value can reach, and any mapping that's left
// empty.
fn pruned(steps: [Step], original: Domain) -> List<Step> {
  claim every value: Value {
    if original.has(value) { outcome(result, value) == outcome(steps, value) }
  }

  var kept = List<Step>(), domain = copy original
  for at, step in steps {
    invariant every value: Value {
      if original.has(value) {
        outcome(kept, value) == outcome(steps[..at], value) and domain.has(outcome(kept, value))
      }
    }

    if step is :recode(mapping) {
      useful = Mapping {
        entries: mapping.entries.filter((from, to) => from != to and domain.has(from)),
      }

      if not useful.entries.is_empty() { kept.push(:recode(useful)) }
    } else {
      kept.push(step)
    }

    domain = step.image(domain)
  }

  kept
}
