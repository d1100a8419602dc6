// The set of values that a field can hold, and what a mapping or a split does to that set.
import ./mapping { Mapping }
import ./separators { completions, lacks_all, overlaps_are_found }
import ./value { Separator, Value }

// A domain has the values that it lists, and all those that `open` describes. It lists `missing`
// if the field is optional.
pub data Domain { listed: Set<Value> = Set(), open: Open = :nothing }

pub type Open =
  | nothing
  | texts(without: List<Separator>)  // Every text that has none of these separators in it.
  | anything
  // The same as `texts`, but without those that begin with one of `starts`. A text that has no "--"
  // and is split at "-" leaves a tail that can't begin with "-".
  | tails(without: List<Separator>, starts: List<Separator>)

pub fn Open.has(self, value: Value) -> Bool {
  match self {
    :nothing => false
    :texts(without) => value is :text(text) and lacks_all(text, without)
    :tails(without, starts) => value is :text(text)
      and lacks_all(text, without)
      and starts.all(start => not text.starts_with(start))
    :anything => value is not :missing
  }
}

fn Open.before(self, separator: Separator) -> Open {
  claim every value: Value {
    if @has(value) { result.has(value.before(separator)) }
  }

  var open = copy self
  if edit open is :texts(without) | :tails(without, _) { without.push_unique(separator) }
  open
}

fn Open.after(self, separator: Separator) -> Open {
  claim every value: Value {
    if @has(value) {
      value.after(separator) is :missing or result.has(value.after(separator))
    }
  }

  :texts(without) | :tails(without, _) = self else return self
  starts = completions(separator, without)
  proof overlaps_are_found(separator, without, starts)
  if lacks_all(separator, without) { :tails(copy without, starts) } else { :nothing }
}

pub fn Domain.has(self, value: Value) -> Bool { @listed.has(value) or @open.has(value) }

pub fn Domain.is_finite(self) -> Bool { @open is :nothing }

pub fn Domain.only_value(self) -> Value? {
  claim every value: Value {
    if result is some(only) and @has(value) { value == only }
  }

  if @is_finite() and @listed.size == 1 { @listed.keys()[0] } else { none }
}

pub fn Domain.optional(take self) -> Domain {
  @listed.add(:missing)
  self
}

pub fn Domain.mapped(self, mapping: Mapping) -> Domain {
  claim every value: Value {
    if @has(value) { result.has(mapping.apply(value)) }
  }

  claim result.open == @open
  claim every code in result.listed {
    any value: Value { @has(value) and mapping.apply(value) == code }
  }

  var listed = Set<Value>()
  for value in @listed {
    invariant every done in @listed { _rest.has(done) or listed.has(mapping.apply(done)) }

    listed.add(mapping.apply(value))
  }

  for from, to in mapping.entries {
    invariant every done in @listed { listed.has(mapping.apply(done)) }
    invariant every done, code in mapping.entries {
      _rest.has(done) or not @open.has(done) or listed.has(code)
    }

    if @open.has(from) { listed.add(to) }
  }

  Domain { listed, open: copy @open }
}

pub fn Domain.before(self, separator: Separator) -> Domain {
  claim every value: Value {
    if @has(value) { result.has(value.before(separator)) }
  }

  claim every code in result.listed {
    any value: Value { @has(value) and value.before(separator) == code }
  }

  var listed = Set<Value>()
  for value in @listed { listed.add(value.before(separator)) }
  Domain { listed, open: @open.before(separator) }
}

pub fn Domain.after(self, separator: Separator) -> Domain {
  claim every value: Value {
    if @has(value) { result.has(value.after(separator)) }
  }

  claim every code in result.listed {
    any value: Value { @has(value) and value.after(separator) == code }
  }

  prove @is_finite() or (@has(:text("")) and Value.text("").after(separator) is :missing)

  var listed = Set<Value>()
  for value in @listed { listed.add(value.after(separator)) }
  if not @is_finite() { listed.add(:missing) }
  Domain { listed, open: @open.after(separator) }
}

// Returns the domains of the two fields that a split makes. Both keep the whole field's type: once
// it's a field of its own, scanners may put the separator in the first half too.
pub fn Domain.split(self, separator: Separator) -> (Domain, Domain) {
  require @open is not :tails(_, _)  // A history can't declare such a field.
  claim result.0.open == @open and result.1.open == @open
  claim every part: Value {
    result.0.has(part)
      == (@open.has(part) or any whole: Value { @has(whole) and whole.before(separator) == part })
  }

  claim every part: Value {
    result.1.has(part)
      == (@open.has(part) or any whole: Value { @has(whole) and whole.after(separator) == part })
  }

  (Domain { ..@before(separator), open: @open }, Domain { ..@after(separator), open: @open })
}
