// The set of values that a field can hold, and what a mapping or a split does to that set.
import ./mapping { Mapping }
import ./value { Separator, Value }

// A domain has the values that it lists, and all those that `open` describes. It lists `missing`
// if the field is optional.
pub data Domain { listed: Set<Value> = Set(), open: Open = :nothing }

pub type Open =
  | nothing
  | texts(without: List<Separator>)  // Every text that has none of these separators in it.
  | anything

pub fn Open.has(self, value: Value) -> Bool {
  match self {
    :nothing => false
    :texts(without) => value is :text(text) and without.all(part => text.find_bytes(part) is none)
    :anything => value is not :missing
  }
}

pub fn Domain.has(self, value: Value) -> Bool { @listed.has(value) or @open.has(value) }

pub fn Domain.is_finite(self) -> Bool { @open is :nothing }

pub fn Domain.optional(take self) -> Domain {
  @listed.add(:missing)
  self
}

pub fn Domain.mapped(self, mapping: Mapping) -> Domain {
  claim every value: Value {
    if @has(value) { result.has(mapping.apply(value)) }
  }

  claim result.open == @open
  claim every code in result.listed {
    any value: Value { @has(value) and mapping.apply(value) == code }
  }

  var listed = Set<Value>()
  for value in @listed {
    invariant every done in @listed { _rest.has(done) or listed.has(mapping.apply(done)) }

    listed.add(mapping.apply(value))
  }

  for from, to in mapping.entries {
    invariant every done in @listed { listed.has(mapping.apply(done)) }
    invariant every done, code in mapping.entries {
      _rest.has(done) or not @open.has(done) or listed.has(code)
    }

    if @open.has(from) { listed.add(to) }
  }

  Domain { listed, open: copy @open }
}

pub fn Domain.before(self, separator: Separator) -> Domain {
  claim every value: Value {
    if @has(value) { result.has(value.before(separator)) }
  }

  claim every code in result.listed {
    any value: Value { @has(value) and value.before(separator) == code }
  }

  var listed = Set<Value>()
  for value in @listed { listed.add(value.before(separator)) }
  open: Open = if @open is :texts(without) {
    :texts(copy without + [separator])
  } else {
    copy @open
  }

  Domain { listed, open }
}

pub fn Domain.after(self, separator: Separator) -> Domain {
  claim every value: Value {
    if @has(value) { result.has(value.after(separator)) }
  }

  claim every code in result.listed {
    any value: Value { @has(value) and value.after(separator) == code }
  }

  prove @is_finite() or (@has(:text("")) and Value.text("").after(separator) is :missing)

  var listed = Set<Value>()
  for value in @listed { listed.add(value.after(separator)) }
  if not @is_finite() { listed.add(:missing) }
  never_splits = @open is :texts(without) and without.has(separator)
  Domain { listed, open: if never_splits { :nothing } else { copy @open } }
}

// Returns the domains of the two fields that a split makes. Both keep the whole field's type: once
// it's a field of its own, scanners may put the separator in the first half too.
pub fn Domain.split(self, separator: Separator) -> (Domain, Domain) {
  claim result.0.open == @open and result.1.open == @open
  claim every part: Value {
    result.0.has(part)
      == (@open.has(part) or any whole: Value { @has(whole) and whole.before(separator) == part })
  }

  claim every part: Value {
    result.1.has(part)
      == (@open.has(part) or any whole: Value { @has(whole) and whole.after(separator) == part })
  }

  (Domain { ..@before(separator), open: @open }, Domain { ..@after(separator), open: @open })
}
