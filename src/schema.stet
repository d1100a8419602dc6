// The format of one version: which fields its events have, and which changes make sense for it.
import ./change { Change, value_after }
import ./domain { Domain }
import ./event { BadEvent, Event }
import ./mapping { Mapping }
import ./names
import ./value { Value }

pub data Schema { fields: Map<Text, Domain> = Map() }

// A change that doesn't make sense for the fields that it meets.
pub data BadChange { message: Text }

pub spec fn Schema.fits(self, event: Event) -> Bool {
  (every name, domain in @fields { domain.has(event.get(name)) })
    and every name, _ in event.values { @fields.has(name) }
}

pub fn Schema.check(self, event: Event) {
  claim succeeds == @fits(event)

  name = @misfit(event) else return
  fail BadEvent { message: "{name} can't be {event.get(name).spelling()}" }
}

// Returns the name of a field that keeps the event from being one of this version's.
fn Schema.misfit(self, event: Event) -> Text? {
  claim (result is none) == @fits(event)

  for name, domain in @fields {
    if not domain.has(event.get(name)) { return name }
  }

  for name, _ in event.values {
    if not @fields.has(name) { return name }
  }

  none
}

// Says whether an event may have this value under this name.
pub spec fn Schema.allows(self, name: Text, value: Value) -> Bool {
  if @fields.get(name) is some(domain) { domain.has(value) } else { value is :missing }
}

// Says whether it may because the field is declared as `text` or `any`.
pub spec fn Schema.is_open_to(self, name: Text, value: Value) -> Bool {
  @fields.get(name) is some(domain) and domain.open.has(value)
}

// A field stays `text` or `any` wherever it goes, and so do the parts that it's split into.
spec fn Schema.is_open_after(self, change: Change, name: Text, value: Value) -> Bool {
  match change {
    :add(field, domain) if name == field => domain.open.has(value)
    :move(from, to) if name == to => @is_open_to(from, value)
    :split(from, _, first, rest) if name == first or name == rest => @is_open_to(from, value)
    :delete(from) | :move(from, _) | :split(from, _, _, _) if name == from => false
    else => @is_open_to(name, value)
  }
}

// After a change, a field allows the values of its type, the codes that have been declared for it,
// and whatever an older value turns into.
spec fn Schema.allows_after(self, change: Change, name: Text, value: Value) -> Bool {
  match change {
    :add(field, domain) if name == field => value is :missing or domain.has(value)
    :allow(field, codes) if name == field => codes.has(value) or @allows(name, value)
    :move(from, to) if name == to => @allows(from, value)
    :recode(field, mapping) if name == field => @is_open_to(name, value)
      or any code: Value { @allows(name, code) and mapping.apply(code) == value }
    :split(from, separator, _, rest) if name == rest => @is_open_to(from, value)
      or any whole: Value { @allows(from, whole) and whole.after(separator) == value }
    :split(from, separator, first, _) if name == first => @is_open_to(from, value)
      or any whole: Value { @allows(from, whole) and whole.before(separator) == value }
    :delete(from) | :move(from, _) | :split(from, _, _, _) if name == from => value is :missing
    else => @allows(name, value)
  }
}

pub spec fn Schema.is_next(self, previous: Schema, change: Change) -> Bool {
  every name: Text {
    every value: Value {
      @allows(name, value) == previous.allows_after(change, name, value)
        and @is_open_to(name, value) == previous.is_open_after(change, name, value)
    }
  }
}

// Says whether this is exactly the format that the changes make from `first`.
pub spec fn Schema.follows(self, first: Schema, changes: [Change]) -> Bool {
  last = changes.last() else return identical(self, first)
  any previous: Schema {
    previous.follows(first, changes[..changes.size - 1]) and @is_next(previous, last)
  }
}

// Returns the format that the changes lead to.
pub fn Schema.after(self, changes: [Change]) -> Schema {
  claim if succeeds { result.follows(self, changes) }

  var schema = self
  for change in changes { schema.apply(change) }

  schema
}

pub fn Schema.apply(edit self, change: Change) {
  claim if succeeds { @is_next(old self, change) }

  match change {
    // Older events don't have the new field, so it's optional until it has a default.
    :add(name, domain) => @insert(name, domain.optional())
    :allow(name, codes) => @domain(name).listed.add_all(codes)
    :delete(name) => _ = @remove(name)
    :move(from, to) => @insert(to, @remove(from))
    :recode(name, mapping) => {
      edit domain = @domain(name)
      check_mapping(name, domain, mapping)
      domain = domain.mapped(mapping)
    }
    :split(from, separator, first, rest) => {
      whole = @remove(from)
      if not holds_only_text(whole) {
        fail BadChange { message: "{from} can't be split, since it isn't always text" }
      }

      (front, back) = whole.split(separator)
      @insert(first, front)
      @insert(rest, back)
    }
  }
}

pub fn Schema.insert(edit self, name: Str, take domain: Domain) {
  @check_free(name)
  @fields[name] = domain
}

// Fails unless a new field or group can take this name. No change may overwrite a field.
pub fn Schema.check_free(self, name: Str) {
  claim if succeeds { not @has_place(name) }

  if @fields.has(name) {
    fail BadChange { message: "there's already a field named {name}" }
  }

  if @fields.any((field, _) => names.is_inside(field, name)) {
    fail BadChange { message: "there's already a group named {name}" }
  }

  if names.groups_around(name).first_where(group => @fields.has(group)) is some(field) {
    fail BadChange { message: "{field} is a field, so it can't hold {name}" }
  }
}

pub spec fn Schema.has_place(self, place: Str) -> Bool {
  any name, _ in @fields { names.is_at(name, place) }
}

// Returns the field of this name, or all those in the group of this name.
pub fn Schema.fields_at(self, place: Str) -> List<Text> {
  claim succeeds == @has_place(place)
  claim if succeeds {
    names.are_distinct(result) and every name: Text {
      result.has(name) == (@fields.has(name) and names.is_at(name, place))
    }
  }

  var found = List<Text>()
  for field, _ in @fields {
    invariant names.are_distinct(found)

    if names.is_at(field, place) { found.push(field) }
  }

  if found.is_empty() { fail no_such_field(place) }
  found
}

fn Schema.domain(self, name: Str) -> edit Domain fails BadChange {
  @fields.get(name) else fail no_such_field(name)
}

fn Schema.remove(edit self, name: Str) -> Domain {
  @fields.swap_remove(name) else fail no_such_field(name)
}

fn no_such_field(name: Str) -> BadChange { BadChange { message: "there's no field named {name}" } }

// An entry that can never apply, or a default that the field can't hold, is probably a typo.
fn check_mapping(name: Str, domain: Domain, mapping: Mapping) {
  for from, to in mapping.entries {
    if not domain.has(from) {
      fail BadChange { message: "{name} is never {from.spelling()}" }
    }

    if from is :missing and not domain.has(to) {
      fail BadChange { message: "{name} can't hold the default {to.spelling()}" }
    }
  }
}

fn holds_only_text(domain: Domain) -> Bool {
  domain.open is not :anything and not domain.listed.any(value => value is :other(_))
}

// An upgraded event always fits the newer version, so a pair that starts there accepts it. Both
// formats are worked out from the history's first, and `earlier` are the changes up to the older.
pub proof fn fits_later_format(
  first: Schema,
  earlier: [Change],
  older: Schema,
  changes: [Change],
  newer: Schema,
  original: Event,
  upgraded: Event,
) {
  claim if older.follows(first, earlier)
      and newer.follows(first, earlier + changes)
      and older.fits(original)
      and every name: Text { upgraded.get(name) == value_after(changes, original, name) } {
    newer.fits(upgraded)
  }

  if older.follows(first, earlier) and older.fits(original) {
    later_values_are_allowed(first, earlier, older, changes, original)
  }
}

proof fn later_values_are_allowed(
  first: Schema,
  earlier: [Change],
  older: Schema,
  changes: [Change],
  event: Event,
) {
  require older.follows(first, earlier), older.fits(event)
  claim every newer: Schema {
    if newer.follows(first, earlier + changes) {
      every name: Text { newer.allows(name, value_after(changes, event, name)) }
    }
  }

  if changes.size > 0 {
    later_values_are_allowed(first, earlier, older, changes[..changes.size - 1], event)
  } else {
    changes_make_one_format(first, earlier)
  }
}

proof fn changes_make_one_format(first: Schema, changes: [Change]) {
  claim every a: Schema {
    every b: Schema {
      if a.follows(first, changes) and b.follows(first, changes) {
        every name: Text {
          every value: Value {
            a.allows(name, value) == b.allows(name, value)
              and a.is_open_to(name, value) == b.is_open_to(name, value)
          }
        }
      }
    }
  }

  if changes.size > 0 { changes_make_one_format(first, changes[..changes.size - 1]) }
}
