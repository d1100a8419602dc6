// The format of one version: which fields its events have, and which changes make sense for it.
import ./change { Change }
import ./domain { Domain }
import ./event { BadEvent, Event }
import ./mapping { Mapping }
import ./names

pub data Schema { fields: Map<Text, Domain> = Map() }

// A change that doesn't make sense for the fields that it meets.
pub data BadChange { message: Text }

pub spec fn Schema.fits(self, event: Event) -> Bool {
  (every name, domain in @fields { domain.has(event.get(name)) })
    and every name, _ in event.values { @fields.has(name) }
}

pub fn Schema.check(self, event: Event) {
  claim succeeds == @fits(event)

  name = @misfit(event) else return
  fail BadEvent { message: "{name} can't be {event.get(name).spelling()}" }
}

// Returns the name of a field that keeps the event from being one of this version's.
fn Schema.misfit(self, event: Event) -> Text? {
  claim (result is none) == @fits(event)

  for name, domain in @fields {
    if not domain.has(event.get(name)) { return name }
  }

  for name, _ in event.values {
    if not @fields.has(name) { return name }
  }

  none
}

pub fn Schema.apply(edit self, change: Change) {
  match change {
    :add(name, domain) => @insert(name, domain)
    :allow(name, codes) => @domain(name).listed.add_all(codes)
    :delete(name) => _ = @remove(name)
    :move(from, to) => @insert(to, @remove(from))
    :recode(name, mapping) => {
      edit domain = @domain(name)
      check_mapping(name, domain, mapping)
      domain = domain.mapped(mapping)
    }
    :split(from, separator, first, rest) => {
      whole = @remove(from)
      if not holds_only_text(whole) {
        fail BadChange { message: "{from} can't be split, since it isn't always text" }
      }

      // Once it's a field of its own, scanners may put the separator in the first half too.
      @insert(first, Domain { ..whole.before(separator), open: whole.open })
      @insert(rest, whole.after(separator))
    }
  }
}

pub fn Schema.insert(edit self, name: Str, take domain: Domain) {
  @check_free(name)
  @fields[name] = domain
}

// Fails unless a new field or group can take this name. No change may overwrite a field.
pub fn Schema.check_free(self, name: Str) {
  if @fields.has(name) {
    fail BadChange { message: "there's already a field named {name}" }
  }

  if not @fields_inside(name).is_empty() {
    fail BadChange { message: "there's already a group named {name}" }
  }

  if names.groups_around(name).first_where(group => @fields.has(group)) is some(field) {
    fail BadChange { message: "{field} is a field, so it can't hold {name}" }
  }
}

pub fn Schema.fields_inside(self, group: Str) -> List<Text> {
  var found = List<Text>()
  for name, _ in @fields {
    if names.is_inside(name, group) { found.push(name) }
  }

  found
}

fn Schema.domain(self, name: Str) -> edit Domain fails BadChange {
  @fields.get(name) else fail no_such_field(name)
}

fn Schema.remove(edit self, name: Str) -> Domain {
  @fields.swap_remove(name) else fail no_such_field(name)
}

fn no_such_field(name: Str) -> BadChange { BadChange { message: "there's no field named {name}" } }

// An entry that can never apply, or a default that the field can't hold, is probably a typo.
fn check_mapping(name: Str, domain: Domain, mapping: Mapping) {
  for from, to in mapping.entries {
    if not domain.has(from) {
      fail BadChange { message: "{name} is never {from.spelling()}" }
    }

    if from is :missing and not domain.has(to) {
      fail BadChange { message: "{name} can't hold the default {to.spelling()}" }
    }
  }
}

fn holds_only_text(domain: Domain) -> Bool {
  domain.open is not :anything and not domain.listed.any(value => value is :other(_))
}
