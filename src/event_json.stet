// Events as lines of JSON.
import json
import ./event { BadEvent, Event }
import ./names
import ./value { Value }

// The names of a version's fields. Only they can tell whether an object is a group of fields or
// the value of a single one.
pub type Layout { pub readonly fields: Set<Text>, pub readonly groups: Set<Text> }
  claim every group: Text {
    @groups.has(group) == any field in @fields { names.is_inside(field, group) }
  }

pub fn Layout.new(fields: [Text]) -> Layout {
  var groups = Set<Text>()
  for at, field in fields {
    invariant every group: Text {
      groups.has(group) == any earlier in fields[..at] { names.is_inside(earlier, group) }
    }

    spec before = groups
    around = names.groups_around(field)
    for count, group in around {
      invariant every name: Text {
        groups.has(name) == (before.has(name) or around[..count].has(name))
      }

      groups.add(group)
    }
  }

  Layout { fields: Set.of(fields), groups }
}

// What becomes of a key that's neither a field nor a group of the event's version. One that's kept
// is read as if it were an `any` field, and is carried into the version whose layout is `target`.
pub type Extras = refused | kept(target: Layout)

// The parser can't read objects that are nested deeper than this. It passes them on as they are.
pub const max_depth = 10_000
const any_depth = json.Options { max_depth, keep_deeper_raw: true }

// Fails unless the line is a JSON object. This needs no version, so a feed can look for the stamp.
pub fn parse(line: [u8]) -> json.Doc {
  // These would all be read as U+FFFD, which would merge different texts.
  if json.has_lone_surrogate(line) {
    fail BadEvent { message: "a text has half of a surrogate pair" }
  }

  document = json.parse_with(line, any_depth) catch e { fail BadEvent { message: "{e}" } }
  if document.root().value() is not :object(_) {
    fail BadEvent { message: "an event has to be an object" }
  }

  document
}

// Reads a parsed line as an event of the version that has this layout.
pub fn read(document: json.Doc, layout: Layout, extras: Extras) -> Event {
  var event = Event.new()
  read_group(document.root(), "", layout, extras, edit event)
  event
}

fn read_group(node: json.Node, group: Str, layout: Layout, extras: Extras, edit event: Event) {
  :object(members) = node.value() else fail BadEvent { message: "{group} has to be an object" }

  for member in members {
    name: Text = if group.is_empty() { member.name } else { "{group}.{member.name}" }
    if member.name.has('.') {
      fail BadEvent { message: "the key {json.quote(member.name)} has a dot in it" }
    } else if layout.fields.has(name) {
      event.set(name, read_value(member.value))
    } else if layout.groups.has(name) or extras.joins_group(name, member.value) {
      read_group(member.value, name, layout, extras, edit event)
    } else if extras is :kept(_) {
      event.set(name, read_value(member.value))
    } else {
      fail BadEvent { message: "this version has no field {json.quote(name)}" }
    }
  }
}

// An object in the place of one of the target's groups is read key by key, so that it can join that
// group. An empty one stays an extra, since it would vanish as a group.
fn Extras.joins_group(self, name: Str, node: json.Node) -> Bool {
  self is :kept(target)
    and target.groups.has(name)
    and node.value() is :object(members)
    and members.count() > 0
}

fn read_value(node: json.Node) -> Value {
  if node.as_text() is some(text) { :text(text) } else { :other(node.json()) }
}

// Writes the fields in the order of their whole names, which keeps each group's fields together,
// and gives equal events the same bytes.
pub fn encode(event: Event) -> Text {
  var fields = List<Str>()
  fields.reserve(event.values.size)
  for name, _ in event.values { fields.push(name) }
  fields.sort()

  var out = ""
  out.reserve(32 * fields.size)  // This is usually enough, and saves growing it several times.
  encode_group(event, fields, 0, edit out)
  out
}

// The names in `fields` all start with their group's name and a dot, which take `prefix` bytes.
fn encode_group(event: Event, fields: [Str], prefix: Int, edit out: Text) {
  out.push('{')
  var at = 0
  while at < fields.size {
    if at > 0 { out.push(',') }
    name = fields[at]
    (key, below) = name[prefix..].cut('.')
    json.quote_into(edit out, key)
    out.push(':')
    if below is none {
      out.add(event.values[name].spelling())
      at += 1
    } else {
      group = name[..prefix + key.size]
      count = fields[at..].partition_point(field => names.is_inside(field, group))
      encode_group(event, fields[at..at + count], group.size + 1, edit out)
      at += count
    }
  }

  out.push('}')
}
