// Reads a history, and checks each change against the fields that its version has.
import scan { Scanner }
import ./change { Change }
import ./domain { Domain }
import ./expand
import ./history { History, Version }
import ./mapping { Mapping }
import ./names
import ./schema { BadChange, Schema }
import ./tokens
import ./value { Value }

// Version names become part of file names, and are joined with ":" and "-to-".
const version_characters = ascii_set_where(c => c is '0'..='9' | 'a'..='z' | '.' | '_')

// `schema` is the format so far, and `changes` are those of the version that's being read.
type Parser {
  input: Scanner,
  schema: Schema = Schema {},
  changes: List<Change> = [],
  version_names: Set<Text> = Set(),
}

pub fn parse(text: Str) -> History {
  var parser = Parser { input: scan.new(text.trim_prefix("\u{feff}")) }
  tokens.keyword(edit parser.input, "version")
  var versions: List<Version> = [parser.version(is_first: true)]
  first_schema = parser.schema
  while tokens.accept(edit parser.input, "version") {
    versions.push(parser.version(is_first: false))
  }

  History { schema: first_schema, versions }
}

fn Parser.version(edit self, is_first: Bool) -> Version {
  name = @version_name()
  while not @is_at_end_of_version() {
    at = tokens.start(edit @input)
    {
      if is_first { @field() } else { @statement() }
    } catch BadChange(bad) {
      fail @input.error_at(at, bad.message)
    }
  }

  Version { name, changes: replace(edit @changes, []) }
}

fn Parser.version_name(edit self) -> Text {
  at = tokens.start(edit @input)
  name = tokens.word(edit @input)
  if name.is_empty() or not name.bytes.all(byte => version_characters.has(byte)) {
    fail @input.error_at(
      at,
      "a version's name is made of digits, small letters, dots and underscores",
    )
  }

  if @version_names.has(name) { fail @input.error_at(at, "there's already a version {name}") }
  @version_names.add(name)
  name
}

fn Parser.is_at_end_of_version(self) -> Bool {
  var ahead = copy @input
  tokens.peek(edit ahead) is none or tokens.accept(edit ahead, "version")
}

fn Parser.field(edit self) {
  tokens.keyword(edit @input, "field")
  name = tokens.name(edit @input)
  is_optional = tokens.accept(edit @input, "optional")
  domain = @domain()
  @schema.insert(name, if is_optional { domain.optional() } else { domain })
}

fn Parser.domain(edit self) -> Domain {
  at = tokens.start(edit @input)
  match tokens.word(edit @input) {
    "text" => Domain { open: :texts([]) }
    "any" => Domain { open: :anything }
    "codes" => Domain { listed: Set.of(tokens.literals(edit @input)) }
    else => fail @input.error_at(at, "expected `text`, `codes` or `any`")
  }
}

fn Parser.statement(edit self) {
  match tokens.word(edit @input) {
    "add" => @add()
    "allow" => @allow()
    "default" => @default(tokens.name(edit @input))
    "delete" => @delete()
    "map" => @map()
    "move" => @move()
    "rename" => @rename()
    "split" => @split()
    else => fail BadChange {
      message: "expected add, allow, default, delete, map, move, rename, split or version",
    }
  }
}

fn Parser.push(edit self, take change: Change) {
  @schema.apply(change)
  @changes.push(change)
}

fn Parser.push_all(edit self, take changes: List<Change>) {
  for change in take changes { @push(change) }
}

fn Parser.add(edit self) {
  name = tokens.name(edit @input)
  @push(:add(name, @domain()))
  if tokens.peek(edit @input) == '=' { @default(name) }
}

fn Parser.allow(edit self) {
  name = tokens.name(edit @input)
  @push(:allow(name, Set.of(tokens.literals(edit @input))))
}

fn Parser.default(edit self, name: Str) {
  tokens.symbol(edit @input, "=")
  entries = Map.of_pairs([(Value.missing, tokens.literal(edit @input))])
  @push(:recode(name, Mapping { entries }))
}

fn Parser.delete(edit self) {
  name = tokens.name(edit @input)
  @push_all(expand.delete(@schema, name))
}

fn Parser.map(edit self) {
  name = tokens.name(edit @input)
  var entries = Map<Value, Value>()
  while entries.is_empty() or tokens.is_at_value(edit @input) {
    old_codes = tokens.literals(edit @input)
    tokens.symbol(edit @input, "=>")
    new_code = tokens.literal(edit @input)
    for code in old_codes {
      if entries.has(code) {
        fail BadChange { message: "{code.spelling()} is mapped twice" }
      }

      entries[code] = new_code
    }
  }

  @push(:recode(name, Mapping { entries }))
}

fn Parser.move(edit self) {
  from = tokens.name(edit @input)
  tokens.keyword(edit @input, "to")
  to = tokens.name(edit @input)
  @push_all(expand.move(@schema, from, to))
}

fn Parser.rename(edit self) {
  from = tokens.name(edit @input)
  tokens.keyword(edit @input, "to")
  last_part = tokens.name(edit @input)
  if last_part.has('.') {
    fail BadChange { message: "a rename stays in its group, so the new name has no dots" }
  }

  @push_all(expand.move(@schema, from, names.renamed(from, last_part)))
}

fn Parser.split(edit self) {
  from = tokens.name(edit @input)
  tokens.keyword(edit @input, "at")
  separator = tokens.quoted(edit @input)
  if separator.is_empty() { fail BadChange { message: "a separator can't be empty" } }
  tokens.keyword(edit @input, "into")

  var parts: List<Text> = [tokens.name(edit @input)]
  while tokens.accept_comma(edit @input) { parts.push(tokens.name(edit @input)) }
  @push_all(expand.split(from, separator, parts))
}
