// A format's history: the fields of its first version, and the changes that each later one made.
import ./change { Change }
import ./converter { Converter }
import ./schema { Schema }

pub data Version { name: Text, changes: List<Change> = [] }

// The first of the versions has the format `schema`, and no changes.
pub data History { schema: Schema, versions: List<Version> } where versions.size > 0

// A version that the history doesn't have, or that's in the wrong place in a pair.
pub data BadVersion { message: Text }

pub fn History.oldest(self) -> Str { @versions[0].name }

pub fn History.newest(self) -> Str { @versions[@versions.size - 1].name }

pub fn History.changes(self) -> List<Change> { @versions.flat_map(version => version.changes) }

// Returns the direct converter from the oldest version to the newest.
pub fn History.compile(self) -> Converter { converter.compile(@schema, @changes()) }

spec fn History.has(self, name: Str) -> Bool {
  any version in @versions { version.name == name }
}

pub spec fn History.is_at(self, name: Str, at: Int) -> Bool {
  0 <= at < @versions.size
    and @versions[at].name == name
    and every earlier in 0..at { @versions[earlier].name != name }
}

spec fn changes_in(versions: [Version]) -> [Change] {
  versions.flat_map(version => version.changes)
}

// Returns the changes that lead to the version at this position.
pub spec fn History.changes_to(self, at: Int) -> [Change] {
  if 0 <= at < @versions.size { changes_in(@versions[..at + 1]) } else { [] }
}

// Says whether `schema` is the format of the version at `start`, and `changes` are exactly those
// that lead from there to the one at `end`.
pub spec fn History.spans(self, start: Int, end: Int, schema: Schema, changes: [Change]) -> Bool {
  schema.follows(@schema, @changes_to(start))
    and identical(@changes_to(start) + changes, @changes_to(end))
}

// Returns the part of the history that leads from one version to another.
pub fn History.between(self, from: Str, to: Str) -> History {
  claim if succeeds {
    @has(from) and @has(to) and result.oldest() == from and result.newest() == to
  }

  claim every start: Int {
    every end: Int {
      if @is_at(from, start) and @is_at(to, end) { succeeds == (start < end) }
    }
  }

  // The pair starts from the older version's format. Its changes take up where that version's
  // leave off, and stop at the newer one, so none is skipped or made twice.
  claim every start: Int {
    every end: Int {
      if succeeds and @is_at(from, start) and @is_at(to, end) {
        @spans(start, end, result.schema, result.changes())
      }
    }
  }

  start = @position(from)
  end = @position(to)
  if start >= end {
    fail BadVersion { message: "version {from} isn't older than version {to}" }
  }

  @span(start, end)
}

// The same by position. A span may have just one version, and then it has no changes.
pub fn History.span(self, start: Size, end: Size) -> History {
  require start <= end < @versions.size
  claim @spans(start, end, result.schema, result.changes())

  schema = @schema.after(@versions[..start + 1].flat_map(version => version.changes)) catch _ {
    panic("each change was checked when it was read")
  }

  first = Version { name: @versions[start].name }
  History { schema, versions: [first] + @versions[start + 1..end + 1] }
}

pub fn History.newest_fields(self) -> List<Text> {
  last = @versions.size - 1
  @span(last, last).schema.fields.keys()
}

pub fn History.position(self, name: Str) -> Size {
  @versions.find_where(version => version.name == name)
    else fail BadVersion { message: "there's no version {name}" }
}
