// A format's history: the fields of its first version, and the changes that each later one made.
import ./change { Change }
import ./schema { Schema }

pub data Version { name: Text, changes: List<Change> = [] }

// The first of the versions has the format `schema`, and no changes.
pub data History { schema: Schema, versions: List<Version> } where versions.size > 0

pub data BadPair { message: Text }

pub fn History.oldest(self) -> Str { @versions[0].name }

pub fn History.newest(self) -> Str { @versions[@versions.size - 1].name }

pub fn History.changes(self) -> List<Change> { @versions.flat_map(version => version.changes) }

// Returns the part of the history that leads from one version to another.
pub fn History.between(self, from: Str, to: Str) -> History {
  start = @position(from)
  end = @position(to)
  if start >= end {
    fail BadPair { message: "version {from} isn't older than version {to}" }
  }

  schema = @schema.after(@versions[..start + 1].flat_map(version => version.changes)) catch _ {
    panic("each change was checked when it was read")
  }

  History { schema, versions: [Version { name: from }] + @versions[start + 1..end + 1] }
}

fn History.position(self, name: Str) -> Int {
  @versions.find_where(version => version.name == name)
    else fail BadPair { message: "there's no version {name}" }
}
