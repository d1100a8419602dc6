// The key in which an event of a mixed feed says its version. It isn't part of the format.
import json
import ./event { BadEvent }
import ./event_json
import ./history { History }
import ./tokens

pub type Stamp { pub readonly name: Text }

pub data BadStamp { message: Text }

// Fails unless the stamp can stand beside the fields of every version.
pub fn Stamp.new(name: Str, history: History) -> Stamp {
  if not tokens.is_name(name) {
    fail BadStamp { message: "no field could have the name {json.quote(name)}" }
  }

  // It could be printed, but the output couldn't be fed in again.
  if name.split('.').count() > event_json.max_depth {
    fail BadStamp { message: "it's nested too deeply to be read" }
  }

  var schema = copy history.schema
  for version in history.versions {
    for change in version.changes {
      schema.apply(change) catch _ { panic("each change was checked when it was read") }
    }

    schema.check_free(name) catch bad {
      fail BadStamp { message: "in version {version.name}, {bad.message}" }
    }
  }

  Stamp { name }
}

// Returns the name of the version that the event is stamped with, or none if it has no stamp.
pub fn Stamp.version_in(self, event: json.Node) -> Str? {
  from event

  var node = event
  for key in @name.split('.') { node = try node.get(key) }

  match node.value() {
    :text(spelling) | :number(spelling) => spelling
    else => fail BadEvent { message: "the stamp {@name} can't be {node.json()}" }
  }
}
