// Field names, in which dots separate the groups that a field is nested in.

// Returns the groups around a field, from the outermost in: "a" and "a.b" for "a.b.c".
pub fn groups_around(name: Str) -> List<Str> {
  claim every group: Text { result.has(group) == is_inside(name, group) }

  var groups = List<Str>()
  for at, byte in name.bytes {
    if byte == '.' { groups.push(name[..at]) }
  }

  groups
}

pub fn is_inside(name: Str, group: Str) -> Bool {
  claim result == name.bytes.starts_with(group.bytes + ['.'])

  name.get(group.size) == '.' and name.starts_with(group)
}

// A place is the name of a field or of a group.
pub fn is_at(name: Str, place: Str) -> Bool { name == place or is_inside(name, place) }

// Says whether moving the place `from` to `to` takes the field `name` to `target`.
pub spec fn moves(name: Str, from: Str, to: Str, target: Str) -> Bool {
  is_at(name, from) and target.bytes == to.bytes + name.bytes[from.size..]
}

pub fn moved(name: Str, from: Str, to: Str) -> Text {
  require is_at(name, from)
  claim moves(name, from, to, result) and is_at(result, to)

  to + name[from.size..]
}

pub spec fn are_distinct(names: [Text]) -> Bool {
  every i in 0..names.size {
    every j in 0..i { names[j] != names[i] }
  }
}

// Returns `name` with its last part replaced.
pub fn renamed(name: Str, last_part: Str) -> Text {
  (group, some(_)) = name.cut_last('.') else return last_part
  "{group}.{last_part}"
}

// Returns a name that's in the list twice.
pub fn repeated(names: [Text]) -> Str? {
  claim (result is none) == are_distinct(names)

  for at, name in names {
    if names[..at].has(name) { return name }
  }

  none
}

expect groups_around("a.b.c") == ["a", "a.b"]
expect is_inside("scan.at", "scan") and not is_inside("scanner", "scan")
expect moved("a.b.c", "a.b", "x") == "x.c" and moved("a", "a", "x.y") == "x.y"
expect renamed("scan.ts", "at") == "scan.at" and renamed("ts", "at") == "at"
