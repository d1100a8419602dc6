// Field names, in which dots separate the groups that a field is nested in.

// Returns the groups around a field, from the outermost in: "a" and "a.b" for "a.b.c".
pub fn groups_around(name: Str) -> List<Str> {
  var groups = List<Str>()
  for at, byte in name.bytes {
    if byte == '.' { groups.push(name[..at]) }
  }

  groups
}

pub fn is_inside(name: Str, group: Str) -> Bool {
  name.get(group.size) == '.' and name.starts_with(group)
}

// Returns `name` with its last part replaced.
pub fn renamed(name: Str, last_part: Str) -> Text {
  (group, some(_)) = name.cut_last('.') else return last_part
  "{group}.{last_part}"
}

expect groups_around("a.b.c") == ["a", "a.b"]
expect is_inside("scan.at", "scan") and not is_inside("scanner", "scan")
expect renamed("scan.ts", "at") == "scan.at" and renamed("ts", "at") == "at"
