import tasks

const first_version = """
  version 1  # A comment.
    field scan.at text  field scan.loc optional text  field st codes 1, 2, "x"
  version 2

  """

fn changes_of(statements: Str) -> List<Change> { parse(first_version + statements).changes() }

fn mistake(text: Str) -> Text? {
  _ = parse(text) catch e { return "{e.line}:{e.column}: {e.message}" }
  none
}

fn mistake_in(statements: Str) -> Text? { mistake(first_version + statements) }

test "a rename stays in its group, and a move names the whole new place" {
  expect changes_of("rename scan.at to höhe") == [Change.move("scan.at", "scan.höhe")]
  expect changes_of("move scan.at to time") == [Change.move("scan.at", "time")]
}

test "a group is renamed or deleted with all its fields" {
  expect changes_of("rename scan to s")
    == [Change.move("scan.at", "s.at"), Change.move("scan.loc", "s.loc")]
  expect changes_of("delete scan") == [Change.delete("scan.at"), Change.delete("scan.loc")]
}

test "a split into three is two splits" {
  expect changes_of(`split scan.loc at "#\"" into a, b, c`)
    == [Change.split("scan.loc", `#"`, "a", "c"), Change.split("c", `#"`, "b", "c")]
}

test "several codes can map to one" {
  [:recode("st", mapping), :delete("st")] =
    changes_of(`map st 1, 2=>null "x" => -1.5 delete st`) else panic("wrong changes")
  expect mapping.entries.map((from, to) => "{from.spelling()} {to.spelling()}")
    == ["1 null", "2 null", `"x" -1.5`]
}

test "a later version has the fields that the changes left" {
  history = parse(first_version + `delete scan  allow st 3  add a text  add b any = 0  version 3`)
  fields = history.between("2", "3").schema.fields
  expect fields.keys() == ["st", "a", "b"]
  expect fields["st"].has(:other("3"))
    and fields["a"].has(:missing)
    and not fields["b"].has(:missing)
}

test "a mistake is reported where it's made" {
  expect mistake("") == "1:1: expected `version`"
  expect mistake("version 1 delete a") == "1:11: expected `field`"
  expect mistake("version 1 field a number") == "1:19: expected `text`, `codes` or `any`"
  expect mistake("version ../1")
    == "1:9: a version's name is made of digits, small letters, dots and underscores"
  expect mistake_in("version 1") == "4:9: there's already a version 1"
  expect mistake_in("delete st\n delete st") == "5:2: there's no field named st"
  expect mistake_in("delete scan..at") == "4:8: expected a field's name"
  expect mistake_in("map st 1 => 2  1 => 3") == "4:1: 1 is mapped twice"
  expect mistake_in("map st 01 => 2")
    == "4:8: expected a text in quotes, a number, true, false or null"
  expect mistake_in("move scan to scan.old") == "4:1: the group scan can't move into itself"
  expect mistake_in("move scan to st") == "4:1: there's already a field named st"
  expect mistake_in("rename st to a.b")
    == "4:1: a rename stays in its group, so the new name has no dots"
  expect mistake_in(`split scan.at at "" into a, b`) == "4:1: a separator can't be empty"
  expect mistake_in(`split scan.at at "T" into a`) == "4:1: a split needs at least two fields"
  expect mistake_in(`split scan.at at "T" into a, b, b`) == "4:1: there's already a field named b"
  expect mistake_in(`default scan.at = "x"`) == "4:1: scan.at is never missing"
  expect mistake_in(`default scan.loc = "x`) == "4:20: this text has no closing quote"
  expect mistake_in(`default scan.loc = "\ud800"`) == "4:20: this text isn't a valid JSON string"
}

test "a damaged history never crashes or hangs the parser" (position: u16, new_byte: u8?) {
  var input = concat([
    first_version,
    `map st 1, 2 => "a\n"  split scan.loc at "/" into a, b  add c codes true = true  allow c false`,
    ` default a = ""  rename scan to s  move s.at to at  delete b  version 3`,
  ])
  index = Int(position) % input.size
  if new_byte is some(byte) { input[index] = byte } else { input.truncate(index) }
  _ = tasks.isolated(
    limits: tasks.Limits { cpu: :total(1s) },
    () => mistake(input.utf8_lossy()) is none,
  )
}

table LineEnd | spelling: Str {
  lf          | "\n"
  cr_lf       | "\r\n"
  cr          | "\r"
}

// A line break, which may follow a comment.
type Break { comment: Text?, end: LineEnd }

fn Break.spelling(self) -> Text {
  comment = @comment else return @end.spelling
  "#{comment.replace("\r", "").replace("\n", "")}{@end.spelling}"
}

const every_statement = `version 1 field g.a optional text field st codes 1 , "#" version 2`
  + ` default g.a = "" split g.a at "#" into b , g.c map st 1 , "#" => 2 allow st 3 , 4`
  + ` version 3 add d codes true , null = null rename g to h move h.c to c delete b`

test "comments and line ends make no difference, between any two words" (
  first: Break,
  others: List<Break>,
) {
  breaks = [first] + others
  var text = first.spelling()
  for at, word in every_statement.words().list() {
    text.add(word + breaks[(at + 1) % breaks.size].spelling())
  }

  expect parse(text) == parse(every_statement)
}
