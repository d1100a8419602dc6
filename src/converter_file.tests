import ./event { Event }
import ./event_json
import ./history { History }
import ./parser
import ./reverse { Reverse }
import ./samples { Edit, Kind }

fn file_of(a: Kind, b: Kind, edits: [Edit]) -> ConverterFile {
  compiled(samples.history_of(a, b, edits))
}

fn compiled(history: History) -> ConverterFile {
  ConverterFile { older: "1", newer: "2", direction: :forward, converter: history.compile() }
}

test "a converter reads back as it was written" (a: Kind, b: Kind, edits: List<Edit>) {
  file = file_of(a, b, edits)
  expect decode(file.encode()) == file
}

test "a converter that's cut short, or would write broken JSON, is refused" {
  text = file_of(:text, :text, [:map(0, :x, :number)]).encode()
  expect decode(text[..text.size / 2]) fails BadFile { .. }
  expect decode(text.replace(`"other": "1"`, `"other": "1}"`)) fails BadFile {
    message: "a value for a isn't JSON",
  }
}

// It has a value or a name in each place where a converter can hold one.
const every_place = """
  version 1 field a codes 1, 2  field b any  field c codes 3  field g.d text
  version 2 map a 1 => 4  map b 5 => 6 6 => 5  delete c  add e codes 7 = 7  move g.d to h.d
  """

// Upgrades every mix of the listed codes and a few other values, and brings each back if it can.
fn written_by(converter: Converter) -> List<Event> {
  others: List<Value> = [:other("5"), :other("6"), :text("x")]
  var originals: List<Event> = [Event.new()]
  for name, domain in converter.source.fields {
    held = domain.listed.keys() + others.filter(value => domain.open.has(value))
    originals = originals.flat_map(event => held.map(value => {
      var longer = copy event
      longer.set(name, value)
      longer
    }))
  }

  upgraded = originals.map(event => converter.convert(event))
  backward = Reverse.of(converter) else return upgraded
  upgraded + upgraded.map(event => backward.convert(event))
}

test "whichever string is mistyped, a converter is refused or writes only sound JSON" {
  text = compiled(parser.parse(every_place)).encode()
  typo = each("PU", "", "1}", "8", "a.x", "g", "h", "h.d.x", "e.")
  expect written_by(decode(text).converter).size > 0

  for word in text.split('"') {
    file = decode(text.replace(json.quote(word), json.quote(typo))) catch _ { continue }
    for line in written_by(file.converter).map(event_json.encode) {
      expect json.parse(line).root().json() == line
    }
  }
}
