import ./converter { compile }
import ./samples { Edit, Kind }

fn file_of(a: Kind, b: Kind, edits: [Edit]) -> ConverterFile {
  history = samples.history_of(a, b, edits)
  ConverterFile {
    older: "1",
    newer: "2",
    direction: :forward,
    converter: compile(history.schema, history.changes()),
  }
}

test "a converter reads back as it was written" (a: Kind, b: Kind, edits: List<Edit>) {
  file = file_of(a, b, edits)
  expect decode(file.encode()) == file
}

test "a converter that's cut short, or would write broken JSON, is refused" {
  text = file_of(:text, :text, [:map(0, :x, :number)]).encode()
  expect decode(text[..text.size / 2]) fails BadFile { .. }
  expect decode(text.replace(`"other": "1"`, `"other": "1}"`)) fails BadFile {
    message: "a value for a isn't JSON",
  }
}
