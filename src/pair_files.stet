// The files that `compile` writes for a pair: its converter, its report and any reverse converter.
import io
import ./converter_file { ConverterFile }
import ./failure { Failure }
import ./history { History }
import ./report
import ./reverse { Reverse }

// Returns the names of the files that it wrote.
pub fn save(spans: [History], history_path: Path, folder: Path) -> List<Text> {
  io.make_folders(folder)
  _lock = io.lock("{folder}/")  // Two runs at once could otherwise mix their files for one pair.
  spans.flat_map(span => save_pair(span, history_path, folder))
}

fn save_pair(span: History, history_path: Path, folder: Path) -> List<Text> {
  converter = span.compile()
  forward = ConverterFile {
    older: span.oldest(),
    newer: span.newest(),
    direction: :forward,
    converter,
  }

  backward = ConverterFile { ..forward, direction: :backward }
  report_name = "{span.oldest()}-to-{span.newest()}.txt"
  for name in [forward.name(), backward.name(), report_name] {
    if io.is_same_file(history_path, "{folder}/{name}") {
      fail Failure { message: "writing {name} would replace the history" }
    }
  }

  var files: List<(Text, Text)> = [
    (forward.name(), forward.encode()),
    (report_name, report.write(span, converter)),
  ]
  if Reverse.of(converter) is not none { files.push((backward.name(), backward.encode())) }

  // The history may have changed since an earlier run. That run's reverse converter and report go
  // first, so that they're never left beside a converter that they don't belong to.
  io.remove("{folder}/{backward.name()}")
  io.remove("{folder}/{report_name}")
  for (name, contents) in files { io.save("{folder}/{name}", contents) }
  files.map(((name, _)) => name)
}
