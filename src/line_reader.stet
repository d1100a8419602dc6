// Reads the input a line at a time, and keeps each line as it came.
import io

// `bytes` has all but the LF, since the rejects have to keep a CR and a byte-order mark.
pub data Line { number: Int, bytes: List<u8>, has_break: Bool }

pub fn Line.contents(self) -> [u8] {
  // Nothing is dropped but a byte-order mark and a CR.
  claim @bytes == result
    or @bytes == result + ['\r']
    or @bytes == "\u{feff}".bytes + result
    or @bytes == "\u{feff}".bytes + result + ['\r']

  text = if @has_break { @bytes.strip_suffix("\r") else @bytes } else { @bytes }
  if @number == 1 { text.strip_prefix("\u{feff}") else text } else { text }
}

pub fn Line.is_blank(self) -> Bool { @contents().trim().is_empty() }

// There's no file if standard input can only be read as a stream.
pub type LineReader { file: io.File?, reader: io.Reader, pub readonly lines_read: Int = 0 }

// With no path, it reads standard input.
pub fn LineReader.open(path: Path?) -> LineReader {
  file = if path is some(named) { io.open(named) } else { io.open_stdin() }
  reader = if file is some(opened) { opened.reader() } else { io.stdin() }
  LineReader { file, reader }
}

pub fn LineReader.name(self) -> Str { @reader.name }

// Says whether the next line can be read without waiting.
pub fn LineReader.has_line_ready(self) -> Bool { @reader.buffered().has('\n') }

pub fn LineReader.read(edit self) -> Line? {
  start = @reader.position()
  bytes = try @reader.read_until('\n')
  has_break = @reader.position() - start > bytes.size
  @lines_read += 1
  Line { number: @lines_read, bytes, has_break }
}

// Reading stops at the size that the file had at first. This asks the open file and not its name,
// which may lead to another by now.
pub fn LineReader.has_grown(self) -> Bool {
  @file is some(opened) and @reader.size() is some(size) and opened.size() > size
}
