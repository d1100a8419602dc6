// The `upgrades` command.
import cli
import io
import sockets { Signals }
import system
import unix { SignalKind }
import ./change { replay }
import ./converter { compile }
import ./converter_file { ConverterFile }
import ./event { BadEvent, Event }
import ./event_json
import ./extras { Carrier }
import ./failure { Failure }
import ./feed { Feed }
import ./history { History }
import ./line_reader { Line, LineReader }
import ./pair_files
import ./parser
import ./printer { Printer, is_closed_output }
import ./rejects_file
import ./report
import ./reverse { Reverse }
import ./route { Route }
import ./stamp { Stamp }
import ./stop { Stop }

// Compiles a history of format changes into direct converters for tracking events.
type Command =
  | compile(history: cli.File, pairs: Pairs, Output)    // write converters for each pair OLD:NEW
  | report(history: cli.File, pairs: Pairs)             // print what survives, merges or disappears
  | convert(converter: cli.File, Input)                 // run events through a converter
  | replay(history: cli.File, pair: Text, Input)        // upgrade events one change at a time
  | feed(history: cli.File, target: Text, FeedOptions)  // bring a mixed feed to one version

type Pairs = List<Text> where it.size > 0

data Output {
  out: cli.File,  // the folder to write to
}

data Input {
  events: cli.File?,  // JSON events, one on each line (default: standard input)
  keep_extras: Bool,  // carry along the keys that an event's version doesn't have
}

data FeedOptions {
  events: cli.File?,   // JSON events, one on each line (default: standard input)
  stamp: Text,         // the key in which each event says its version
  unstamped: Text?,    // the version of events that have no stamp (default: refuse them)
  rejects: cli.File?,  // the file to replace with the refused lines
  counts: Bool,        // end with each version's numbers of converted and refused events
  keep_extras: Bool,   // carry along the keys that an event's version doesn't have
}

Command is cli.Cli
Output is cli.Cli { out as "--out FOLDER" }
Input is cli.Cli { events as "EVENTS" }

FeedOptions is cli.Cli {
  events as "EVENTS",
  stamp as "--stamp NAME",
  unstamped as "--unstamped VERSION",
  rejects as "--rejects FILE"
}

// The events' reader has gone, which ends the run quietly.
data OutputClosed {}

const events_left_out: u8 = 1
const could_not_run: u8 = 2

spec fn no_event_was_lost() -> Bool {
  io.Reader.read_until never failed
    and convert_line never failed
    and print_event never failed
    and Printer.flush never failed
    and not LineReader.has_grown returned true
}

spec fn nothing_was_printed() -> Bool {
  Console.print never called
    and io.write_stdout never called
    and io.with_stdout never called
    and Printer.flush never called
}

fn main() -> u8 {
  claim if result == 0 { no_event_was_lost() }

  // Printing to a closed pipe ends the run, so it has to wait until the files are finished.
  claim before io.save(_, _) { nothing_was_printed() }
  claim before io.remove(_, _) { nothing_was_printed() }

  command = cli.read<Command>("upgrades") catch e { return cli.report(e) }
  run(command) catch e {
    complain(match e {
      Failure(own) => own.message
      io.Error(reason) => "{reason}"
      OutputClosed(_) => {
        Signals.exit_with_signal(:pipe)
        return SignalKind.pipe.exit_code()
      }
    })

    could_not_run
  }
}

fn complain(message: Str) { io.print_error("upgrades: {system.unquoted_line(message)}") }

// Returns the exit code.
fn run(command: Command) -> u8 {
  match command {
    :compile(file, pairs, output) => emit(file, pairs, output.out.path())
    :report(file, pairs) => print_reports(read_spans(file, pairs))
    :convert(file, input) => return convert_events(read_converter(file), input)
    :replay(file, pair, input) => return replay_events(span_of(read_history(file), pair), input)
    :feed(file, target, options) => return feed_events(file, target, options)
  }

  0
}

fn read_history(file: cli.File) -> History {
  text = io.read_text(file.path())
  parser.parse(text) catch e {
    fail Failure { message: "{file}:{e.line}:{e.column}: {e.message}" }
  }
}

// All the pairs are checked before anything is written.
fn read_spans(file: cli.File, pairs: [Text]) -> List<History> {
  whole = read_history(file)
  pairs.map(pair => span_of(whole, pair))
}

fn span_of(whole: History, pair: Str) -> History {
  (from, some(to)) = pair.cut(':')
    else fail Failure { message: "{pair}: a pair is written as OLD:NEW" }
  whole.between(from, to) catch bad { fail Failure { message: "{pair}: {bad.message}" } }
}

fn print_reports(spans: [History]) {
  reports = spans.map(span => report.write(span, compile(span.schema, span.changes())))
  io.write_stdout(reports.join("\n"))
}

fn emit(file: cli.File, pairs: [Text], folder: Path) {
  written = pair_files.save(read_spans(file, pairs), file.path(), folder)
  io.write_stdout(written.map(name => "wrote {name}\n").join(""))
}

fn read_converter(file: cli.File) -> ConverterFile {
  contents = io.read(file.path())
  converter_file.decode(contents) catch bad {
    fail Failure { message: "{file} isn't a converter: {bad.message}" }
  }
}

fn convert_events(file: ConverterFile, input: Input) -> u8 {
  route: Route = match file.direction {
    :forward => :forward(file.converter)
    :backward => :backward(Reverse.of(file.converter)
      else fail Failure { message: "this upgrade loses information, so it has no reverse" })
  }

  carrier = Carrier(route.fields(), if input.keep_extras { route.destination() } else { none })
  convert_input(input, line => {
    carrier.convert(event_json.parse(line), event => route.convert(event))
  })
}

fn replay_events(span: History, input: Input) -> u8 {
  changes = span.changes()
  carrier =
    Carrier(span.schema.fields.keys(), if input.keep_extras { span.newest_fields() } else { none })

  convert_input(input, line => {
    carrier.convert(event_json.parse(line), event => {
      span.schema.check(event)
      replay(changes, event)
    })
  })
}

// With no rejects or counts to finish, there's no need to catch signals.
fn convert_input(input: Input, convert: fn([u8]) -> Event fails BadEvent) -> u8 {
  var printer = Printer(), stop = Stop(is_wanted: false)
  convert_lines(input.events, none, edit printer, edit stop, convert)
}

fn start_feed(file: cli.File, target: Str, options: FeedOptions) -> Feed {
  whole = read_history(file)
  stamp = Stamp(options.stamp, whole) catch bad {
    fail Failure { message: "bad stamp: {bad.message}" }
  }

  Feed(whole, target, stamp, options.unstamped, options.keep_extras) catch bad {
    fail Failure { message: bad.message }
  }
}

fn feed_events(file: cli.File, target: Str, options: FeedOptions) -> u8 {
  var feed = start_feed(file, target, options)
  if options.rejects is some(rejects) { rejects_file.check(rejects, file, options.events) }
  var printer = Printer(), stop = Stop(is_wanted: true)
  exit_code = convert_lines(
    options.events,
    options.rejects,
    edit printer,
    edit stop,
    line => feed.convert(line),
  ) catch e {
    stop.end()
    fail e
  }

  if options.counts {
    for line in printer.waiting { feed.uncount(line) }
    for line in feed.counts() { io.print_error(line) }
  }

  stop.end()
  exit_code
}

// One bad event doesn't hold up those after it, but it's reported and fails the run. Returns the
// exit code.
fn convert_lines(
  events: cli.File?,
  rejects: cli.File?,
  edit printer: Printer,
  edit stop: Stop,
  convert: fn([u8]) -> Event fails BadEvent,
) -> u8 {
  claim if succeeds and result == 0 {
    no_event_was_lost() and last LineReader.has_grown returned false
  }

  var reader = LineReader.open(events?.path())
  var refused = 0, was_stopped = false
  rejects_file.write(rejects, reject => {
    stop.begin()  // Not before, since opening a named pipe for the rejects may wait for ever.
    handle_lines(edit reader, edit printer, edit refused, edit stop, convert, reject) catch e {
      if not stop.explains(e) { fail e }
      was_stopped = true
    }
  }) catch e {
    if is_closed_output(e) { fail OutputClosed {} } else { fail e }
  }

  grew = reader.has_grown()
  if grew {
    complain("\"{reader.name()}\" grew during the run, and what was added wasn't read")
  }

  if refused > 0 { complain("refused {refused.with_noun("event", "events")}") }
  if was_stopped or grew or refused > 0 { events_left_out } else { 0 }
}

// `refused` counts the lines that it refuses. It fails if the run is stopped.
fn handle_lines(
  edit reader: LineReader,
  edit printer: Printer,
  edit refused: Int,
  edit stop: Stop,
  convert: fn([u8]) -> Event fails BadEvent,
  reject: fn([u8]) fails io.Error,
) {
  require refused == 0, reader.lines_read == 0

  // The input is read to its end, and each line that isn't blank is either printed or refused.
  claim if succeeds {
    last read_line returned none
      and print_event.calls.size + refuse.calls.size == convert_line.calls.size
  }

  claim if succeeds { printer.batch.is_empty() }
  claim after read_line returned some(line) { line.is_blank() or convert_line(line) called }

  // What's printed is that line's converted event, and a refusal has that line and its number.
  claim before print_event(event, _, _, _) {
    last convert_line returned made and identical(made, event)
  }

  claim before refuse(refused_line, _, _, _, _) {
    refused_line.number == read_line.calls.size
      and not last convert_line returned _
      and last read_line returned some(line)
      and line == refused_line
  }

  // No line is dealt with twice, or after a later one has been read.
  claim before convert_line(given, _) {
    last read_line returned some(line) and line == given and not line.is_blank()
  }

  claim before convert_line(_, _) {
    (after convert_line returned _ { read_line called })
      and after convert_line failed _ { read_line called }
  }

  claim before read_line(_) {
    print_event.calls.size + refuse.calls.size == convert_line.calls.size
  }

  claim if succeeds {
    refused == refuse.calls.size and (refused > 0 or no_event_was_lost())
  }

  while read_line(edit reader, edit printer, edit stop) is some(line) {
    invariant reader.lines_read == read_line.calls.size and refused == refuse.calls.size
    invariant refused > 0 or convert_line never failed

    if line.is_blank() { continue }
    converted = convert_line(line, convert) catch bad {
      refuse(line, bad, edit printer, edit stop, reject)
      refused += 1
      continue
    }

    print_event(converted, line, edit printer, edit stop)
  }
}

fn read_line(edit reader: LineReader, edit printer: Printer, edit stop: Stop) -> Line? {
  claim if succeeds and result is none { printer.batch.is_empty() }
  claim if succeeds {
    io.Reader.read_until.calls.size == 1 and match result {
      some(line) => last io.Reader.read_until returned some(bytes) and bytes == line.bytes
      none => last io.Reader.read_until returned none
    }
  }

  if reader.has_line_ready() and not stop.is_overdue() { return reader.read() }
  printer.flush(edit stop)
  await_line(edit reader, edit stop)
}

// Reads more input, unless the run has been stopped.
fn await_line(edit reader: LineReader, edit stop: Stop) -> Line? {
  if stop.has_come() { fail interruption(reader) }
  line = stop.interrupt(0s, () => reader.read())

  // The signal may have ended the input's writer too, partway through a line.
  if line?.has_break != true and stop.has_come() { fail interruption(reader) }
  line
}

fn interruption(reader: LineReader) -> io.Error {
  io.Error { path: reader.name(), reason: :canceled }
}

fn convert_line(line: Line, convert: fn([u8]) -> Event fails BadEvent) -> Event {
  convert(line.contents())
}

fn print_event(event: Event, line: Line, edit printer: Printer, edit stop: Stop) {
  printer.print(event_json.encode(event), line.contents(), edit stop)
}

fn refuse(
  line: Line,
  bad: BadEvent,
  edit printer: Printer,
  edit stop: Stop,
  reject: fn([u8]) fails io.Error,
) {
  printer.flush_before(line.contents(), edit stop)
  complain("line {line.number}: {bad.message}")
  reject(concat([line.bytes, "\n"]))
}
