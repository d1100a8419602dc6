// The `upgrades` command.
import cli
import io
import sockets { Signals }
import unix { SignalKind }
import ./change { replay }
import ./converter_file { ConverterFile }
import ./event { BadEvent, Event }
import ./event_json
import ./event_loop { EventLoop, no_event_was_lost }
import ./extras { Carrier }
import ./failure { Failure, complain }
import ./feed { Feed }
import ./history { History }
import ./line_reader { LineReader }
import ./outcome { Outcome }
import ./pair_files
import ./parser
import ./printer { Printer, is_closed_output }
import ./rejects_file
import ./report
import ./reverse { Reverse }
import ./route { Route }
import ./stamp { Stamp }

// Compiles a history of format changes into direct converters for tracking events.
type Command =
  | compile(history: cli.File, pairs: Pairs, Output)    // write converters for each pair OLD:NEW
  | report(history: cli.File, pairs: Pairs)             // print what survives, merges or disappears
  | convert(converter: cli.File, Input)                 // run events through a converter
  | replay(history: cli.File, pair: Text, Input)        // upgrade events one change at a time
  | feed(history: cli.File, target: Text, FeedOptions)  // bring a mixed feed to one version

type Pairs = List<Text> where it.size > 0

data Output {
  out: cli.File,  // the folder to write to
}

data Input {
  events: cli.File?,  // JSON events, one on each line (default: standard input)
  keep_extras: Bool,  // carry along the keys that an event's version doesn't have
}

data FeedOptions {
  events: cli.File?,   // JSON events, one on each line (default: standard input)
  stamp: Text,         // the key in which each event says its version
  unstamped: Text?,    // the version of events that have no stamp (default: refuse them)
  rejects: cli.File?,  // the file to replace with the refused lines
  counts: Bool,        // end with each version's numbers of converted and refused events
  keep_extras: Bool,   // carry along the keys that an event's version doesn't have
}

Command is cli.Cli
Output is cli.Cli { out as "--out FOLDER" }
Input is cli.Cli { events as "EVENTS" }

FeedOptions is cli.Cli {
  events as "EVENTS",
  stamp as "--stamp NAME",
  unstamped as "--unstamped VERSION",
  rejects as "--rejects FILE"
}

const could_not_run: u8 = 2

spec fn every_event_was_printed() -> Bool {
  no_event_was_lost() and last LineReader.has_grown returned false
}

spec fn nothing_was_printed() -> Bool {
  Console.print never called
    and io.write_stdout never called
    and io.with_stdout never called
    and Printer.flush never called
}

fn main() -> u8 {
  claim if result == 0 { no_event_was_lost() }

  // Printing to a closed pipe ends the run, so it has to wait until the files are finished.
  claim before io.save(_, _) { nothing_was_printed() }
  claim before io.remove(_, _) { nothing_was_printed() }

  command = cli.read<Command>("upgrades") catch e { return cli.report(e) }
  run(command) catch e {
    // A stream of events ends quietly once its reader has gone.
    is_stream = command is :convert(..) | :replay(..) | :feed(..)
    if is_stream and e is io.Error(reason) and is_closed_output(reason) {
      Signals.exit_with_signal(:pipe)
      return SignalKind.pipe.exit_code()
    }

    complain(match e {
      Failure(own) => own.message
      io.Error(reason) => "{reason}"
    })

    could_not_run
  }
}

// Returns the exit code.
fn run(command: Command) -> u8 {
  match command {
    :compile(file, pairs, output) => emit(file, pairs, output.out.path())
    :report(file, pairs) => print_reports(read_spans(file, pairs))
    :convert(file, input) => return convert_events(read_converter(file), input)
    :replay(file, pair, input) => return replay_events(span_of(read_history(file), pair), input)
    :feed(file, target, options) => return feed_events(file, target, options)
  }

  0
}

fn read_history(file: cli.File) -> History {
  text = io.read_text(file.path())
  parser.parse(text) catch e {
    fail Failure { message: "{file}:{e.line}:{e.column}: {e.message}" }
  }
}

// All the pairs are checked before anything is written.
fn read_spans(file: cli.File, pairs: [Text]) -> List<History> {
  whole = read_history(file)
  pairs.map(pair => span_of(whole, pair))
}

fn span_of(whole: History, pair: Str) -> History {
  (from, some(to)) = pair.cut(':')
    else fail Failure { message: "{pair}: a pair is written as OLD:NEW" }
  whole.between(from, to) catch bad { fail Failure { message: "{pair}: {bad.message}" } }
}

fn print_reports(spans: [History]) {
  reports = spans.map(span => report.write(span, span.compile()))
  io.write_stdout(reports.join("\n"))
}

fn emit(file: cli.File, pairs: [Text], folder: Path) {
  written = pair_files.save(read_spans(file, pairs), file.path(), folder)
  io.write_stdout(written.map(name => "wrote {name}\n").join(""))
}

fn read_converter(file: cli.File) -> ConverterFile {
  contents = io.read(file.path())
  converter_file.decode(contents) catch bad {
    fail Failure { message: "{file} isn't a converter: {bad.message}" }
  }
}

fn convert_events(file: ConverterFile, input: Input) -> u8 {
  route: Route = match file.direction {
    :forward => :forward(file.converter)
    :backward => :backward(Reverse.of(file.converter)
      else fail Failure { message: "this upgrade loses information, so it has no reverse" })
  }

  carrier = Carrier(route.source_fields(), () => route.target_fields(), input.keep_extras)
  convert_input(input, line => {
    carrier.convert(event_json.parse(line), event => route.convert(event))
  })
}

fn replay_events(span: History, input: Input) -> u8 {
  changes = span.changes()
  carrier = Carrier(span.schema.fields.keys(), () => span.newest_fields(), input.keep_extras)
  convert_input(input, line => {
    carrier.convert(event_json.parse(line), event => {
      span.schema.check(event)
      replay(changes, event)
    })
  })
}

// With no rejects or counts to finish, there's no need to hold signals.
fn convert_input(input: Input, convert: fn([u8]) -> Event fails BadEvent) -> u8 {
  claim if succeeds and result == 0 { every_event_was_printed() }

  var events = EventLoop.open(input.events?.path())
  events.run(line => Outcome.of(none, () => convert(line)), reject: _ => {})
  events.sum_up()
}

fn start_feed(file: cli.File, target: Str, options: FeedOptions) -> Feed {
  whole = read_history(file)
  stamp = Stamp(options.stamp, whole) catch bad {
    fail Failure { message: "bad stamp: {bad.message}" }
  }

  Feed(whole, target, stamp, options.unstamped, options.keep_extras) catch bad {
    fail Failure { message: bad.message }
  }
}

fn feed_events(file: cli.File, target: Str, options: FeedOptions) -> u8 {
  claim if succeeds and result == 0 { every_event_was_printed() }

  var feed = start_feed(file, target, options)
  if options.rejects is some(rejects) { rejects_file.check(rejects, file, options.events) }
  var events = EventLoop.open(options.events?.path())
  exit_code = {
    rejects_file.write(options.rejects, reject => {
      events.hold_signals()  // Not before, since opening a named pipe may wait for ever.
      events.run(line => feed.convert(line), reject)
    })

    events.sum_up()
  } catch e {
    events.release_signals()
    fail e
  }

  if options.counts {
    for line in events.counts.by_version(feed.history) { io.print_error(line) }
  }

  events.release_signals()
  exit_code
}
