// The `upgrades` command. This is the only module that uses files or streams.
import cli
import io
import system
import ./change { replay }
import ./event { BadEvent, Event }
import ./event_json { Layout }
import ./history { History }
import ./parser

// Compiles a history of format changes into direct converters for tracking events.
type Command =
  | replay(history: cli.File, pair: Text, Input)  // upgrade events by applying each change in order

data Input {
  events: cli.File?,  // JSON events, one on each line (default: standard input)
}

Command is cli.Cli
Input is cli.Cli { events as "EVENTS" }

// A failure that ends the run.
data Failure { exit_code: u8 = could_not_run, message: Text }

const events_refused: u8 = 1
const could_not_run: u8 = 2

fn main() -> u8 {
  command = cli.read<Command>("upgrades") catch e { return cli.report(e) }
  run(command) catch e {
    failure = match e {
      Failure(own) => own
      io.Error(reason) => Failure { message: "{reason}" }
    }

    complain(failure.message)
    return failure.exit_code
  }

  0
}

fn complain(message: Str) { io.print_error("upgrades: {system.unquoted_line(message)}") }

fn run(command: Command) {
  match command {
    :replay(file, pair, input) => replay_events(span_of(read_history(file), pair), input)
  }
}

fn read_history(file: cli.File) -> History {
  text = io.read_text(file.path())
  parser.parse(text) catch e {
    fail Failure { message: "{file}:{e.line}:{e.column}: {e.message}" }
  }
}

fn span_of(whole: History, pair: Str) -> History {
  (from, some(to)) = pair.cut(':')
    else fail Failure { message: "{pair}: a pair is written as OLD:NEW" }
  whole.between(from, to) catch bad { fail Failure { message: "{pair}: {bad.message}" } }
}

fn replay_events(span: History, input: Input) {
  changes = span.changes()
  convert_lines(input, Layout(span.schema.fields.keys()), event => {
    span.schema.check(event)
    replay(changes, event)
  })
}

// One bad event doesn't hold up those after it, but it's reported and fails the run.
fn convert_lines(input: Input, layout: Layout, convert: fn(Event) -> Event fails BadEvent) {
  var line_number = 0, refused = 0
  io.with_stdout(write => {
    io.reader_or_stdin(input.events?.path()).each_line(line => {
      line_number += 1
      if line.trim().is_empty() { return }
      converted = convert(event_json.decode(line, layout)) catch bad {
        complain("line {line_number}: {bad.message}")
        refused += 1
        return
      }

      write(event_json.encode(converted) + "\n")
    })
  })

  if refused > 0 {
    fail Failure {
      exit_code: events_refused,
      message: "refused {refused.with_noun("event", "events")}",
    }
  }
}
