// Takes each line of the input through a converter, and prints its event or refuses it. One bad
// event doesn't hold up those after it, but it's reported and fails the run.
import io
import ./event { Event }
import ./event_json
import ./failure { complain }
import ./line_reader { Line, LineReader }
import ./outcome { Counts, Outcome }
import ./printer { Printer }
import ./stop { Stop, time_to_finish }

const events_left_out: u8 = 1

pub type EventLoop {
  reader: LineReader,
  printer: Printer,
  pub readonly counts: Counts,
  stop: Stop? = none,  // Without one, a signal ends the run at once, as it ends any program.
  was_stopped: Bool = false,
}

// A signal has come, so no more input is read.
type Stopped {}

pub spec fn no_event_was_lost() -> Bool {
  io.Reader.read_until never failed
    and convert_line never returned :refused(_, _)
    and EventLoop.print never failed
    and Printer.flush never failed
    and not LineReader.has_grown returned true
}

// With no path, it reads standard input.
pub fn EventLoop.open(events: Path?) -> EventLoop {
  claim if succeeds {
    result.reader.lines_read == 0 and result.counts.total_refused == 0
  }

  EventLoop { reader: LineReader.open(events), printer: Printer(), counts: Counts() }
}

// From now on, INT, TERM and HUP only stop the loop, so that the caller can finish its accounts.
pub fn EventLoop.hold_signals(edit self) { @stop = Stop.watch() }

// If a signal has come, the program ends by it once main returns.
pub fn EventLoop.release_signals(edit self) {
  if @stop.take() is some(stop) { stop.end() }
}

// Goes on until the input ends or a signal stops it. `reject` is given each refused line.
pub fn EventLoop.run(edit self, convert: fn([u8]) -> Outcome, reject: fn([u8]) fails io.Error) {
  @handle_lines(convert, reject) catch e {
    if e is io.Error(error) and not (edit @stop is some(stop) and stop.explains(error)) {
      fail error
    }

    @was_stopped = true
  }
}

// Says what the run has left out, and returns the exit code.
pub fn EventLoop.sum_up(self) -> u8 {
  grew = @reader.has_grown()
  if grew {
    complain("\"{@reader.name()}\" grew during the run, and what was added wasn't read")
  }

  refused = @counts.total_refused
  if refused > 0 { complain("refused {refused.with_noun("event", "events")}") }
  if @was_stopped or grew or refused > 0 { events_left_out } else { 0 }
}

fn EventLoop.handle_lines(
  edit self,
  convert: fn([u8]) -> Outcome,
  reject: fn([u8]) fails io.Error,
) {
  // The input is read to its end, and each line that isn't blank is either printed or refused.
  claim if succeeds {
    last EventLoop.read_line returned none and each_outcome_was_sent()
  }

  claim if succeeds { @printer.batch.is_empty() }
  claim after EventLoop.read_line returned some(line) {
    line.is_blank() or convert_line(line) called
  }

  // What's printed is that line's converted event, and a refusal has that line and its number.
  claim before EventLoop.print(_, event, _) {
    last convert_line returned :converted(made, _) and identical(made, event)
  }

  claim before EventLoop.refuse(_, refused_line, _, _) {
    refused_line.number == old @reader.lines_read + EventLoop.read_line.calls.size
      and last convert_line returned :refused(_, _)
      and last EventLoop.read_line returned some(line)
      and line == refused_line
  }

  // No line is dealt with twice, or after a later one has been read.
  claim before convert_line(given, _) {
    last EventLoop.read_line returned some(line) and line == given and not line.is_blank()
  }

  claim before convert_line(_, _) {
    after convert_line returned _ { EventLoop.read_line called }
  }

  claim before EventLoop.read_line(_) { each_outcome_was_sent() }

  claim if succeeds {
    @counts.total_refused == old @counts.total_refused + EventLoop.refuse.calls.size
      and (@counts.total_refused > old @counts.total_refused or no_event_was_lost())
  }

  while @read_line() is some(line) {
    invariant @reader.lines_read == old @reader.lines_read + EventLoop.read_line.calls.size
    invariant @counts.total_refused == old @counts.total_refused + EventLoop.refuse.calls.size
    invariant @counts.total_refused > old @counts.total_refused
      or convert_line never returned :refused(_, _)

    if line.is_blank() { continue }
    match take convert_line(line, convert) {
      :converted(event, version) => @print(event, version)
      :refused(reason, version) => {
        @refuse(line, reason, reject)
        @counts.add_refused(version)
      }
    }
  }
}

spec fn each_outcome_was_sent() -> Bool {
  EventLoop.print.calls.size + EventLoop.refuse.calls.size == convert_line.calls.size
}

// Before it waits for more input, it prints the events that it has.
fn EventLoop.read_line(edit self) -> Line? {
  claim if succeeds and result is none { @printer.batch.is_empty() }
  claim if succeeds and result is some(line) {
    line.number == @reader.lines_read == old @reader.lines_read + 1
  }

  claim if succeeds {
    io.Reader.read_until.calls.size == 1 and match result {
      some(line) => last io.Reader.read_until returned some(bytes) and bytes == line.bytes
      none => last io.Reader.read_until returned none
    }
  }

  if @reader.has_line_ready() and not (edit @stop is some(stop) and stop.is_overdue()) {
    return @reader.read()
  }

  @flush()
  @await_line()
}

fn EventLoop.await_line(edit self) -> Line? {
  edit stop = @stop else return @reader.read()
  if stop.has_come() { fail Stopped {} }
  line = stop.interrupt(0s, () => @reader.read())

  // The signal may have ended the input's writer too, partway through a line.
  if line?.has_break != true and stop.has_come() { fail Stopped {} }
  line
}

// A claim can't name a closure, so those above name this.
fn convert_line(line: Line, convert: fn([u8]) -> Outcome) -> Outcome { convert(line.contents()) }

fn EventLoop.print(edit self, event: Event, take version: Text?) {
  claim if succeeds {
    last event_json.encode returned text
      and (@printer.batch == old @printer.batch + text.bytes + ['\n']
        or (Printer.flush returned _ and @printer.batch == text.bytes + ['\n']))
  }

  text = event_json.encode(event)
  if not @printer.has_room_for(text) { @flush() }
  @printer.add(text, version)
}

fn EventLoop.refuse(edit self, line: Line, reason: Str, reject: fn([u8]) fails io.Error) {
  @flush()  // The events before it go first, so that a stopped run leaves no gap.
  complain("line {line.number}: {reason}")
  reject(concat([line.bytes, "\n"]))
}

fn EventLoop.flush(edit self) {
  if @printer.batch.is_empty() { return }
  edit stop = @stop else return @printer.flush(edit @counts)
  stop.interrupt(time_to_finish, () => @printer.flush(edit @counts))
}
