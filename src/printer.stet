// Buffers standard output, as io.with_stdout does. But a wait for the reader can be interrupted,
// and it's then known which events were printed.
import io
import system { Stdout }

const output_name = "standard output"

// A pipe takes a write of up to this many bytes whole, or not at all.
const batch_size = 4096

// A longer event may be partly written when its wait is canceled. It then has this long to finish.
const time_to_finish_event = 6s

pub type Printer {
  pub readonly batch: List<u8> = [],
  events: Int = 0,  // How many the batch has.
  // The lines of input whose outcome is waiting for the output. The batch's own come first.
  pub readonly waiting: List<List<u8>> = [],
}

pub fn Printer.new() -> Printer { Printer {} }

pub fn Printer.expect_outcome(edit self, source: [u8]) { @waiting.push(source) }

pub fn Printer.forget_outcome(edit self) { @waiting.clear() }

pub fn Printer.has_room_for(self, event: Str) -> Bool { @batch.size + event.size < batch_size }

pub fn Printer.add(edit self, event: Str) {
  claim @batch == old @batch + event.bytes + ['\n']

  @batch.extend(event)
  @batch.push('\n')
  @events += 1
}

// If this fails, the rest of the batch is dropped, and its lines stay in `waiting`.
pub fn Printer.flush(edit self) {
  claim if succeeds { @batch.is_empty() }
  claim if succeeds and not (old @batch).is_empty() {
    last Stdout.write_unbuffered(sent, _) returned :done and sent == old @batch
  }

  if @batch.is_empty() { return }
  outcome = Stdout.write_unbuffered(@batch, time_to_finish_event.ms())
  printed = match outcome {
    :done => @events
    :torn(size) => @batch[..size].count(byte => byte == '\n')
    else => 0
  }

  @waiting.remove_range(0, printed)
  @batch.clear()
  @events = 0
  if outcome is :done { return }

  fail io.Error { path: output_name, reason: if outcome is :failed(why) { why } else { :canceled } }
}

// Says whether the failure is that the output's reader has gone, as `head` does.
pub fn is_closed_output(failure: io.Error) -> Bool {
  failure.path == output_name and failure.reason is :closed
}
