// Buffers standard output, as io.with_stdout does. But a wait for the reader can be interrupted,
// and it's then known which events were printed.
import io
import system { Stdout }
import ./outcome { Counts }

const output_name = "standard output"

// A pipe takes a write of up to this many bytes whole, or not at all.
const batch_size = 4096

// A longer event may be partly written when its wait is canceled. It then has this long to finish.
const time_to_finish_event = 6s

pub type Printer {
  pub readonly batch: List<u8> = [],
  versions: List<Text?> = [],  // What each event of the batch will be counted under.
}

pub fn Printer.new() -> Printer { Printer {} }

pub fn Printer.has_room_for(self, event: Str) -> Bool { @batch.size + event.size < batch_size }

pub fn Printer.add(edit self, event: Str, take version: Text?) {
  claim @batch == old @batch + event.bytes + ['\n']

  @batch.extend(event)
  @batch.push('\n')
  @versions.push(version)
}

// Counts the events that it prints whole. If it fails, the rest of the batch is dropped.
pub fn Printer.flush(edit self, edit counts: Counts) {
  claim counts.total_refused == old counts.total_refused
  claim if succeeds { @batch.is_empty() }
  claim if succeeds {
    last Stdout.write_unbuffered(sent, _) returned :done and sent == old @batch
  }

  written = Stdout.write_unbuffered(@batch, time_to_finish_event.ms())
  printed = match written {
    :done => @versions.size
    :torn(size) => @batch[..size].count(byte => byte == '\n')
    else => 0
  }

  for version in @versions[..printed] { counts.add_converted(version) }
  @batch.clear()
  @versions.clear()
  if written is :done { return }

  fail io.Error { path: output_name, reason: if written is :failed(why) { why } else { :canceled } }
}

// Says whether the failure is that the output's reader has gone, as `head` does.
pub fn is_closed_output(failure: io.Error) -> Bool {
  failure.path == output_name and failure.reason is :closed
}
