import system { FakeStdin, FakeStdout, Stdin, Stdout }
import unix { FakeStderr, Stderr }
import ./feed { counts_of, feed_of }

// An output whose reader stalls once it has taken `room` bytes.
type StalledOutput { room: Int }

StalledOutput is Stdout {
  forward write, flush

  fn write_unbuffered(edit self, data: [u8], _more_ms: Int) -> Stdout.write_unbuffered {
    taken = min(@room, data.size)
    @room -= taken
    if taken == data.size { :done } else if taken > 0 { :torn(taken) } else { :canceled }
  }
}

test "the lines from the first unprinted event on leave no trace in the counts" (
  picks: List<u8>,
  room: u8,
) with Stdout = FakeStdout.new(), Stderr = FakeStderr.new() {
  samples = [`{"a":"x"}`, `{}`, `{"v":2}`, `{"v":2,"a":"x"}`, `{"v":3}`, `{"v":4}`, "["]
  lines: List<Str> = picks.map(pick => samples[Int(pick) % samples.size])
  var feed = feed_of("version 1  field a text  version 2  version 3  delete a", "2", "v", "1")

  var dealt_with = List<Str>(), size = 0
  for line in lines {
    if feed.convert(line) is :converted(..) { size += `{"a":"x","v":"2"}`.size + 1 }
    if size <= room { dealt_with.push(line) }
  }

  with Stdin = FakeStdin.new(lines.join("\n")), Stdout = StalledOutput { room } {
    var events = EventLoop.open(none)
    events.run(line => feed.convert(line), reject: _ => {}) catch _ { expect size > room }
    expect events.counts.by_version(feed.history) == counts_of(edit feed, dealt_with)
  }
}
