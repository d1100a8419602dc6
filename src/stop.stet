// Lets a run finish its accounts before INT, TERM or HUP ends it.
//
// sockets.until_signal would cancel all of the work, including the saving of the rejects, and kill
// it at a second Ctrl-C. Here signals are only queued, and the run chooses which waits they end.
import io
import sockets { Signals }
import tasks
import unix { SignalKind }

// How long a stopped run may go on with the lines that it has already read, or wait for its reader.
pub const time_to_finish = 2s

// Until `begin` is called, a signal ends the run at once, as it ends any program.
pub type Stop {
  is_wanted: Bool,
  queue: Int? = none,
  signal: SignalKind? = none,
  last_look: MonotonicTime,  // When the queue was last looked at. That stops once there's a signal.
}

pub fn Stop.new(is_wanted: Bool) -> Stop { Stop { is_wanted, last_look: Clock.monotonic() } }

pub fn Stop.begin(edit self) {
  if not @is_wanted { return }

  // A queue would also take a signal that the program was started to ignore. This leaves those out.
  :held(level, heeded) = Signals.catch([:int, :term, :hup], false, forever.ms()) else return
  @signal = Signals.release(level, false)
  @queue = Signals.open_queue(heeded)
}

// If a signal has come, the program ends by it once main returns.
pub fn Stop.end(edit self) {
  _ = @has_come()
  if @queue.take() is some(queue) { _ = Signals.release(queue, false) }
  if @signal is some(signal) { Signals.exit_with_signal(signal) }
}

pub fn Stop.has_come(edit self, wait: Duration = 0s) -> Bool {
  if @signal is none and @queue is some(queue) {
    if Signals.received(queue, wait.ms()) is :ok(signal) { @signal = signal }
    @last_look = Clock.monotonic()
  }

  @signal is not none
}

// Says whether the time to finish has run out. It seldom looks at the queue, so it's cheap enough
// to ask before every line.
pub fn Stop.is_overdue(edit self) -> Bool {
  if @queue is none { return false }
  elapsed = Clock.monotonic() - @last_look
  if @signal is not none { return elapsed >= time_to_finish }
  if elapsed >= 10ms { _ = @has_come() }
  false
}

// Runs `work`. Once a signal has come, its waits are canceled after `delay`.
pub fn Stop.interrupt<R, E>(edit self, delay: Duration, work: fn() -> R fails E) -> R {
  if @queue is none { return work() }
  tasks.cancel_when_with(edit self, work, lent => {
    if lent.has_come(wait: forever) and delay > 0s { _ = tasks.sleep(delay) }
  })
}

// Says whether a stream's failure is just part of being stopped. Ctrl-C also ends the programs at
// the far ends of pipes, and a terminal that's closed fails a moment before its HUP comes.
pub fn Stop.explains(edit self, failure: io.Error) -> Bool {
  @has_come(wait: if failure.reason is :other { 1s } else { 0s })
}
