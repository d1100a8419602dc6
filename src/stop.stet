// Lets a run finish its accounts before INT, TERM or HUP ends it.
//
// sockets.until_signal would cancel all of the work, including the saving of the rejects, and kill
// it at a second Ctrl-C. Here signals are only queued, and the run chooses which waits they end.
import io
import sockets { Signals }
import tasks
import unix { SignalKind }

// How long a stopped run may go on with the lines that it has already read, or wait for its reader.
pub const time_to_finish = 2s

pub unique type Stop {
  queue: Int,
  signal: SignalKind?,
  last_look: MonotonicTime,  // When the queue was last looked at. That stops once there's a signal.
}

// Returns none if the signals can't be caught.
pub fn Stop.watch() -> Stop? {
  // A queue would also take a signal that the program was started to ignore. This leaves those out.
  :held(level, heeded) = Signals.catch([:int, :term, :hup], false, forever.ms()) else return none
  signal = Signals.release(level, false)
  Stop { queue: try Signals.open_queue(heeded), signal, last_look: Clock.monotonic() }
}

// If a signal has come, the program ends by it once main returns.
pub fn Stop.end(take self) {
  _ = @has_come()
  _ = Signals.release(@queue, false)
  if @signal is some(signal) { Signals.exit_with_signal(signal) }
}

pub fn Stop.has_come(edit self, wait: Duration = 0s) -> Bool {
  if @signal is none {
    if Signals.received(@queue, wait.ms()) is :ok(signal) { @signal = signal }
    @last_look = Clock.monotonic()
  }

  @signal is not none
}

// Says whether the time to finish has run out. It seldom looks at the queue, so it's cheap enough
// to ask before every line.
pub fn Stop.is_overdue(edit self) -> Bool {
  elapsed = Clock.monotonic() - @last_look
  if @signal is not none { return elapsed >= time_to_finish }
  if elapsed >= 10ms { _ = @has_come() }
  false
}

// Runs `work`. Once a signal has come, its waits are canceled after `delay`.
pub fn Stop.interrupt<R, E>(edit self, delay: Duration, work: fn() -> R fails E) -> R {
  tasks.cancel_when_with(edit self, work, lent => {
    if lent.has_come(wait: forever) and delay > 0s { _ = tasks.sleep(delay) }
  })
}

// Says whether a stream's failure is just part of being stopped. Ctrl-C also ends the programs at
// the far ends of pipes, and a terminal that's closed fails a moment before its HUP comes.
pub fn Stop.explains(edit self, failure: io.Error) -> Bool {
  @has_come(wait: if failure.reason is :other { 1s } else { 0s })
}
