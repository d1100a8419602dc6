// Lets a run finish its accounts before INT, TERM or HUP ends it.
//
// sockets.until_signal would cancel all of the work, including the saving of the rejects. Here a
// signal is only noted, and the run chooses which of its waits that interrupts.
import io
import sockets { Signals }
import tasks

// Until `begin` is called, a signal ends the run at once, as it ends any program.
pub type Stop { is_wanted: Bool, level: Int? = none }

pub fn Stop.new(is_wanted: Bool) -> Stop { Stop { is_wanted } }

// There's no time limit on what follows a signal, since being killed would lose the rejects.
pub fn Stop.begin(edit self) {
  if @is_wanted and Signals.catch([:int, :term, :hup], false, forever.ms()) is :held(level, _) {
    @level = level
  }
}

// If a signal has come, the program ends by it once main returns.
pub fn Stop.end(self) {
  level = @level else return
  if Signals.release(level, false) is some(signal) { Signals.exit_with_signal(signal) }
}

pub fn Stop.has_come(self, wait: Duration = 0s) -> Bool {
  @level is some(level) and Signals.received(level, wait.ms()) is :ok(_)
}

// Runs `work`, and cancels its waits once `delay` has passed since a signal was noticed.
pub fn Stop.interrupt<R, E>(self, delay: Duration, work: fn() -> R fails E) -> R {
  if @level is none { return work() }
  tasks.cancel_when(work, () => {
    if @has_come(wait: forever) and delay > 0s { _ = tasks.sleep(delay) }
  })
}

// Says whether a stream's failure is just part of being stopped. Ctrl-C also ends the programs at
// the far ends of pipes, and a terminal that's closed fails a moment before its HUP comes.
pub fn Stop.explains(self, failure: io.Error) -> Bool {
  @has_come(wait: if failure.reason is :other { 1s } else { 0s })
}
