// The file in which a feed keeps the lines that it refuses.
import cli
import io
import ./failure { Failure }

// Fails if the rejects would take the place of another of the run's files, under any name.
pub fn check(rejects: cli.File, history: cli.File, events: cli.File?) {
  replaced = io.stat(rejects.path()) else return
  input = if events is some(file) {
    io.stat(file.path())
  } else {
    stream_at_risk("/dev/stdin", replaced)
  }

  others = [
    ("history", io.stat(history.path())),
    ("events", input),
    ("output", stream_at_risk("/dev/stdout", replaced)),
    // A link to standard error's file, such as /dev/stderr, is written through that stream.
    ("error output", stream_at_risk("/dev/stderr", io.stat_no_follow(rejects.path()))),
  ]
  for (what, other) in others {
    if other is some(found) and found.is_same_file(replaced) {
      fail Failure { message: "writing {rejects} would replace the {what}" }
    }
  }
}

// Only a plain file is replaced, so a standard stream may share a pipe or a terminal with the
// rejects.
fn stream_at_risk(stream: Path, rejects: io.Stat?) -> io.Stat? {
  if rejects?.kind is some(:file) { io.stat(stream) } else { none }
}

// The file is only replaced if `fill` succeeds. With no file, the lines are dropped.
pub fn write(rejects: cli.File?, fill: fn(fn([u8]) fails io.Error) fails io.Error) {
  if rejects is some(file) {
    io.save_or_print(file.path(), fill)
  } else {
    fill(_ => {})
  }
}
