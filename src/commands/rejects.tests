// `feed --rejects`, in runs that end, fail or are stopped.
import unix
import server/scenarios {
  CommandResult, becomes_true, check_concurrent, read_file, read_file_bytes, run_command,
  start_command, write_file,
}
import ./feed { reordered }
import ../main { mixed_events, parcel_history, cannot_run, text_of, v1_events, with_tool }

const day: List<Text> = [
  `{"v":1.0,"id":"P1","ts":"08:15","loc":"DE","st":10}`,
  `{"v":1,"id":"P2","ts":"08:16","loc":"DE","st":10}`,
  "",
  `{"v":7,"id":"P3","ts":"08:17","loc":"DE","st":10}`,
  `{"v":1,"id":"P4","ts":"08:18","loc":"DE","st":99}`,
  "scanner restarted",
  `{ "id": "P5", "ts": "08:19", "loc": "DE", "st": 40 }`,
]

// Runs that can't start, after `feed`, and what each says.
table BadStart | arguments: Str                          | message: Str {
  history      | "v1 1 v1 --stamp v"                     | "v1:1:1: expected `version`"
  events       | "parcel 1 x --stamp v"                  | `"x": no such file or folder`
  folder       | "parcel 1 . --stamp v"                  | `".": it's a folder`
  target       | "parcel 7 v1 --stamp v"                 | "there's no version 7"
  version      | "parcel 1 v1 --stamp v --unstamped 1.0" | "there's no version 1.0"
  no_name      | "parcel 1 v1 --stamp v."                | `bad stamp: no field could have the name "v."`
  in_use       | "parcel 1 --stamp service"              | "bad stamp: in version 3, there's already a field named service"
}

test "refused lines are kept, and can be fed again" with scenarios {
  with_tool(() => {
    write_file("day", day.join("\n"))
    first = run_command("feed parcel 2 day --stamp v --rejects bad --counts")
    expect first.exit_code == 1
    expect first.stderr.ends_with("\nversion 1: 1 converted, 1 refused\nno version: 4 refused\n")
    expect first.stdout
      == text_of([`{"loc":"DE","parcel":"P2","status":"PU","ts":"08:16","v":"2"}`])
    expect read_file("bad") == text_of(day[..1] + day[3..])

    expect run_command("feed parcel 2 bad --stamp v --unstamped 1 --rejects ./bad")
      == cannot_run("writing ./bad would replace the events")

    second = run_command("feed parcel 2 bad --stamp v --unstamped 1 --counts")
    expect second.exit_code == 1
    expect second.stderr.ends_with("\nversion 1: 1 converted, 1 refused\nno version: 3 refused\n")
    expect second.stdout
      == text_of([`{"loc":"DE","parcel":"P5","status":"DL","ts":"08:19","v":"2"}`])
  })
}

test "the rejects have each refused line byte for byte, and nothing older" with scenarios {
  good = `{"a":"x","v":"10"}` + "\n"
  (marked, broken) = ("\u{feff}\{} \r\n", concat(["\t", [0xff, 0], "\r\r\n"]))
  with_tool(() => {
    write_file("history", reordered)
    command = "feed history 10 --stamp v --rejects bad"
    ran = run_command(command, concat([marked, good, " \r\n", broken, "last\r"]))
    expect ran.exit_code == 1 and ran.stdout == good
    expect read_file_bytes("bad") == concat([marked, broken, "last\r\n"])

    expect run_command(command, "\u{feff}\r\n{good}") == CommandResult { stdout: good }
    expect read_file("bad") == ""
  })
}

test "the rejects can't replace the history or the events, or go where they can't be written"
    with scenarios {
  command = "feed parcel 2 v1 --stamp v --unstamped 1 --rejects"
  with_tool(() => {
    expect run_command("{command} ./parcel")
      == cannot_run("writing ./parcel would replace the history")
    expect run_command("{command} ./v1") == cannot_run("writing ./v1 would replace the events")
    expect run_command("{command} x/bad") == cannot_run(`"x/bad": no such file or folder`)
    expect read_file("parcel") == parcel_history and read_file("v1") == v1_events
  })
}

test "a feed that can't start prints no event, and leaves the rejects alone" with scenarios {
  input = `{"service":1,"id":"P1","ts":"08:15","loc":"DE","st":10}`
  with_tool(() => {
    write_file("bad", "earlier")
    for start in BadStart.all {
      for option in ["", "--rejects bad", "--rejects new --counts"] {
        expect run_command("feed {start.arguments} {option}", input) == cannot_run(start.message)
      }
    }

    expect read_file("bad") == "earlier" and read_file("new") is none
  })
}

test "a live feed that's stopped keeps its rejects, and says what it did" with scenarios {
  command = "feed parcel 3 --stamp v --counts --rejects"
  signal = each(unix.SignalKind.int, :term, :hup)
  with_tool(() => {
    whole = run_command("{command} all", input: mixed_events)
    write_file("bad", "earlier")
    live = start_command("{command} bad")
    live.type_text(mixed_events + each("", `{"v":1,"id":`, mixed_events.lines()[0]))
    expect becomes_true(1s, () => live.stdout() == whole.stdout)

    live.signal(signal)
    expect live.wait_for_exit(1s) == Int(signal.exit_code())
    expect read_file("bad") == read_file("all")
    expect live.stdout() == whole.stdout and live.stderr() == whole.stderr
  })
}

test "whatever fails, the rejects are the old ones or all the new ones" with scenarios {
  with_tool(() => {
    write_file("day", day.join("\n"))
    write_file("bad", "earlier")
    simulate(() => {
      ran = run_command("feed parcel 2 day --stamp v --rejects bad")
      expect ran.exit_code != 0
      if ran.exit_code == 1 { expect read_file("bad") == text_of(day[..1] + day[3..]) }
    })

    expect read_file("bad") == "earlier" or read_file("bad") == text_of(day[..1] + day[3..])
  })
}

test "two feeds with one rejects file act as if one ran after the other" with scenarios {
  with_tool(() => {
    write_file("day", day.join("\n"))
    check_concurrent(
      "feed parcel 2 day --stamp v --rejects bad",
      "feed parcel 2 v1 --stamp v --rejects bad",
    )
  })
}
