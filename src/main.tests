// These tests run the real main on a simulated machine.
import unix
import server/scenarios {
  CommandResult, becomes_true, check_concurrent, read_file, read_file_bytes, run_command,
  start_command, write_file,
}

const parcel_history: Str = embed "../examples/parcel.history"
const v1_events: Str = embed "../examples/v1.jsonl"
const mixed_events: Str = embed "../examples/mixed.jsonl"

const v6_events: Text = `{"grams":1250,"operator":"in_house","parcel":"P1",`
  + `"scan":{"at":"08:15","country":"DE","depot":"HAM"},"service":"standard","status":"in_transit"}`
  + "\n"
  + `{"operator":"in_house","parcel":"P2",`
  + `"scan":{"at":"09:40","country":"NL"},"service":"standard","status":"delivered"}`
  + "\n"

fn with_tool(scene: fn()) {
  scenarios.run(
    main,
    autostart: false,
    files: [("parcel", parcel_history), ("v1", v1_events)],
    scene,
  )
}

fn stopped(message: Str) -> CommandResult {
  CommandResult { exit_code: 2, stderr: "upgrades: {message}\n" }
}

test "replay upgrades the events in a file or on standard input" with scenarios {
  with_tool(() => {
    expect run_command("replay parcel 1:6 v1") == CommandResult { stdout: v6_events }
    expect run_command("replay parcel 1:6", input: v1_events) == CommandResult { stdout: v6_events }
    expect run_command("replay parcel 1:6", input: "") == CommandResult {}
  })
}

test "bad events are reported by line, and the rest are still converted" with scenarios {
  bad_lines = [`{"id":"P3"}`, " ", `{"id":"P4","ts":"","loc":"","st":99}`, `{"service":"express"}`]
  with_tool(() => {
    expect run_command("replay parcel 1:6", input: bad_lines.join("\r\n") + "\n" + v1_events.trim())
      == CommandResult {
        exit_code: 1,
        stdout: v6_events,
        stderr: """
          upgrades: line 1: ts can't be missing
          upgrades: line 3: st can't be 99
          upgrades: line 4: this version has no field "service"
          upgrades: refused 3 events

          """,
      }
  })
}

const recoded = "version 1 field st codes 1, 2  version 2 map st 1 => 3  allow st 4"

// What a line of input becomes in each direction of that history, or "" if nothing is written.
table Sample | source: Str        | upgraded: Str | restored: Str {
  old_code   | `{"st":1}`         | `{"st":3}`    | ""
  kept_code  | `{"st":2}`         | `{"st":2}`    | `{"st":2}`
  new_code   | `{"st":3}`         | ""            | `{"st":1}`
  later_code | `{"st":4}`         | ""            | ""
  no_code    | `{}`               | ""            | ""
  extra      | `{"st":2,"x":1}`   | ""            | ""
  repeated   | `{"st":2,"st":2}`  | ""            | ""
  two_events | `{"st":2}{"st":2}` | ""            | ""
  cut_short  | `{"st":2`          | ""            | ""
  empty      | ""                 | ""            | ""
  spaces     | " \t\r"            | ""            | ""
}

table Way  | command: Str {
  forward  | "convert out/1-to-2.json"
  backward | "convert out/2-to-1.json"
  replay   | "replay recoded 1:2"
}

fn check_lines(way: Way, lines: [Sample]) {
  var stdout = "", complaints = List<Text>()
  for index, line in lines {
    written = if way is :backward { line.restored } else { line.upgraded }
    if not written.is_empty() {
      stdout.add("{written}\n")
    } else if line is not :empty | :spaces {
      complaints.push("upgrades: line {index + 1}: ")
    }
  }

  refused = complaints.size
  if refused > 0 { complaints.push("upgrades: refused {refused} event") }

  ran = run_command(way.command, input: lines.map(line => line.source).join("\n"))
  expect ran.stdout == stdout
  expect ran.exit_code == if refused > 0 { 1 } else { 0 }
  expect ran.stderr.lines().size == complaints.size
  for at, complaint in ran.stderr.lines() { expect complaint.starts_with(complaints[at]) }
}

test "in any mix of lines, each event is converted or else refused by its number" (
  lines: List<Sample>,
) with scenarios {
  with_tool(() => {
    write_file("recoded", recoded)
    expect run_command("compile recoded 1:2 --out out").exit_code == 0
    for way in Way.all { check_lines(way, lines) }
  })
}

test "a line that isn't UTF-8 is refused, and doesn't end the run" with scenarios {
  with_tool(() => {
    write_file("events", concat([
      `{"id":"`,
      [0xff],
      `","ts":"","loc":"","st":10}`,
      "\n",
      v1_events,
    ]))
    expect run_command("compile parcel 1:6 --out out").exit_code == 0
    ran = run_command("convert out/1-to-6.json events")
    expect ran.exit_code == 1 and ran.stdout == v6_events
    expect ran.stderr.starts_with("upgrades: line 1: ")
  })
}

test "a byte-order mark doesn't spoil the first event" with scenarios {
  with_tool(() => {
    expect run_command("replay parcel 1:6", input: "\u{feff}{v1_events}")
      == CommandResult { stdout: v6_events }
  })
}

test "a CR is only part of a line's ending if an LF follows it" with scenarios {
  cut_short = `{"id":"` + "\\\r"
  with_tool(() => {
    expect run_command("replay parcel 1:6", input: "{cut_short}\n{cut_short}").stderr == """
      upgrades: line 1: must be JSON, but ends too soon
      upgrades: line 2: must be JSON, but has a syntax error at byte 8
      upgrades: refused 2 events

      """
  })
}

test "a lone CR ends a comment in a history" with scenarios {
  ends = "# Three kinds of line end.\rversion 1\r\nfield st codes \"#1\", \"#2\" # as printed\r\n"
    + "version 2 # words\rmap st \"#1\" => \"PU\" # first\r\"#2\" => \"DL\"\n"
    + "version 3 #\rrename st to status # last"
  input = text_of([`{"v":1,"st":"#1"}`, `{"v":1,"st":"#2"}`, `{"v":2,"st":"DL"}`])
  (picked_up, delivered) = (`{"status":"PU","v":"3"}`, `{"status":"DL","v":"3"}`)
  with_tool(() => {
    write_file("cr", "version 1\rfield a text\rversion 2 # d\rrename a to b\r")
    expect run_command("replay cr 1:2", input: `{"a":"x"}`)
      == CommandResult { stdout: text_of([`{"b":"x"}`]) }

    write_file("ends", ends)
    expect run_command("feed ends 3 --stamp v", input)
      == CommandResult { stdout: text_of([picked_up, delivered, delivered]) }
  })
}

test "input that can't be read doesn't pass for having no events" with scenarios {
  with_tool(() => {
    expect run_command("compile parcel 1:3 --out out").exit_code == 0
    ran = run_command("convert out/{each("1-to-3", "3-to-1")}.json out")
    expect ran.exit_code == 2 and ran.stderr.contains("folder")
  })
}

test "a bad history, pair or file stops the run" with scenarios {
  with_tool(() => {
    expect run_command("replay v1 1:6") == stopped("v1:1:1: expected `version`")
    expect run_command("replay parcel 1") == stopped("1: a pair is written as OLD:NEW")
    expect run_command("replay parcel 1:9") == stopped("1:9: there's no version 9")
    expect run_command("replay parcel 3:1") == stopped("3:1: version 3 isn't older than version 1")
    expect run_command("replay parcel 1:6 x") == stopped(`"x": no such file or folder`)
    expect run_command("--help").stdout.contains("usage")
  })
}

test "a compiled converter prints what replay does" with scenarios {
  with_tool(() => {
    expect run_command("compile parcel 1:6 1:4 4:6 --out out").exit_code == 0
    expect run_command("convert out/1-to-6.json v1") == CommandResult { stdout: v6_events }

    v4_events = run_command("convert out/1-to-4.json v1").stdout
    expect run_command("convert out/4-to-6.json", input: v4_events)
      == CommandResult { stdout: v6_events }
  })
}

test "nothing is written if one of the pairs is wrong" with scenarios {
  with_tool(() => {
    expect run_command("compile parcel 1:6 1:7 --out out") == stopped("1:7: there's no version 7")
    expect read_file("out/1-to-6.json") is none
  })
}

const lossless = "version 1 field st codes 1, 2  version 2 map st 1 => 3"
const lossy = "version 1 field st codes 1, 2  version 2 map st 1 => 2"

test "a reverse converter is written for a lossless pair, and withdrawn once it's lossy"
    with scenarios {
  with_tool(() => {
    write_file("history", lossless)
    expect run_command("compile history 1:2 --out out").exit_code == 0
    expect run_command("convert out/2-to-1.json", input: `{"st":3}`)
      == CommandResult { stdout: `{"st":1}` + "\n" }

    write_file("history", lossy)
    expect run_command("compile history 1:2 --out out").exit_code == 0
    expect read_file("out/2-to-1.json") is none
  })
}

test "editing a lossy converter's direction doesn't make a reverse converter" with scenarios {
  with_tool(() => {
    expect run_command("compile parcel 1:6 --out out").exit_code == 0
    forward = read_file("out/1-to-6.json") else panic("it was just written")
    write_file("forged", forward.replace("forward", "backward"))
    expect run_command("convert forged")
      == stopped("this upgrade loses information, so it has no reverse")
  })
}

// Compiles the history, and runs a copy of one of its converters in which `from` has become `to`.
fn run_edited(history: Str, converter: Str, from: Str, to: Str, input: Str) -> CommandResult {
  write_file("history", history)
  expect run_command("compile history 1:2 --out out").exit_code == 0
  original = read_file("out/{converter}.json") else panic("it was just written")
  write_file("edited", original.replace(from, to))
  run_command("convert edited", input: input)
}

test "a reverse converter with a code that isn't JSON is refused" with scenarios {
  with_tool(() => {
    expect run_edited(lossless, "2-to-1", `"other": "1"`, `"other": "PU"`, `{"st":3}`)
      == stopped("edited isn't a converter: a value for st isn't JSON")
  })
}

test "a converter that would write a key twice is refused" with scenarios {
  history = "version 1 field a any field b any  version 2 rename b to c"
  with_tool(() => {
    expect run_edited(history, "1-to-2", `"c"`, `"a.c"`, `{"a":1,"b":2}`)
      == stopped("edited isn't a converter: a is both a field and a group")
  })
}

test "compile saves the reports that report prints" with scenarios {
  with_tool(() => {
    written = ["1-to-3.json", "1-to-3.txt", "3-to-1.json", "1-to-6.json", "1-to-6.txt"]
    expect run_command("compile parcel 1:3 1:6 --out out")
      == CommandResult { stdout: written.map(name => "wrote {name}\n").join("") }
    expect read_file("out/1-to-6.txt") == run_command("report parcel 1:6").stdout
  })
}

test "a crash never leaves a reverse converter beside a lossy one" with scenarios {
  with_tool(() => {
    write_file("lossless", lossless)
    write_file("lossy", lossy)
    expect run_command("compile lossless 1:2 --out out").exit_code == 0
    before = read_file("out/1-to-2.json")
    simulate(() => { _ = run_command("compile lossy 1:2 --out out") })
    expect read_file("out/1-to-2.json") == before or read_file("out/2-to-1.json") is none
  })
}

test "two compiles into one folder act as if one ran after the other" with scenarios {
  with_tool(() => {
    write_file("lossless", lossless)
    write_file("lossy", lossy)
    check_concurrent("compile lossless 1:2 --out out", "compile lossy 1:2 --out out")
  })
}

test "the history isn't overwritten by its own report" with scenarios {
  with_tool(() => {
    write_file("1-to-2.txt", lossless)
    expect run_command("compile 1-to-2.txt 1:2 --out .")
      == stopped("writing 1-to-2.txt would replace the history")
    expect read_file("1-to-2.txt") == lossless
  })
}

fn text_of(lines: [Text]) -> Text { lines.map(line => "{line}\n").join("") }

test "feed brings each event to the target, and changes nothing the second time" with scenarios {
  printed = text_of([
    `{"grams":1250,"operator":"in_house","parcel":"P1","scan":{"at":"08:15","country":"DE",`
      + `"depot":"HAM"},"service":"standard","status":"in_transit","v":"6"}`,
    `{"operator":"Velo","parcel":"P2","scan":{"at":"08:20","country":"NL"},`
      + `"service":"express","status":"held_at_customs","v":"6"}`,
    `{"operator":"in_house","parcel":"P1","scan":{"at":"10:00","country":"FR","depot":"LYS"},`
      + `"service":"express","status":"out_for_delivery","v":"6"}`,
    `{"operator":"in_house","parcel":"P3","scan":{"at":"10:05","country":"BE"},`
      + `"service":"standard","status":"held_at_customs","v":"6"}`,
    `{"operator":"in_house","parcel":"P1","scan":{"at":"11:30","country":"FR","depot":"LYS/2"},`
      + `"service":"standard","status":"delivered","v":"6"}`,
  ])

  with_tool(() => {
    for input in [mixed_events, printed[..]] {
      expect run_command("feed parcel 6 --stamp v", input) == CommandResult { stdout: printed }
    }
  })
}

test "feed takes a newer event back, unless that would lose something" with scenarios {
  input = text_of([
    `{"meta":{"v":3},"parcel":"P1","scan":{"at":"10:00","country":"FR","depot":"LYS"},`
      + `"service":"standard","status":"OFD"}`,
    `{"meta":{"v":3},"parcel":"P2","scan":{"at":"10:01","country":"FR"},`
      + `"service":"express","status":"OFD"}`,
    `{"meta":{"v":4},"parcel":"P3","scan":{"at":"10:02","country":"FR"},`
      + `"service":"standard","status":"delivered","operator":"Bo"}`,
    `{"meta":{"v":1},"id":"P4","ts":"10:03","loc":"NL","st":21}`,
    `{"meta":{"v":2,"by":"x"},"parcel":"P5","ts":"10:04","loc":"NL","status":"PU"}`,
    `{"meta":{"v":2},"parcel":"P6","ts":"10:05","loc":"NL","status":"PU"}`,
  ])

  with_tool(() => {
    expect run_command("feed parcel 2 --stamp meta.v --counts", input) == CommandResult {
      exit_code: 1,
      stdout: text_of([
        `{"loc":"FR/LYS","meta":{"v":"2"},"parcel":"P1","status":"OFD","ts":"10:00"}`,
        `{"loc":"NL","meta":{"v":"2"},"parcel":"P4","status":"DEP","ts":"10:03"}`,
        `{"loc":"NL","meta":{"v":"2"},"parcel":"P6","status":"PU","ts":"10:05"}`,
      ]),
      stderr: """
        upgrades: line 2: the older version can't say that service is "express"
        upgrades: line 3: there's no way back from version 4 to 2, since information is lost
        upgrades: line 5: this version has no field "meta.by"
        upgrades: refused 3 events
        version 1: 1 converted, 0 refused
        version 2: 1 converted, 1 refused
        version 3: 1 converted, 1 refused
        version 4: 0 converted, 1 refused

        """,
    }
  })
}

test "a stamp may share a group, and --unstamped is only for events that have none" with scenarios {
  input = text_of([
    `{"id":"P1","ts":"08:15","loc":"DE/HAM","st":10}`,
    `{"scan":{"by":2},"parcel":"P2","ts":"08:16","loc":"NL","status":"ARR"}`,
    `{"parcel":"P3","ts":"08:17","loc":"NL","status":"ARR"}`,
    `{"scan":{"by":null},"id":"P4","ts":"08:18","loc":"NL","st":10}`,
    `{"parcel":"P5","scan":{"by":3,"at":"08:19","country":"BE"},"service":"express","status":"DL"}`,
  ])

  with_tool(() => {
    expect run_command("feed parcel 3 --stamp scan.by --unstamped 1", input) == CommandResult {
      exit_code: 1,
      stdout: text_of([
        `{"parcel":"P1","scan":{"at":"08:15","by":"3","country":"DE","depot":"HAM"},`
          + `"service":"standard","status":"PU"}`,
        `{"parcel":"P2","scan":{"at":"08:16","by":"3","country":"NL"},`
          + `"service":"standard","status":"ARR"}`,
        `{"parcel":"P5","scan":{"at":"08:19","by":"3","country":"BE"},`
          + `"service":"express","status":"DL"}`,
      ]),
      stderr: """
        upgrades: line 3: this version has no field "parcel"
        upgrades: line 4: the stamp scan.by can't be null
        upgrades: refused 2 events

        """,
    }
  })
}

const reordered = """
  version 9.1  field a codes "x", "y"
  version 10  map a "x" => "y"  "y" => "x"
  version 2  rename a to b
  """

test "feed goes by the order of the history, and not of the versions' names" with scenarios {
  input =
    text_of([`{"v":9.1,"a":"x"}`, `{"v":10,"a":"x"}`, `{"v":2,"b":"y"}`, `{"a":"y","v":"10"}`])
  (x, y) = (`{"a":"x","v":"10"}`, `{"a":"y","v":"10"}`)
  with_tool(() => {
    write_file("history", reordered)
    expect run_command("feed history 10 --stamp v --counts", input) == CommandResult {
      stdout: text_of([y, x, y, y]),
      stderr: """
        version 9.1: 1 converted, 0 refused
        version 10: 2 converted, 0 refused
        version 2: 1 converted, 0 refused

        """,
    }
  })
}

// Runs that can't start, after `feed`, and what each says.
table BadStart | arguments: Str                          | message: Str {
  history      | "v1 1 v1 --stamp v"                     | "v1:1:1: expected `version`"
  events       | "parcel 1 x --stamp v"                  | `"x": no such file or folder`
  folder       | "parcel 1 . --stamp v"                  | `".": it's a folder`
  target       | "parcel 7 v1 --stamp v"                 | "there's no version 7"
  version      | "parcel 1 v1 --stamp v --unstamped 1.0" | "there's no version 1.0"
  no_name      | "parcel 1 v1 --stamp v."                | `bad stamp: no field could have the name "v."`
  in_use       | "parcel 1 --stamp service"              | "bad stamp: in version 3, there's already a field named service"
}

test "a feed that can't start prints no event, and leaves the rejects alone" with scenarios {
  input = `{"service":1,"id":"P1","ts":"08:15","loc":"DE","st":10}`
  with_tool(() => {
    write_file("bad", "earlier")
    for start in BadStart.all {
      for option in ["", "--rejects bad", "--rejects new --counts"] {
        expect run_command("feed {start.arguments} {option}", input) == stopped(start.message)
      }
    }

    expect read_file("bad") == "earlier" and read_file("new") is none
  })
}

test "the rejects can't replace the history or the events, or go where they can't be written"
    with scenarios {
  command = "feed parcel 2 v1 --stamp v --unstamped 1 --rejects"
  with_tool(() => {
    expect run_command("{command} ./parcel")
      == stopped("writing ./parcel would replace the history")
    expect run_command("{command} ./v1") == stopped("writing ./v1 would replace the events")
    expect run_command("{command} x/bad") == stopped(`"x/bad": no such file or folder`)
    expect read_file("parcel") == parcel_history and read_file("v1") == v1_events
  })
}

const day: List<Text> = [
  `{"v":1.0,"id":"P1","ts":"08:15","loc":"DE","st":10}`,
  `{"v":1,"id":"P2","ts":"08:16","loc":"DE","st":10}`,
  "",
  `{"v":7,"id":"P3","ts":"08:17","loc":"DE","st":10}`,
  `{"v":1,"id":"P4","ts":"08:18","loc":"DE","st":99}`,
  "scanner restarted",
  `{ "id": "P5", "ts": "08:19", "loc": "DE", "st": 40 }`,
]

test "refused lines are kept, and can be fed again" with scenarios {
  with_tool(() => {
    write_file("day", day.join("\n"))
    first = run_command("feed parcel 2 day --stamp v --rejects bad --counts")
    expect first.exit_code == 1
    expect first.stderr.ends_with("\nversion 1: 1 converted, 1 refused\nno version: 4 refused\n")
    expect first.stdout
      == text_of([`{"loc":"DE","parcel":"P2","status":"PU","ts":"08:16","v":"2"}`])
    expect read_file("bad") == text_of(day[..1] + day[3..])

    expect run_command("feed parcel 2 bad --stamp v --unstamped 1 --rejects ./bad")
      == stopped("writing ./bad would replace the events")

    second = run_command("feed parcel 2 bad --stamp v --unstamped 1 --counts")
    expect second.exit_code == 1
    expect second.stderr.ends_with("\nversion 1: 1 converted, 1 refused\nno version: 3 refused\n")
    expect second.stdout
      == text_of([`{"loc":"DE","parcel":"P5","status":"DL","ts":"08:19","v":"2"}`])
  })
}

test "the rejects have each refused line byte for byte, and nothing older" with scenarios {
  good = `{"a":"x","v":"10"}` + "\n"
  (marked, broken) = ("\u{feff}\{} \r\n", concat(["\t", [0xff, 0], "\r\r\n"]))
  with_tool(() => {
    write_file("history", reordered)
    command = "feed history 10 --stamp v --rejects bad"
    ran = run_command(command, concat([marked, good, " \r\n", broken, "last\r"]))
    expect ran.exit_code == 1 and ran.stdout == good
    expect read_file_bytes("bad") == concat([marked, broken, "last\r\n"])

    expect run_command(command, "\u{feff}\r\n{good}") == CommandResult { stdout: good }
    expect read_file("bad") == ""
  })
}

test "a live feed that's stopped keeps its rejects, and says what it did" with scenarios {
  command = "feed parcel 3 --stamp v --counts --rejects"
  signal = each(unix.SignalKind.int, :term, :hup)
  with_tool(() => {
    whole = run_command("{command} all", input: mixed_events)
    write_file("bad", "earlier")
    live = start_command("{command} bad")
    live.type_text(mixed_events + each("", `{"v":1,"id":`, mixed_events.lines()[0]))
    expect becomes_true(1s, () => live.stdout() == whole.stdout)

    live.signal(signal)
    expect live.wait_for_exit(1s) == Int(signal.exit_code())
    expect read_file("bad") == read_file("all")
    expect live.stdout() == whole.stdout and live.stderr() == whole.stderr
  })
}

test "whatever fails, the rejects are the old ones or all the new ones" with scenarios {
  with_tool(() => {
    write_file("day", day.join("\n"))
    write_file("bad", "earlier")
    simulate(() => {
      ran = run_command("feed parcel 2 day --stamp v --rejects bad")
      expect ran.exit_code != 0
      if ran.exit_code == 1 { expect read_file("bad") == text_of(day[..1] + day[3..]) }
    })

    expect read_file("bad") == "earlier" or read_file("bad") == text_of(day[..1] + day[3..])
  })
}

test "two feeds with one rejects file act as if one ran after the other" with scenarios {
  with_tool(() => {
    write_file("day", day.join("\n"))
    check_concurrent(
      "feed parcel 2 day --stamp v --rejects bad",
      "feed parcel 2 v1 --stamp v --rejects bad",
    )
  })
}

const v1_extras = `{"id":"P1","ts":"08:15","loc":"DE/HAM","st":20,"zone":"B","battery":80,`
  + `"raw":{"a.b":[1.50,"x"]}}`

const v3_extras = `{"battery":80,"parcel":"P1","raw":{"a.b":[1.50,"x"]},"scan":{"at":"08:15",`
  + `"country":"DE","depot":"HAM"},"service":"standard","status":"ARR","zone":"B"}`

test "--keep-extras carries a vendor's keys forward and back" with scenarios {
  restored = `{"battery":80,"id":"P1","loc":"DE/HAM","raw":{"a.b":[1.50,"x"]},"st":20,`
    + `"ts":"08:15","zone":"B"}`
  with_tool(() => {
    expect run_command("compile parcel 1:3 --out out")
      == CommandResult { stdout: "wrote 1-to-3.json\nwrote 1-to-3.txt\nwrote 3-to-1.json\n" }
    expect run_command("convert out/1-to-3.json --keep-extras", input: v1_extras)
      == CommandResult { stdout: "{v3_extras}\n" }
    expect run_command("convert out/3-to-1.json --keep-extras", input: v3_extras)
      == CommandResult { stdout: "{restored}\n" }
  })
}

// Checks that `replay` and `convert` both give this result with --keep-extras.
fn check_upgrade(history: Str, from: Str, to: Str, lines: [Text], expected: CommandResult) {
  write_file("history", history)
  expect run_command("compile history {from}:{to} --out out").exit_code == 0
  for command in ["replay history {from}:{to}", "convert out/{from}-to-{to}.json"] {
    expect run_command("{command} --keep-extras", input: text_of(lines)) == expected
  }
}

test "--keep-extras still refuses an event that has something else wrong" with scenarios {
  lines: List<Text> = [
    `{"id":"P2","ts":"08:16","loc":"FR","st":99,"battery":80}`,
    `{"id":"P3","loc":"FR","st":10,"battery":80}`,
    `{"id":"P4","ts":"08:18","loc":"FR","st":10,"fw.rev":2}`,
    v1_extras,
  ]
  with_tool(() => check_upgrade(parcel_history, "1", "3", lines, CommandResult {
    exit_code: 1,
    stdout: "{v3_extras}\n",
    stderr: """
      upgrades: line 1: st can't be 99
      upgrades: line 2: ts can't be missing
      upgrades: line 3: the key "fw.rev" has a dot in it
      upgrades: refused 3 events

      """,
  }))
}

const renamed_group = "version 1  field id text  field scan.at text  version 2  rename scan to seen"

test "a history's changes don't act on an extra" with scenarios {
  passing = "version 1  field a text  version 2  move a to b  add c text  version 3  delete c"
    + "  move b to d"
  with_tool(() => {
    check_upgrade(
      renamed_group,
      "1",
      "2",
      [`{"id":"P1","scan":{"at":"08:15","rssi":-70}}`],
      CommandResult { stdout: text_of([`{"id":"P1","scan":{"rssi":-70},"seen":{"at":"08:15"}}`]) },
    )
    check_upgrade(passing, "1", "3", [`{"a":"x","b":1,"c":2}`], CommandResult {
      stdout: text_of([`{"b":1,"c":2,"d":"x"}`]),
    })
  })
}

test "a deleted field's value doesn't come back as the field that's recreated" with scenarios {
  history = "version 1  field a text  version 2  delete a  version 3  add a text"
  with_tool(() => check_upgrade(history, "2", "3", [`{"a":"Ann"}`], CommandResult {
    exit_code: 1,
    stderr: text_of([
      `upgrades: line 1: this version has no field "a", `
        + "and as an extra it would clash with the target's field a",
      "upgrades: refused 1 event",
    ]),
  }))
}

test "the reverse converter gives back an event whose extras were left behind by their group"
    with scenarios {
  original = text_of([`{"id":"P1","scan":{"at":"08:15","rssi":-70,"tags":{}}}`])
  with_tool(() => {
    write_file("history", renamed_group)
    expect run_command("compile history 1:2 --out out").exit_code == 0
    upgraded = run_command("convert out/1-to-2.json --keep-extras", input: original).stdout
    expect run_command("convert out/2-to-1.json --keep-extras", input: upgraded)
      == CommandResult { stdout: original }
  })
}

test "an extra's object joins the group that an upgrade adds, and leaves it going back"
    with scenarios {
  older = `{"id":"P1","loc":"DE","scan":{"rssi":-70},"st":10,"ts":"t"}`
  newer = `{"parcel":"P1","scan":{"at":"t","country":"DE","rssi":-70},"service":"standard",`
    + `"status":"PU"}`
  with_tool(() => {
    check_upgrade(parcel_history, "1", "3", [older], CommandResult { stdout: "{newer}\n" })
    expect run_command("convert out/3-to-1.json --keep-extras", input: newer)
      == CommandResult { stdout: "{older}\n" }
  })
}

fn clash_on(line: Int, extra: Str, kind: Str) -> Text {
  "upgrades: line {line}: this version has no field \"{extra}\", "
    + "and as an extra it would clash with the target's {kind} {extra}"
}

test "an extra only joins a group if it's an object whose keys could all be extras there"
    with scenarios {
  scans = [
    `{}`,
    "7",
    `{"a.b":1}`,
    `{"depot":"X"}`,
    `{"rssi":-70,"at":"u"}`,
    `{"zone":null,"beam":{"z":1.50,"a.b":{}}}`,
  ]
  lines = scans.map(scan => `{"id":"P2","ts":"t","loc":"FR","st":40,"scan":` + scan + "}")
  with_tool(() => check_upgrade(parcel_history, "1", "3", lines, CommandResult {
    exit_code: 1,
    stdout: text_of([
      `{"parcel":"P2","scan":{"at":"t","beam":{"z":1.50,"a.b":{}},"country":"FR","zone":null},`
        + `"service":"standard","status":"DL"}`,
    ]),
    stderr: text_of([
      clash_on(1, "scan", "group"),
      clash_on(2, "scan", "group"),
      `upgrades: line 3: the key "a.b" has a dot in it`,
      clash_on(4, "scan.depot", "field"),
      clash_on(5, "scan.at", "field"),
      "upgrades: refused 5 events",
    ]),
  }))
}

test "an extra's object joins a group within a group" with scenarios {
  history = "version 1  field id text  field lat text  version 2  move lat to scan.geo.lat"
  lines: List<Text> = [
    `{"id":"P1","lat":"53","scan":{"rssi":-70,"geo":{"lon":9.90,"alt":6}}}`,
    `{"id":"P2","lat":"53","scan":{"rssi":-70,"geo":{}}}`,
    `{"id":"P3","lat":"53","scan":{"geo":{"lat":"0"}}}`,
    `{"id":"P4","lat":"48","scan":{"tags":{}}}`,
  ]
  with_tool(() => check_upgrade(history, "1", "2", lines, CommandResult {
    exit_code: 1,
    stdout: text_of([
      `{"id":"P1","scan":{"geo":{"alt":6,"lat":"53","lon":9.90},"rssi":-70}}`,
      `{"id":"P4","scan":{"geo":{"lat":"48"},"tags":{}}}`,
    ]),
    stderr: text_of([
      clash_on(2, "scan.geo", "group"),
      clash_on(3, "scan.geo.lat", "field"),
      "upgrades: refused 2 events",
    ]),
  }))
}

test "feed joins an extra's object to the target's group" with scenarios {
  input = text_of([
    `{"v":1,"id":"P1","ts":"08:15","loc":"DE/HAM","st":10,"scan":{"rssi":-70},"battery":80}`,
    `{"v":2,"parcel":"P2","ts":"08:16","loc":"FR","status":"DL","scan":{"country":"NL"}}`,
    `{"v":3,"parcel":"P3","scan":{"rssi":-61,"at":"08:17","country":"BE"},"service":"express",`
      + `"status":"DEP"}`,
  ])

  with_tool(() => {
    expect run_command("feed parcel 6 --stamp v --keep-extras --counts", input) == CommandResult {
      exit_code: 1,
      stdout: text_of([
        `{"battery":80,"operator":"in_house","parcel":"P1","scan":{"at":"08:15","country":"DE",`
          + `"depot":"HAM","rssi":-70},"service":"standard","status":"picked_up","v":"6"}`,
        `{"operator":"in_house","parcel":"P3","scan":{"at":"08:17","country":"BE","rssi":-61},`
          + `"service":"express","status":"in_transit","v":"6"}`,
      ]),
      stderr: text_of([
        clash_on(2, "scan.country", "field"),
        "upgrades: refused 1 event",
        "version 1: 1 converted, 0 refused",
        "version 2: 0 converted, 1 refused",
        "version 3: 1 converted, 0 refused",
      ]),
    }
  })
}

test "feed carries extras with --keep-extras, and refuses them without it" with scenarios {
  input = text_of([
    `{"v":1,"id":"P1","ts":"08:15","loc":"DE/HAM","st":10,"battery":80,`
      + `"geo":{"lon": 9.90, "lat": 53.5}}`,
    `{"v":3,"parcel":"P2","scan":{"rssi":-70,"at":"08:16","country":"FR"},"service":"express",`
      + `"status":"DEP"}`,
    `{"v":2,"parcel":"P3","ts":"08:17","loc":"NL/AMS","status":"DL"}`,
    `{"v":6,"parcel":"P4","scan":{"at":"08:18","country":"DE"},"service":"standard",`
      + `"status":"delivered","operator":"acme","tags":{},"Battery Level":null}`,
  ])

  printed: List<Text> = [
    `{"battery":80,"geo":{"lon":9.90,"lat":53.5},"operator":"in_house","parcel":"P1",`
      + `"scan":{"at":"08:15","country":"DE","depot":"HAM"},"service":"standard",`
      + `"status":"picked_up","v":"6"}`,
    `{"operator":"in_house","parcel":"P2","scan":{"at":"08:16","country":"FR","rssi":-70},`
      + `"service":"express","status":"in_transit","v":"6"}`,
    `{"operator":"in_house","parcel":"P3","scan":{"at":"08:17","country":"NL","depot":"AMS"},`
      + `"service":"standard","status":"delivered","v":"6"}`,
    `{"Battery Level":null,"operator":"acme","parcel":"P4","scan":{"at":"08:18","country":"DE"},`
      + `"service":"standard","status":"delivered","tags":{},"v":"6"}`,
  ]

  with_tool(() => {
    for lines in [input, text_of(printed)] {
      expect run_command("feed parcel 6 --stamp v --keep-extras", input: lines)
        == CommandResult { stdout: text_of(printed) }
    }

    strict = run_command("feed parcel 6 --stamp v", input)
    expect strict.exit_code == 1 and strict.stdout == text_of(printed[2..3])
    expect strict.stderr.ends_with("upgrades: refused 3 events\n")
  })
}

test "the stamp's group keeps its extras, whether or not the event was stamped" with scenarios {
  input = text_of([
    `{"meta":{"v":2,"fw":"4.1"},"parcel":"P1","ts":"08:15","loc":"DE","status":"PU"}`,
    `{"meta":{"fw":"1.0"},"id":"P2","ts":"08:16","loc":"FR","st":40}`,
  ])

  with_tool(() => {
    expect run_command("feed parcel 2 --stamp meta.v --unstamped 1 --counts --keep-extras", input)
      == CommandResult {
        stdout: text_of([
          `{"loc":"DE","meta":{"fw":"4.1","v":"2"},"parcel":"P1","status":"PU","ts":"08:15"}`,
          `{"loc":"FR","meta":{"fw":"1.0","v":"2"},"parcel":"P2","status":"DL","ts":"08:16"}`,
        ]),
        stderr: "version 1: 1 converted, 0 refused\nversion 2: 1 converted, 0 refused\n",
      }
  })
}

test "a group that's left behind is printed where a second feed would put it" with scenarios {
  event = `"id":"P1","scan":{"rssi":-70,"at":"08:15","a-b":1},"scan-id":7,"seen-id":8`
  fields = `"id":"P1","scan":{"a-b":1,"rssi":-70},"scan-id":7,"seen-id":8,"seen":{"at":"08:15"}`
  printed = text_of([`{` + fields + `,"v":"2"}`])
  with_tool(() => {
    check_upgrade(renamed_group, "1", "2", ["\{{event}}"], CommandResult {
      stdout: "\{{fields}}\n",
    })

    for input in [`{"v":1,` + event + "}", printed] {
      expect run_command("feed history 2 --stamp v --keep-extras", input)
        == CommandResult { stdout: printed }
    }
  })
}
