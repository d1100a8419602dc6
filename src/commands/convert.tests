// `convert` and `replay`, and how they read their input.
import server/scenarios { CommandResult, run_command, write_file }
import ../main { cannot_run, text_of, v1_events, with_tool }

const v6_events: Text = `{"grams":1250,"operator":"in_house","parcel":"P1",`
  + `"scan":{"at":"08:15","country":"DE","depot":"HAM"},"service":"standard","status":"in_transit"}`
  + "\n"
  + `{"operator":"in_house","parcel":"P2",`
  + `"scan":{"at":"09:40","country":"NL"},"service":"standard","status":"delivered"}`
  + "\n"

const recoded = "version 1 field st codes 1, 2  version 2 map st 1 => 3  allow st 4"

// What a line of input becomes in each direction of that history, or "" if nothing is written.
table Line   | source: Str        | upgraded: Str | restored: Str {
  old_code   | `{"st":1}`         | `{"st":3}`    | ""
  kept_code  | `{"st":2}`         | `{"st":2}`    | `{"st":2}`
  new_code   | `{"st":3}`         | ""            | `{"st":1}`
  later_code | `{"st":4}`         | ""            | ""
  no_code    | `{}`               | ""            | ""
  extra      | `{"st":2,"x":1}`   | ""            | ""
  repeated   | `{"st":2,"st":2}`  | ""            | ""
  two_events | `{"st":2}{"st":2}` | ""            | ""
  cut_short  | `{"st":2`          | ""            | ""
  empty      | ""                 | ""            | ""
  spaces     | " \t\r"            | ""            | ""
}

table Way  | command: Str {
  forward  | "convert out/1-to-2.json"
  backward | "convert out/2-to-1.json"
  replay   | "replay recoded 1:2"
}

fn check_lines(way: Way, lines: [Line]) {
  var stdout = "", complaints = List<Text>()
  for index, line in lines {
    written = if way is :backward { line.restored } else { line.upgraded }
    if not written.is_empty() {
      stdout.add("{written}\n")
    } else if line is not :empty | :spaces {
      complaints.push("upgrades: line {index + 1}: ")
    }
  }

  refused = complaints.size
  if refused > 0 { complaints.push("upgrades: refused {refused} event") }

  ran = run_command(way.command, input: lines.map(line => line.source).join("\n"))
  expect ran.stdout == stdout
  expect ran.exit_code == if refused > 0 { 1 } else { 0 }
  expect ran.stderr.lines().size == complaints.size
  for at, complaint in ran.stderr.lines() { expect complaint.starts_with(complaints[at]) }
}

test "replay upgrades the events in a file or on standard input" with scenarios {
  with_tool(() => {
    expect run_command("replay parcel 1:6 v1") == CommandResult { stdout: v6_events }
    expect run_command("replay parcel 1:6", input: v1_events) == CommandResult { stdout: v6_events }
    expect run_command("replay parcel 1:6", input: "") == CommandResult {}
  })
}

test "a compiled converter prints what replay does" with scenarios {
  with_tool(() => {
    expect run_command("compile parcel 1:6 1:4 4:6 --out out").exit_code == 0
    expect run_command("convert out/1-to-6.json v1") == CommandResult { stdout: v6_events }

    v4_events = run_command("convert out/1-to-4.json v1").stdout
    expect run_command("convert out/4-to-6.json", input: v4_events)
      == CommandResult { stdout: v6_events }
  })
}

test "a converter of either direction refuses only the events that it can't take" with scenarios {
  written = ["1-to-4.json", "1-to-4.txt", "1-to-2.json", "1-to-2.txt", "2-to-1.json"]
  older = [
    `{"id":"P1","loc":"DE/HAM","st":2,"by":"Ann"}`,
    " ",
    `{"id":"P2","loc":"NL","st":1,"by":null}`,
    `{"id":"P3","loc":"/","st":1}`,
  ]
  newer = text_of([
    `{"parcel":"P1","country":"DE","depot":"","st":"DEP"}`,
    `{"parcel":"P2","country":"DE","st":"HELD"}`,
    `{"parcel":"P3","country":"N/A","st":"PU"}`,
    `{"parcel":"P4","country":"FR","depot":"LYS/2","st":"ARR","by":"Bo"}`,
  ])

  with_tool(() => {
    expect run_command("compile fates 1:4 1:2 --out out")
      == CommandResult { stdout: written.map(name => "wrote {name}\n").join("") }

    forward = run_command("convert out/1-to-4.json", input: "\u{feff}" + older.join("\r\n"))
    expect forward.exit_code == 1 and forward.stderr.contains("line 3: by can't be null")
    expect forward.stdout == text_of([
      `{"by":"carrier","country":"DE","parcel":"P1","st":"IT"}`,
      `{"by":"carrier","country":"","parcel":"P3","st":"PU"}`,
    ])

    backward = run_command("convert out/2-to-1.json", input: newer)
    expect backward.exit_code == 1 and backward.stderr.contains("refused 2 events")
    expect backward.stdout == text_of([
      `{"id":"P1","loc":"DE/","st":3}`,
      `{"by":"Bo","id":"P4","loc":"FR/LYS/2","st":2}`,
    ])
  })
}

test "codes are told apart by their spelling, and a default doesn't replace null" with scenarios {
  input = text_of([
    `{"st":10}`,
    `{"st":10.0,"grams":null}`,
    `{"st":"10","grams":[1.50, 2E3]}`,
    `{"st":1e1}`,
  ])

  with_tool(() => {
    write_file(
      "codes",
      """
        version 1  field st codes 10, 10.0, "10"  field grams optional any
        version 2  map st 10 => "a"  10.0 => "b"  "10" => "c"  default grams = 0
        """,
    )
    expect run_command("replay codes 1:2", input) == CommandResult {
      exit_code: 1,
      stdout: text_of([
        `{"grams":0,"st":"a"}`,
        `{"grams":null,"st":"b"}`,
        `{"grams":[1.50,2E3],"st":"c"}`,
      ]),
      stderr: "upgrades: line 4: st can't be 1e1\nupgrades: refused 1 event\n",
    }
  })
}

test "bad events are reported by line, and the rest are still converted" with scenarios {
  bad_lines = [`{"id":"P3"}`, " ", `{"id":"P4","ts":"","loc":"","st":99}`, `{"service":"express"}`]
  with_tool(() => {
    expect run_command("replay parcel 1:6", input: bad_lines.join("\r\n") + "\n" + v1_events.trim())
      == CommandResult {
        exit_code: 1,
        stdout: v6_events,
        stderr: """
          upgrades: line 1: ts can't be missing
          upgrades: line 3: st can't be 99
          upgrades: line 4: this version has no field "service"
          upgrades: refused 3 events

          """,
      }
  })
}

test "in any mix of lines, each event is converted or else refused by its number" (
  lines: List<Line>,
) with scenarios {
  with_tool(() => {
    write_file("recoded", recoded)
    expect run_command("compile recoded 1:2 --out out").exit_code == 0
    for way in Way.all { check_lines(way, lines) }
  })
}

test "a line that isn't UTF-8 is refused, and doesn't end the run" with scenarios {
  with_tool(() => {
    write_file("events", concat([
      `{"id":"`,
      [0xff],
      `","ts":"","loc":"","st":10}`,
      "\n",
      v1_events,
    ]))
    expect run_command("compile parcel 1:6 --out out").exit_code == 0
    ran = run_command("convert out/1-to-6.json events")
    expect ran.exit_code == 1 and ran.stdout == v6_events
    expect ran.stderr.starts_with("upgrades: line 1: ")
  })
}

test "a byte-order mark doesn't spoil the first event" with scenarios {
  with_tool(() => {
    expect run_command("replay parcel 1:6", input: "\u{feff}{v1_events}")
      == CommandResult { stdout: v6_events }
  })
}

test "a CR is only part of a line's ending if an LF follows it" with scenarios {
  cut_short = `{"id":"` + "\\\r"
  with_tool(() => {
    expect run_command("replay parcel 1:6", input: "{cut_short}\n{cut_short}").stderr == """
      upgrades: line 1: must be JSON, but ends too soon
      upgrades: line 2: must be JSON, but has a syntax error at byte 8
      upgrades: refused 2 events

      """
  })
}

test "a lone CR ends a comment in a history" with scenarios {
  ends = "# Three kinds of line end.\rversion 1\r\nfield st codes \"#1\", \"#2\" # as printed\r\n"
    + "version 2 # words\rmap st \"#1\" => \"PU\" # first\r\"#2\" => \"DL\"\n"
    + "version 3 #\rrename st to status # last"
  input = text_of([`{"v":1,"st":"#1"}`, `{"v":1,"st":"#2"}`, `{"v":2,"st":"DL"}`])
  (picked_up, delivered) = (`{"status":"PU","v":"3"}`, `{"status":"DL","v":"3"}`)
  with_tool(() => {
    write_file("cr", "version 1\rfield a text\rversion 2 # d\rrename a to b\r")
    expect run_command("replay cr 1:2", input: `{"a":"x"}`)
      == CommandResult { stdout: text_of([`{"b":"x"}`]) }

    write_file("ends", ends)
    expect run_command("feed ends 3 --stamp v", input)
      == CommandResult { stdout: text_of([picked_up, delivered, delivered]) }
  })
}

test "a bad history, pair or file keeps a command from running" with scenarios {
  with_tool(() => {
    expect run_command("replay v1 1:6") == cannot_run("v1:1:1: expected `version`")
    expect run_command("replay parcel 1") == cannot_run("1: a pair is written as OLD:NEW")
    expect run_command("replay parcel 1:9") == cannot_run("1:9: there's no version 9")
    expect run_command("replay parcel 3:1")
      == cannot_run("3:1: version 3 isn't older than version 1")
    expect run_command("replay parcel 1:6 x") == cannot_run(`"x": no such file or folder`)
    expect run_command("--help").stdout.contains("usage")
  })
}

test "input that can't be read doesn't pass for having no events" with scenarios {
  with_tool(() => {
    expect run_command("compile parcel 1:3 --out out").exit_code == 0
    ran = run_command("convert out/{each("1-to-3", "3-to-1")}.json out")
    expect ran.exit_code == 2 and ran.stderr.contains("folder")
  })
}
