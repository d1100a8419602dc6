// `--keep-extras`, in `convert`, `replay` and `feed`.
import server/scenarios { CommandResult, run_command, write_file }
import ../extras { clash_of }
import ../main { parcel_history, text_of, with_tool }

const v1_extras = `{"id":"P1","ts":"08:15","loc":"DE/HAM","st":20,"zone":"B","battery":80,`
  + `"raw":{"a.b":[1.50,"x"]}}`

const v3_extras = `{"battery":80,"parcel":"P1","raw":{"a.b":[1.50,"x"]},"scan":{"at":"08:15",`
  + `"country":"DE","depot":"HAM"},"service":"standard","status":"ARR","zone":"B"}`

const renamed_group = "version 1  field id text  field scan.at text  version 2  rename scan to seen"

// Checks that `replay` and `convert` both give this result with --keep-extras.
fn check_upgrade(history: Str, from: Str, to: Str, lines: [Text], expected: CommandResult) {
  write_file("history", history)
  expect run_command("compile history {from}:{to} --out out").exit_code == 0
  for command in ["replay history {from}:{to}", "convert out/{from}-to-{to}.json"] {
    expect run_command("{command} --keep-extras", input: text_of(lines)) == expected
  }
}

fn refusal(line: Int, reason: Str) -> Text { "upgrades: line {line}: {reason}" }

test "--keep-extras carries a vendor's keys forward and back" with scenarios {
  restored = `{"battery":80,"id":"P1","loc":"DE/HAM","raw":{"a.b":[1.50,"x"]},"st":20,`
    + `"ts":"08:15","zone":"B"}`
  with_tool(() => {
    expect run_command("compile parcel 1:3 --out out")
      == CommandResult { stdout: "wrote 1-to-3.json\nwrote 1-to-3.txt\nwrote 3-to-1.json\n" }
    expect run_command("convert out/1-to-3.json --keep-extras", input: v1_extras)
      == CommandResult { stdout: "{v3_extras}\n" }
    expect run_command("convert out/3-to-1.json --keep-extras", input: v3_extras)
      == CommandResult { stdout: "{restored}\n" }
  })
}

test "feed carries extras with --keep-extras, and refuses them without it" with scenarios {
  input = text_of([
    `{"v":1,"id":"P1","ts":"08:15","loc":"DE/HAM","st":10,"battery":80,`
      + `"geo":{"lon": 9.90, "lat": 53.5}}`,
    `{"v":3,"parcel":"P2","scan":{"rssi":-70,"at":"08:16","country":"FR"},"service":"express",`
      + `"status":"DEP"}`,
    `{"v":2,"parcel":"P3","ts":"08:17","loc":"NL/AMS","status":"DL"}`,
    `{"v":6,"parcel":"P4","scan":{"at":"08:18","country":"DE"},"service":"standard",`
      + `"status":"delivered","operator":"acme","tags":{},"Battery Level":null}`,
  ])

  printed: List<Text> = [
    `{"battery":80,"geo":{"lon":9.90,"lat":53.5},"operator":"in_house","parcel":"P1",`
      + `"scan":{"at":"08:15","country":"DE","depot":"HAM"},"service":"standard",`
      + `"status":"picked_up","v":"6"}`,
    `{"operator":"in_house","parcel":"P2","scan":{"at":"08:16","country":"FR","rssi":-70},`
      + `"service":"express","status":"in_transit","v":"6"}`,
    `{"operator":"in_house","parcel":"P3","scan":{"at":"08:17","country":"NL","depot":"AMS"},`
      + `"service":"standard","status":"delivered","v":"6"}`,
    `{"Battery Level":null,"operator":"acme","parcel":"P4","scan":{"at":"08:18","country":"DE"},`
      + `"service":"standard","status":"delivered","tags":{},"v":"6"}`,
  ]

  with_tool(() => {
    for lines in [input, text_of(printed)] {
      expect run_command("feed parcel 6 --stamp v --keep-extras", input: lines)
        == CommandResult { stdout: text_of(printed) }
    }

    strict = run_command("feed parcel 6 --stamp v", input)
    expect strict.exit_code == 1 and strict.stdout == text_of(printed[2..3])
    expect strict.stderr.ends_with("upgrades: refused 3 events\n")
  })
}

test "--keep-extras still refuses an event that has something else wrong" with scenarios {
  lines: List<Text> = [
    `{"id":"P2","ts":"08:16","loc":"FR","st":99,"battery":80}`,
    `{"id":"P3","loc":"FR","st":10,"battery":80}`,
    `{"id":"P4","ts":"08:18","loc":"FR","st":10,"fw.rev":2}`,
    v1_extras,
  ]
  with_tool(() => check_upgrade(parcel_history, "1", "3", lines, CommandResult {
    exit_code: 1,
    stdout: "{v3_extras}\n",
    stderr: """
      upgrades: line 1: st can't be 99
      upgrades: line 2: ts can't be missing
      upgrades: line 3: the key "fw.rev" has a dot in it
      upgrades: refused 3 events

      """,
  }))
}

test "a deleted field's value doesn't come back as the field that's recreated" with scenarios {
  history = "version 1  field a text  version 2  delete a  version 3  add a text"
  with_tool(() => check_upgrade(history, "2", "3", [`{"a":"Ann"}`], CommandResult {
    exit_code: 1,
    stderr: text_of([refusal(1, clash_of("a", "field a")), "upgrades: refused 1 event"]),
  }))
}

test "the stamp's group keeps its extras, whether or not the event was stamped" with scenarios {
  input = text_of([
    `{"meta":{"v":2,"fw":"4.1"},"parcel":"P1","ts":"08:15","loc":"DE","status":"PU"}`,
    `{"meta":{"fw":"1.0"},"id":"P2","ts":"08:16","loc":"FR","st":40}`,
  ])

  with_tool(() => {
    expect run_command("feed parcel 2 --stamp meta.v --unstamped 1 --counts --keep-extras", input)
      == CommandResult {
        stdout: text_of([
          `{"loc":"DE","meta":{"fw":"4.1","v":"2"},"parcel":"P1","status":"PU","ts":"08:15"}`,
          `{"loc":"FR","meta":{"fw":"1.0","v":"2"},"parcel":"P2","status":"DL","ts":"08:16"}`,
        ]),
        stderr: "version 1: 1 converted, 0 refused\nversion 2: 1 converted, 0 refused\n",
      }
  })
}

test "a history's changes don't act on an extra" with scenarios {
  passing = "version 1  field a text  version 2  move a to b  add c text  version 3  delete c"
    + "  move b to d"
  with_tool(() => {
    check_upgrade(
      renamed_group,
      "1",
      "2",
      [`{"id":"P1","scan":{"at":"08:15","rssi":-70}}`],
      CommandResult { stdout: text_of([`{"id":"P1","scan":{"rssi":-70},"seen":{"at":"08:15"}}`]) },
    )
    check_upgrade(passing, "1", "3", [`{"a":"x","b":1,"c":2}`], CommandResult {
      stdout: text_of([`{"b":1,"c":2,"d":"x"}`]),
    })
  })
}

test "the reverse converter gives back an event whose extras were left behind by their group"
    with scenarios {
  original = text_of([`{"id":"P1","scan":{"at":"08:15","rssi":-70,"tags":{}}}`])
  with_tool(() => {
    write_file("history", renamed_group)
    expect run_command("compile history 1:2 --out out").exit_code == 0
    upgraded = run_command("convert out/1-to-2.json --keep-extras", input: original).stdout
    expect run_command("convert out/2-to-1.json --keep-extras", input: upgraded)
      == CommandResult { stdout: original }
  })
}

test "feed takes extras back to an older version, by that version's fields" with scenarios {
  input = text_of([
    `{"v":2,"parcel":"P1","seen":{"at":"08:15","beam":2},"scan":{"rssi":-70}}`,
    `{"v":2,"parcel":"P2","seen":{"at":"08:16"},"id":"X"}`,
  ])

  with_tool(() => {
    write_file("history", "{renamed_group}  rename id to parcel")
    expect run_command("feed history 1 --stamp v --keep-extras --counts", input) == CommandResult {
      exit_code: 1,
      stdout: text_of([`{"id":"P1","scan":{"at":"08:15","rssi":-70},"seen":{"beam":2},"v":"1"}`]),
      stderr: text_of([
        refusal(2, clash_of("id", "field id")),
        "upgrades: refused 1 event",
        "version 2: 1 converted, 1 refused",
      ]),
    }
  })
}

test "a group that's left behind is printed where a second feed would put it" with scenarios {
  event = `"id":"P1","scan":{"rssi":-70,"at":"08:15","a-b":1},"scan-id":7,"seen-id":8`
  fields = `"id":"P1","scan":{"a-b":1,"rssi":-70},"scan-id":7,"seen-id":8,"seen":{"at":"08:15"}`
  printed = text_of([`{` + fields + `,"v":"2"}`])
  with_tool(() => {
    check_upgrade(renamed_group, "1", "2", ["\{{event}}"], CommandResult {
      stdout: "\{{fields}}\n",
    })

    for input in [`{"v":1,` + event + "}", printed] {
      expect run_command("feed history 2 --stamp v --keep-extras", input)
        == CommandResult { stdout: printed }
    }
  })
}

test "an extra's object joins the group that an upgrade adds, and leaves it going back"
    with scenarios {
  older = `{"id":"P1","loc":"DE","scan":{"rssi":-70},"st":10,"ts":"t"}`
  newer = `{"parcel":"P1","scan":{"at":"t","country":"DE","rssi":-70},"service":"standard",`
    + `"status":"PU"}`
  with_tool(() => {
    check_upgrade(parcel_history, "1", "3", [older], CommandResult { stdout: "{newer}\n" })
    expect run_command("convert out/3-to-1.json --keep-extras", input: newer)
      == CommandResult { stdout: "{older}\n" }
  })
}

test "an extra only joins a group if it's an object whose keys could all be extras there"
    with scenarios {
  scans = [
    `{}`,
    "7",
    `{"a.b":1}`,
    `{"depot":"X"}`,
    `{"rssi":-70,"at":"u"}`,
    `{"zone":null,"beam":{"z":1.50,"a.b":{}}}`,
  ]
  lines = scans.map(scan => `{"id":"P2","ts":"t","loc":"FR","st":40,"scan":` + scan + "}")
  with_tool(() => check_upgrade(parcel_history, "1", "3", lines, CommandResult {
    exit_code: 1,
    stdout: text_of([
      `{"parcel":"P2","scan":{"at":"t","beam":{"z":1.50,"a.b":{}},"country":"FR","zone":null},`
        + `"service":"standard","status":"DL"}`,
    ]),
    stderr: text_of([
      refusal(1, clash_of("scan", "group scan")),
      refusal(2, clash_of("scan", "group scan")),
      `upgrades: line 3: the key "a.b" has a dot in it`,
      refusal(4, clash_of("scan.depot", "field scan.depot")),
      refusal(5, clash_of("scan.at", "field scan.at")),
      "upgrades: refused 5 events",
    ]),
  }))
}

test "an extra's object joins a group within a group" with scenarios {
  history = "version 1  field id text  field lat text  version 2  move lat to scan.geo.lat"
  lines: List<Text> = [
    `{"id":"P1","lat":"53","scan":{"rssi":-70,"geo":{"lon":9.90,"alt":6}}}`,
    `{"id":"P2","lat":"53","scan":{"rssi":-70,"geo":{}}}`,
    `{"id":"P3","lat":"53","scan":{"geo":{"lat":"0"}}}`,
    `{"id":"P4","lat":"48","scan":{"tags":{}}}`,
  ]
  with_tool(() => check_upgrade(history, "1", "2", lines, CommandResult {
    exit_code: 1,
    stdout: text_of([
      `{"id":"P1","scan":{"geo":{"alt":6,"lat":"53","lon":9.90},"rssi":-70}}`,
      `{"id":"P4","scan":{"geo":{"lat":"48"},"tags":{}}}`,
    ]),
    stderr: text_of([
      refusal(2, clash_of("scan.geo", "group scan.geo")),
      refusal(3, clash_of("scan.geo.lat", "field scan.geo.lat")),
      "upgrades: refused 2 events",
    ]),
  }))
}

test "feed joins an extra's object to the target's group" with scenarios {
  input = text_of([
    `{"v":1,"id":"P1","ts":"08:15","loc":"DE/HAM","st":10,"scan":{"rssi":-70},"battery":80}`,
    `{"v":2,"parcel":"P2","ts":"08:16","loc":"FR","status":"DL","scan":{"country":"NL"}}`,
    `{"v":3,"parcel":"P3","scan":{"rssi":-61,"at":"08:17","country":"BE"},"service":"express",`
      + `"status":"DEP"}`,
  ])

  with_tool(() => {
    expect run_command("feed parcel 6 --stamp v --keep-extras --counts", input) == CommandResult {
      exit_code: 1,
      stdout: text_of([
        `{"battery":80,"operator":"in_house","parcel":"P1","scan":{"at":"08:15","country":"DE",`
          + `"depot":"HAM","rssi":-70},"service":"standard","status":"picked_up","v":"6"}`,
        `{"operator":"in_house","parcel":"P3","scan":{"at":"08:17","country":"BE","rssi":-61},`
          + `"service":"express","status":"in_transit","v":"6"}`,
      ]),
      stderr: text_of([
        refusal(2, clash_of("scan.country", "field scan.country")),
        "upgrades: refused 1 event",
        "version 1: 1 converted, 0 refused",
        "version 2: 0 converted, 1 refused",
        "version 3: 1 converted, 0 refused",
      ]),
    }
  })
}
