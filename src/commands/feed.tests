// `feed`: its stamps, its routes and its counts.
import server/scenarios { CommandResult, run_command, write_file }
import ../main { mixed_events, text_of, with_tool }

pub const reordered = """
  version 9.1  field a codes "x", "y"
  version 10  map a "x" => "y"  "y" => "x"
  version 2  rename a to b
  """

test "feed brings each event to the target, and changes nothing the second time" with scenarios {
  printed = text_of([
    `{"grams":1250,"operator":"in_house","parcel":"P1","scan":{"at":"08:15","country":"DE",`
      + `"depot":"HAM"},"service":"standard","status":"in_transit","v":"6"}`,
    `{"operator":"Velo","parcel":"P2","scan":{"at":"08:20","country":"NL"},`
      + `"service":"express","status":"held_at_customs","v":"6"}`,
    `{"operator":"in_house","parcel":"P1","scan":{"at":"10:00","country":"FR","depot":"LYS"},`
      + `"service":"express","status":"out_for_delivery","v":"6"}`,
    `{"operator":"in_house","parcel":"P3","scan":{"at":"10:05","country":"BE"},`
      + `"service":"standard","status":"held_at_customs","v":"6"}`,
    `{"operator":"in_house","parcel":"P1","scan":{"at":"11:30","country":"FR","depot":"LYS/2"},`
      + `"service":"standard","status":"delivered","v":"6"}`,
  ])

  with_tool(() => {
    for input in [mixed_events, printed[..]] {
      expect run_command("feed parcel 6 --stamp v", input) == CommandResult { stdout: printed }
    }
  })
}

test "feed takes a newer event back, unless that would lose something" with scenarios {
  input = text_of([
    `{"meta":{"v":3},"parcel":"P1","scan":{"at":"10:00","country":"FR","depot":"LYS"},`
      + `"service":"standard","status":"OFD"}`,
    `{"meta":{"v":3},"parcel":"P2","scan":{"at":"10:01","country":"FR"},`
      + `"service":"express","status":"OFD"}`,
    `{"meta":{"v":4},"parcel":"P3","scan":{"at":"10:02","country":"FR"},`
      + `"service":"standard","status":"delivered","operator":"Bo"}`,
    `{"meta":{"v":1},"id":"P4","ts":"10:03","loc":"NL","st":21}`,
    `{"meta":{"v":2,"by":"x"},"parcel":"P5","ts":"10:04","loc":"NL","status":"PU"}`,
    `{"meta":{"v":2},"parcel":"P6","ts":"10:05","loc":"NL","status":"PU"}`,
  ])

  with_tool(() => {
    expect run_command("feed parcel 2 --stamp meta.v --counts", input) == CommandResult {
      exit_code: 1,
      stdout: text_of([
        `{"loc":"FR/LYS","meta":{"v":"2"},"parcel":"P1","status":"OFD","ts":"10:00"}`,
        `{"loc":"NL","meta":{"v":"2"},"parcel":"P4","status":"DEP","ts":"10:03"}`,
        `{"loc":"NL","meta":{"v":"2"},"parcel":"P6","status":"PU","ts":"10:05"}`,
      ]),
      stderr: """
        upgrades: line 2: the older version can't say that service is "express"
        upgrades: line 3: there's no way back from version 4 to 2, since information is lost
        upgrades: line 5: this version has no field "meta.by"
        upgrades: refused 3 events
        version 1: 1 converted, 0 refused
        version 2: 1 converted, 1 refused
        version 3: 1 converted, 1 refused
        version 4: 0 converted, 1 refused

        """,
    }
  })
}

test "feed goes by the order of the history, and not of the versions' names" with scenarios {
  input =
    text_of([`{"v":9.1,"a":"x"}`, `{"v":10,"a":"x"}`, `{"v":2,"b":"y"}`, `{"a":"y","v":"10"}`])
  (x, y) = (`{"a":"x","v":"10"}`, `{"a":"y","v":"10"}`)
  with_tool(() => {
    write_file("history", reordered)
    expect run_command("feed history 10 --stamp v --counts", input) == CommandResult {
      stdout: text_of([y, x, y, y]),
      stderr: """
        version 9.1: 1 converted, 0 refused
        version 10: 2 converted, 0 refused
        version 2: 1 converted, 0 refused

        """,
    }
  })
}

test "a stamp may share a group, and --unstamped is only for events that have none" with scenarios {
  input = text_of([
    `{"id":"P1","ts":"08:15","loc":"DE/HAM","st":10}`,
    `{"scan":{"by":2},"parcel":"P2","ts":"08:16","loc":"NL","status":"ARR"}`,
    `{"parcel":"P3","ts":"08:17","loc":"NL","status":"ARR"}`,
    `{"scan":{"by":null},"id":"P4","ts":"08:18","loc":"NL","st":10}`,
    `{"parcel":"P5","scan":{"by":3,"at":"08:19","country":"BE"},"service":"express","status":"DL"}`,
  ])

  with_tool(() => {
    expect run_command("feed parcel 3 --stamp scan.by --unstamped 1", input) == CommandResult {
      exit_code: 1,
      stdout: text_of([
        `{"parcel":"P1","scan":{"at":"08:15","by":"3","country":"DE","depot":"HAM"},`
          + `"service":"standard","status":"PU"}`,
        `{"parcel":"P2","scan":{"at":"08:16","by":"3","country":"NL"},`
          + `"service":"standard","status":"ARR"}`,
        `{"parcel":"P5","scan":{"at":"08:19","by":"3","country":"BE"},`
          + `"service":"express","status":"DL"}`,
      ]),
      stderr: """
        upgrades: line 3: this version has no field "parcel"
        upgrades: line 4: the stamp scan.by can't be null
        upgrades: refused 2 events

        """,
    }
  })
}

test "a line that can't be read has no version, even with --unstamped" with scenarios {
  input = text_of([
    `{"v":1,"id":"P1","id":"P1","loc":"DE","st":1}`,
    `{"id":"\ud800","loc":"DE","st":1}`,
    `{"id":"P3","loc":"DE","st":3}`,
    "[]",
  ])

  with_tool(() => {
    ran = run_command("feed fates 4 --stamp v --unstamped 1 --counts", input)
    expect ran.exit_code == 1 and ran.stderr.ends_with("\nno version: 3 refused\n")
    expect ran.stdout
      == text_of([`{"by":"carrier","country":"DE","parcel":"P3","st":"IT","v":"4"}`])
  })
}
