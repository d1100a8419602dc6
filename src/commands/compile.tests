// `compile` and `report`, and the files that `compile` writes.
import server/scenarios { CommandResult, check_concurrent, read_file, run_command, write_file }
import ../main { cannot_run, with_tool }

const lossless = "version 1 field st codes 1, 2  version 2 map st 1 => 3"
const lossy = "version 1 field st codes 1, 2  version 2 map st 1 => 2"

// Compiles the history, and runs a copy of one of its converters in which `from` has become `to`.
fn run_edited(history: Str, converter: Str, from: Str, to: Str, input: Str) -> CommandResult {
  write_file("history", history)
  expect run_command("compile history 1:2 --out out").exit_code == 0
  original = read_file("out/{converter}.json") else panic("it was just written")
  write_file("edited", original.replace(from, to))
  run_command("convert edited", input: input)
}

test "report prints each pair's report" with scenarios {
  reports = """
    Version 1 to version 2

    Original fields
      by: survives
        goes to by
      id: survives
        goes to parcel
      loc: survives
        goes to country, depot
      st: survives
        goes to st

    Direct converter
      by = by
      country = loc | before "/"
      depot = loc | after "/"
      parcel = id
      st = st | map 1 => "PU", 2 => "ARR", 3 => "DEP"

    Reverse converter: offered, since nothing is lost

    Version 1 to version 4

    Original fields
      by: disappears
        by is deleted in version 3
      id: survives
        goes to parcel
      loc: partly disappears
        goes to country
        loses the part (loc | after "/")
        depot is deleted in version 3
      st: merges
        goes to st
        no longer told apart: 2, 3

    Direct converter
      by = "carrier"  (new, and unrelated to the old field of this name)
      country = loc | before "/"
      parcel = id
      st = st | map 1 => "PU", 2 => "IT", 3 => "IT"

    Reverse converter: not offered, since information is lost

    """
  with_tool(() => {
    expect run_command("report fates 1:2 1:4") == CommandResult { stdout: reports }
  })
}

test "a mistake in a history is reported, even if it comes after the pair" with scenarios {
  with_tool(() => {
    write_file(
      "clash",
      """
        version 1  field id text  field ts text
        version 2  rename ts to at
        version 3
          rename at to id
        """,
    )
    expect run_command("report clash 1:2")
      == cannot_run("clash:4:3: there's already a field named id")
  })
}

test "compile saves the reports that report prints" with scenarios {
  with_tool(() => {
    written = ["1-to-3.json", "1-to-3.txt", "3-to-1.json", "1-to-6.json", "1-to-6.txt"]
    expect run_command("compile parcel 1:3 1:6 --out out")
      == CommandResult { stdout: written.map(name => "wrote {name}\n").join("") }
    expect read_file("out/1-to-6.txt") == run_command("report parcel 1:6").stdout
  })
}

test "nothing is written if one of the pairs is wrong" with scenarios {
  with_tool(() => {
    expect run_command("compile parcel 1:6 1:7 --out out")
      == cannot_run("1:7: there's no version 7")
    expect read_file("out/1-to-6.json") is none
  })
}

test "the history isn't overwritten by its own report" with scenarios {
  with_tool(() => {
    write_file("1-to-2.txt", lossless)
    expect run_command("compile 1-to-2.txt 1:2 --out .")
      == cannot_run("writing 1-to-2.txt would replace the history")
    expect read_file("1-to-2.txt") == lossless
  })
}

test "a reverse converter is written for a lossless pair, and withdrawn once it's lossy"
    with scenarios {
  with_tool(() => {
    write_file("history", lossless)
    expect run_command("compile history 1:2 --out out").exit_code == 0
    expect run_command("convert out/2-to-1.json", input: `{"st":3}`)
      == CommandResult { stdout: `{"st":1}` + "\n" }

    write_file("history", lossy)
    expect run_command("compile history 1:2 --out out").exit_code == 0
    expect read_file("out/2-to-1.json") is none
  })
}

test "a crash never leaves a reverse converter beside a lossy one" with scenarios {
  with_tool(() => {
    write_file("lossless", lossless)
    write_file("lossy", lossy)
    expect run_command("compile lossless 1:2 --out out").exit_code == 0
    before = read_file("out/1-to-2.json")
    simulate(() => { _ = run_command("compile lossy 1:2 --out out") })
    expect read_file("out/1-to-2.json") == before or read_file("out/2-to-1.json") is none
  })
}

test "two compiles into one folder act as if one ran after the other" with scenarios {
  with_tool(() => {
    write_file("lossless", lossless)
    write_file("lossy", lossy)
    check_concurrent("compile lossless 1:2 --out out", "compile lossy 1:2 --out out")
  })
}

test "editing a lossy converter's direction doesn't make a reverse converter" with scenarios {
  with_tool(() => {
    expect run_command("compile parcel 1:6 --out out").exit_code == 0
    forward = read_file("out/1-to-6.json") else panic("it was just written")
    write_file("forged", forward.replace("forward", "backward"))
    expect run_command("convert forged")
      == cannot_run("this upgrade loses information, so it has no reverse")
  })
}

test "a reverse converter with a code that isn't JSON is refused" with scenarios {
  with_tool(() => {
    expect run_edited(lossless, "2-to-1", `"other": "1"`, `"other": "PU"`, `{"st":3}`)
      == cannot_run("edited isn't a converter: a value for st isn't JSON")
  })
}

test "a converter that would write a key twice is refused" with scenarios {
  history = "version 1 field a any field b any  version 2 rename b to c"
  with_tool(() => {
    expect run_edited(history, "1-to-2", `"c"`, `"a.c"`, `{"a":1,"b":2}`)
      == cannot_run("edited isn't a converter: a is both a field and a group")
  })
}
