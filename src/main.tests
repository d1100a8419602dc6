// What the tests in commands/ share. They run the real main on a simulated machine.
import server/scenarios { CommandResult }

pub const parcel_history: Str = embed "../examples/parcel.history"
pub const v1_events: Str = embed "../examples/v1.jsonl"
pub const mixed_events: Str = embed "../examples/mixed.jsonl"

// Nothing is lost by version 2, and by version 4 each field has a different fate.
const fates = """
  version 1
    field id text
    field loc text
    field st codes 1, 2, 3
    field by optional text
  version 2
    rename id to parcel
    split loc at "/" into country, depot
    map st 1 => "PU"  2 => "ARR"  3 => "DEP"
    allow st "HELD"
  version 3
    map st "ARR", "DEP" => "IT"
    delete depot
    delete by
  version 4
    add by text = "carrier"
  """

pub fn with_tool(scene: fn()) {
  scenarios.run(
    main,
    autostart: false,
    files: [("parcel", parcel_history), ("v1", v1_events), ("fates", fates)],
    scene,
  )
}

pub fn cannot_run(message: Str) -> CommandResult {
  CommandResult { exit_code: 2, stderr: "upgrades: {message}\n" }
}

pub fn text_of(lines: [Text]) -> Text { lines.map(line => "{line}\n").join("") }
