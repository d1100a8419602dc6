// What the tests in commands/ share. They run the real main on a simulated machine.
import server/scenarios { CommandResult }

pub const parcel_history: Str = embed "../examples/parcel.history"
pub const v1_events: Str = embed "../examples/v1.jsonl"
pub const mixed_events: Str = embed "../examples/mixed.jsonl"

pub fn with_tool(scene: fn()) {
  scenarios.run(
    main,
    autostart: false,
    files: [("parcel", parcel_history), ("v1", v1_events)],
    scene,
  )
}

pub fn cannot_run(message: Str) -> CommandResult {
  CommandResult { exit_code: 2, stderr: "upgrades: {message}\n" }
}

pub fn text_of(lines: [Text]) -> Text { lines.map(line => "{line}\n").join("") }
