// What becomes of each line of the input, and how many lines have ended each way.
import ./event { BadEvent, Event }
import ./history { History }

// `version` is the one that a feed counts the line under. It's none if that couldn't be told, and
// in the commands that don't count by version.
pub type Outcome = converted(event: Event, version: Text?) | refused(reason: Text, version: Text?)

pub fn Outcome.of(take version: Text?, convert: fn() -> Event fails BadEvent) -> Outcome {
  event = convert() catch bad { return :refused(bad.message, version) }
  :converted(event, version)
}

// A line is only counted once its event has been printed whole, or its refusal has been reported.
pub type Counts {
  converted: Map<Text?, Size> = Map(),
  refused: Map<Text?, Size> = Map(),
  pub readonly total_refused: Size = 0,
}
  claim @total_refused == @refused.values().sum()

pub fn Counts.new() -> Counts { Counts {} }

pub fn Counts.add_converted(edit self, version: Text?) { @converted.get_or_insert(version, 0) += 1 }

pub fn Counts.add_refused(edit self, version: Text?) {
  @refused.get_or_insert(version, 0) += 1
  @total_refused += 1
}

// Says what has become of each version's events, in the order of the history.
pub fn Counts.by_version(self, history: History) -> List<Text> {
  var lines = List<Text>()
  for version in history.versions {
    converted = @converted.get(version.name) else 0
    refused = @refused.get(version.name) else 0
    if converted + refused > 0 {
      lines.push("version {version.name}: {converted} converted, {refused} refused")
    }
  }

  if @refused.get(none) is some(refused) { lines.push("no version: {refused} refused") }
  lines
}
