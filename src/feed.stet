// Brings events of any version to one target version, by what each one's stamp says.
import json
import ./event { BadEvent, Event }
import ./event_json
import ./extras { Carrier }
import ./history { BadPair, History }
import ./route { Route }
import ./stamp { Stamp }

pub type Feed {
  history: History,
  target: Size,
  stamp: Stamp,
  unstamped: Text?,
  keeps_extras: Bool,
  // A version is compiled when its first event arrives. It has none if it can't reach the target.
  lanes: Map<Text, Lane?> = Map(),
  tallies: Map<Text, Tally> = Map(),
  lines: Int = 0,  // This includes those whose version couldn't be told.
} where target < history.versions.size
  claim every version, lane in @lanes { is_lane_of(lane, @history, version, @target) }

// How one version's events are read and converted. Only an event that has the stamp may have the
// groups that are there just to hold it, unless they hold extras.
type Lane { route: Route, with_stamp: Carrier, without_stamp: Carrier }

spec fn is_lane_of(lane: Lane?, history: History, version: Str, target: Int) -> Bool {
  any from in 0..history.versions.size {
    history.is_at(version, from)
      and if lane is some(found) { found.route.leads(history, from, target) } else { from > target }
  }
}

type Tally { met: Int = 0, converted: Int = 0 }

pub fn Feed.new(
  take history: History,
  target: Str,
  take stamp: Stamp,
  unstamped: Str?,
  keeps_extras: Bool,
) -> Feed {
  at = history.position(target)
  if unstamped is some(version) { _ = history.position(version) }
  Feed { history, target: at, stamp, unstamped, keeps_extras }
}

// Returns the line's event in the target version, stamped with that version's name. The line
// adds `weight` to the counts.
pub fn Feed.convert(edit self, line: [u8], weight: Int = 1) -> Event {
  // Whatever came before it, the event takes the route from its own version to the target.
  claim before Route.convert(route, _) {
    last Feed.prepare(_, version) returned _ and any from in 0..(old @history).versions.size {
      (old @history).is_at(version, from) and route.leads(old @history, from, old @target)
    }
  }

  @lines += weight
  document = event_json.parse(line)
  stamped = @stamp.version_in(document.root())
  version: Text = stamped
    else @unstamped
    else fail BadEvent { message: "the stamp {@stamp.name} is missing" }
  @prepare(version)
  edit tally = @tallies.get_or_insert(version, Tally {})
  tally.met += weight

  target = @history.versions[@target].name
  some(lane) = @lanes[version] else fail BadEvent {
    message: "there's no way back from version {version} to {target}, since information is lost",
  }

  carrier = if stamped is none { lane.without_stamp } else { lane.with_stamp }
  printed = carrier.convert(document, fields => {
    var event = fields
    event.set(@stamp.name, :missing)
    var converted = lane.route.convert(event)
    converted.set(@stamp.name, :text(target))
    converted
  })

  tally.converted += weight
  printed
}

// Takes a line out of the counts again, if the run stopped before it was printed or refused.
pub fn Feed.uncount(edit self, line: [u8]) {
  _ = @convert(line, weight: -1) catch _ {}
}

// Says what has become of each version's events so far, in the order of the history.
pub fn Feed.counts(self) -> List<Text> {
  var counts = List<Text>(), untold = @lines
  for version in @history.versions {
    Tally { met, converted } = @tallies.get(version.name) else continue
    if met == 0 { continue }
    counts.push("version {version.name}: {converted} converted, {met - converted} refused")
    untold -= met
  }

  if untold > 0 { counts.push("no version: {untold} refused") }
  counts
}

fn Feed.prepare(edit self, version: Str) {
  if @lanes.has(version) { return }
  from = @history.position(version) catch _ {
    fail BadEvent { message: "there's no version {json.quote(version)}" }
  }

  @lanes[version] =
    Route.of(@history, from, @target).map(route => Lane(route, @stamp, @keeps_extras))
}

fn Lane.new(take route: Route, stamp: Stamp, keeps_extras: Bool) -> Lane {
  fields = route.fields()

  // Every printed event has the stamp, so an extra may share its groups but can't take its place.
  destination = if keeps_extras { route.destination() + [stamp.name] } else { none }
  Lane {
    route,
    with_stamp: Carrier(fields + [stamp.name], destination),
    without_stamp: Carrier(fields, destination),
  }
}
