// Brings events of any version to one target version, by what each one's stamp says.
import json
import ./event { BadEvent, Event }
import ./event_json
import ./extras { Carrier }
import ./history { History }
import ./outcome { Outcome }
import ./route { Route }
import ./stamp { Stamp }

pub type Feed {
  pub readonly history: History,
  target: Size,
  stamp: Stamp,
  unstamped: Text?,
  keeps_extras: Bool,
  // A version is compiled when its first event arrives. It has none if it can't reach the target.
  lanes: Map<Text, Lane?> = Map(),
} where target < history.versions.size
  claim every version, lane in @lanes { is_lane_of(lane, @history, version, @target) }

// How one version's events are read and converted. Only an event that has the stamp may have the
// groups that are there just to hold it, unless they hold extras.
type Lane { route: Route, with_stamp: Carrier, without_stamp: Carrier }

spec fn is_lane_of(lane: Lane?, history: History, version: Str, target: Int) -> Bool {
  any from in 0..history.versions.size {
    history.is_at(version, from)
      and if lane is some(found) { found.route.leads(history, from, target) } else { from > target }
  }
}

pub fn Feed.new(
  take history: History,
  target: Str,
  take stamp: Stamp,
  unstamped: Str?,
  keeps_extras: Bool,
) -> Feed {
  at = history.position(target)
  if unstamped is some(version) { _ = history.position(version) }
  Feed { history, target: at, stamp, unstamped, keeps_extras }
}

// A converted event is in the target version, and is stamped with that version's name.
pub fn Feed.convert(edit self, line: [u8]) -> Outcome {
  // Whatever came before it, the event takes the route from its own version to the target.
  claim before Route.convert(route, _) {
    last Feed.prepare(_, version) returned _ and any from in 0..(old @history).versions.size {
      (old @history).is_at(version, from) and route.leads(old @history, from, old @target)
    }
  }

  {
    document = event_json.parse(line)
    stamped = @stamp.version_in(document.root())
    version: Text = stamped
      else @unstamped
      else fail BadEvent { message: "the stamp {@stamp.name} is missing" }
    @prepare(version)
    Outcome.of(version, () => @convert_from(version, document, is_stamped: stamped is not none))
  } catch bad {
    :refused(bad.message, version: none)
  }
}

fn Feed.convert_from(self, version: Str, document: json.Doc, is_stamped: Bool) -> Event {
  target = @history.versions[@target].name
  some(lane) = @lanes[version] else fail BadEvent {
    message: "there's no way back from version {version} to {target}, since information is lost",
  }

  carrier = if is_stamped { lane.with_stamp } else { lane.without_stamp }
  carrier.convert(document, fields => {
    var event = fields
    event.set(@stamp.name, :missing)
    var converted = lane.route.convert(event)
    converted.set(@stamp.name, :text(target))
    converted
  })
}

fn Feed.prepare(edit self, version: Str) {
  if @lanes.has(version) { return }
  from = @history.position(version) catch _ {
    fail BadEvent { message: "there's no version {json.quote(version)}" }
  }

  @lanes[version] =
    Route.of(@history, from, @target).map(route => Lane(route, @stamp, @keeps_extras))
}

fn Lane.new(take route: Route, stamp: Stamp, keeps_extras: Bool) -> Lane {
  source_fields = route.source_fields()

  // Every printed event has the stamp, so an extra may share its groups but can't take its place.
  target_fields = route.target_fields() + [stamp.name]
  Lane {
    route,
    with_stamp: Carrier(source_fields + [stamp.name], () => target_fields, keeps_extras),
    without_stamp: Carrier(source_fields, () => target_fields, keeps_extras),
  }
}
