// The way from one version to another, in either direction.
import ./change { Change }
import ./converter { Converter, compile }
import ./event { Event }
import ./history { History }
import ./reverse { Reverse }
import ./schema { fits_later_format }

pub type Route = forward(Converter) | backward(Reverse)

// Says whether the converter takes the events of the version at `start`, and gives what applying
// each change up to the one at `end` does.
spec fn upgrades(converter: Converter, history: History, start: Int, end: Int) -> Bool {
  any changes: List<Change> {
    history.spans(start, end, converter.source, changes) and converter.implements(changes)
  }
}

pub spec fn Route.leads(self, history: History, from: Int, to: Int) -> Bool {
  match self {
    :forward(converter) => from <= to and upgrades(converter, history, from, to)
    :backward(reverse) => from > to and upgrades(reverse.forward, history, to, from)
  }
}

// An event only goes back as the one that would be upgraded to it.
spec fn Route.turns(self, event: Event, converted: Event) -> Bool {
  match self {
    :forward(converter) => converter.turns(event, converted)
    :backward(reverse) => reverse.forward.turns(converted, event)
  }
}

// `from` and `to` are positions in the history. If they're the same, the route only checks each
// event. Returns none if it would go back over a change that loses information.
pub fn Route.of(history: History, from: Size, to: Size) -> Route? {
  require from < history.versions.size and to < history.versions.size
  claim if result is some(route) { route.leads(history, from, to) } else { from > to }

  span = history.span(min(from, to), max(from, to))
  converter = span.compile()
  if from <= to { :forward(converter) } else { :backward(try Reverse.of(converter)) }
}

// Returns the fields of the version that the route starts from.
pub fn Route.source_fields(self) -> List<Text> {
  match self {
    :forward(converter) => converter.source.fields.keys()
    :backward(reverse) => reverse.forward.formulas.keys()
  }
}

// Returns the fields of the version that the route ends at.
pub fn Route.target_fields(self) -> List<Text> {
  // No field is left out, so an extra that clashes with none of these can't overwrite one.
  claim every event: Event {
    every converted: Event {
      if @turns(event, converted) {
        every name, _ in converted.values { result.has(name) }
      }
    }
  }

  match self {
    :forward(converter) => converter.formulas.keys()
    :backward(reverse) => reverse.forward.source.fields.keys()
  }
}

pub fn Route.convert(self, event: Event) -> Event {
  claim if succeeds { @turns(event, result) }
  claim every converted: Event {
    if @turns(event, converted) { succeeds and result == converted }
  }

  match self {
    :forward(converter) => converter.convert(event)
    :backward(reverse) => reverse.convert(event)
  }
}

// Whatever version an event came from, the target's own route accepts the result and leaves it as
// it is. So converting twice is the same as converting once.
pub proof fn converted_event_stays(
  history: History,
  from: Size,
  to: Size,
  route: Route,
  again: Route,
  event: Event,
  converted: Event,
) {
  require route.leads(history, from, to), route.turns(event, converted)
  require again.leads(history, to, to)
  claim again.turns(converted, converted)

  :forward(same) = again else return
  match route {
    :forward(converter) => {
      prove every changes: List<Change> {
        if history.spans(from, to, converter.source, changes) and converter.implements(changes) {
          same.source.fits(converted)
        }
      } by {
        fits_later_format(
          history.schema,
          history.changes_to(from),
          converter.source,
          changes,
          same.source,
          event,
          converted,
        )
      }
    }
    :backward(reverse) => fits_later_format(
      history.schema,
      history.changes_to(to),
      reverse.forward.source,
      [],
      same.source,
      converted,
      converted,
    )
  }
}
