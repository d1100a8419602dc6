// The way from one version to another, in either direction.
import ./converter { Converter, compile }
import ./event { Event }
import ./history { History }
import ./reverse { Reverse }

pub type Route = forward(Converter) | backward(Reverse)

// `from` and `to` are positions in the history. If they're the same, the route only checks each
// event. Returns none if it would go back over a change that loses information.
pub fn Route.of(history: History, from: Size, to: Size) -> Route? {
  require from < history.versions.size and to < history.versions.size

  span = history.span(min(from, to), max(from, to))
  converter = compile(span.schema, span.changes())
  if from <= to { :forward(converter) } else { :backward(try Reverse.of(converter)) }
}

// Returns the fields of the version that the route starts from.
pub fn Route.fields(self) -> List<Text> {
  match self {
    :forward(converter) => converter.source.fields.keys()
    :backward(reverse) => reverse.forward.formulas.keys()
  }
}

pub fn Route.convert(self, event: Event) -> Event {
  match self {
    :forward(converter) => converter.convert(event)
    :backward(reverse) => reverse.convert(event)
  }
}
