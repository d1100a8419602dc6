// Reverse converters, which exist only where an upgrade loses nothing.
import ./converter { Converter }
import ./event { BadEvent, Event }
import ./recovery { Recipe, gives_one_value, no_older_form, recover_field, restored_is_preserved }
import ./value { Value }

pub type Reverse { pub readonly forward: Converter, recipes: Map<Text, Recipe> }
  claim every name: Text { @recipes.has(name) == @forward.source.fields.has(name) }
  claim every name, recipe in @recipes { recipe.restores(@forward, name) }

// Returns none unless every field can be recovered.
pub fn Reverse.of(forward: Converter) -> Reverse? {
  claim if result is some(found) { identical(found.forward, forward) }
  claim if result is not none {
    every name, _ in forward.source.fields { forward.preserves(name) }
  }

  var recipes = Map<Text, Recipe>()
  for field, _ in forward.source.fields {
    :possible(recipe) = recover_field(forward, field) else return none
    proof restored_is_preserved(recipe, forward, field)
    recipes[field] = recipe
  }

  Reverse { forward, recipes }
}

pub fn Reverse.convert(self, event: Event) -> Event {
  // An upgraded event always comes back as it was.
  claim every original: Event {
    if @forward.turns(original, event) { succeeds and result == original }
  }

  // Going back loses nothing either. Unlike the claim above, this relies on the test below.
  claim if succeeds { @forward.turns(result, event) }

  restored = @restore(event)
  again = @forward.convert(restored) catch bad {
    fail BadEvent { message: "in the older version, {bad.message}" }
  }

  if event.difference_from(again) is some(name) { fail no_older_form(event, [name]) }

  restored
}

fn Reverse.restore(self, event: Event) -> Event {
  claim every original: Event {
    if @forward.turns(original, event) {
      succeeds and every name: Text { result.get(name) == original.get(name) }
    }
  }

  var restored = Event.new()
  for field, recipe in @recipes {
    invariant every original: Event {
      if @forward.turns(original, event) {
        every name: Text {
          restored.get(name) == if _rest.has(name) { Value.missing } else { original.get(name) }
        }
      }
    }

    restored.set(field, recipe.evaluate(event))
  }

  restored
}

// Wherever a reverse converter is offered, no two different events are upgraded to the same one.
pub proof fn offered_only_if_lossless(offered: Reverse, a: Event, b: Event, converted: Event) {
  require offered.forward.turns(a, converted) and offered.forward.turns(b, converted)
  claim a == b

  prove every name, recipe in offered.recipes { a.get(name) == b.get(name) } by {
    gives_one_value(recipe, converted)
  }
}
