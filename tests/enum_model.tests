// A slow and obvious account of which enums wander, in the ticket's words. It only converts values.
import shapes { Plan, Shape }
import ./kept_model { parts_of }
import ./model { choices, samples }

// An enum's place, and the places of its cases.
data Enum { place: Text, cases: List<Text> }

// The choices that a value makes, and those that its counterpart does.
data Pair { from: Set<Text>, to: Set<Text> }

fn enums_of(shape: Shape) -> List<Enum> {
  parts_of(shape).filter_map(part => {
    :variant(cases) = part.shape else return none
    if cases.size < 2 or cases.any((_, content) => content != Shape.unit()) { return none }
    place = part.place.map(name => ".{name}").join("")
    Enum { place, cases: cases.keys().map(name => "{place}.{name}") }
  })
}

fn Enum.is_in(self, chosen: Set<Text>) -> Bool { @cases.any(case => chosen.has(case)) }

fn Enum.is_only_change(self, before: Set<Text>, after: Set<Text>) -> Bool {
  changes = before.difference(after).union(after.difference(before))
  not changes.is_empty() and changes.all(choice => @cases.has(choice))
}

fn goes_to(pairs: [Pair], pair: Pair, own: Enum, other: Enum) -> Bool {
  own.cases.size == other.cases.size and pairs.all(changed => {
    not own.is_only_change(pair.from, changed.from) or other.is_only_change(pair.to, changed.to)
  })
}

// Each line is an enum that wanders, and all the places that it goes to.
pub fn wandering_enums(plan: Plan, from: Shape, to: Shape) -> List<Text> {
  pairs = samples(from).map(value => {
    Pair { from: Set.of(choices(value)), to: Set.of(choices(plan.convert(value))) }
  })

  var lines = List<Text>()
  for own in enums_of(from) {
    var places = List<Text>(), wanders = false
    for other in enums_of(to) {
      with_both = pairs.filter(pair => own.is_in(pair.from) and other.is_in(pair.to))
      count = with_both.count(pair => goes_to(pairs, pair, own, other))
      if count > 0 { places.push(other.place) }
      if 0 < count < with_both.size { wanders = true }
    }

    if wanders { lines.push("{own.place}: {places.sorted()}") }
  }

  lines
}
