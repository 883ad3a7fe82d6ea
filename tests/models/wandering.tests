// A slow and obvious account of which basic fields and enums wander, as README.md describes them.
// It only converts values.
import shapes { Plan, Shape }
import ../helpers/parts { choices, contents, dotted, parts_of }
import ./values { samples }

// Each line is a basic field or an enum that wanders, and all the places that it goes to.
pub fn wanderers(plan: Plan, from: Shape, to: Shape) -> List<Text> {
  pairs = samples(from).map(value => Map.of_pairs(contents(plan.convert(value))))
  var lines = Set<Text>()
  for one in pairs {
    for field, place in one {
      if pairs.any(
        other => other.has(field) and other.values().has(place) and other[field] != place
      ) {
        places = Set.of(pairs.filter_map(other => copy other.get(field)))
        lines.add("{field.cut('@').1 else ""}: {places.keys().sorted()}")
      }
    }
  }

  (lines.keys() + wandering_enums(plan, from, to)).sorted()
}

// An enum's place, and the places of its cases.
data Enum { place: Text, cases: List<Text> }

// The choices that a value makes, and those that its counterpart does.
data Pair { from: Set<Text>, to: Set<Text> }

fn enums_of(shape: Shape) -> List<Enum> {
  parts_of(shape).filter_map(part => {
    :variant(cases) = part.shape else return none
    if cases.size < 2 or cases.any((_, content) => content != Shape.unit()) { return none }
    place = dotted(part.place)
    Enum { place, cases: cases.keys().map(name => "{place}.{name}") }
  })
}

fn Enum.is_in(self, chosen: Set<Text>) -> Bool { @cases.any(case => chosen.has(case)) }

fn Enum.is_only_change(self, before: Set<Text>, after: Set<Text>) -> Bool {
  changes = before.difference(after).union(after.difference(before))
  not changes.is_empty() and changes.all(choice => @cases.has(choice))
}

fn goes_to(pairs: [Pair], pair: Pair, own: Enum, other: Enum) -> Bool {
  own.cases.size == other.cases.size and pairs.all(changed => {
    not own.is_only_change(pair.from, changed.from) or other.is_only_change(pair.to, changed.to)
  })
}

fn wandering_enums(plan: Plan, from: Shape, to: Shape) -> List<Text> {
  pairs = samples(from).map(value => {
    Pair { from: Set.of(choices(value)), to: Set.of(choices(plan.convert(value))) }
  })

  var lines = List<Text>()
  for own in enums_of(from) {
    var places = List<Text>(), wanders = false
    for other in enums_of(to) {
      with_both = pairs.filter(pair => own.is_in(pair.from) and other.is_in(pair.to))
      count = with_both.count(pair => goes_to(pairs, pair, own, other))
      if count > 0 { places.push(other.place) }
      if 0 < count < with_both.size { wanders = true }
    }

    if wanders { lines.push("{own.place}: {places.sorted()}") }
  }

  lines
}
