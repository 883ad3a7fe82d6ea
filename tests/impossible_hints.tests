// A caller who's told that a hint is impossible gives it up. So that mustn't be said of a hint that
// some pairing of the cases would follow, which is found here by trying them all.
import shapes { Place, Shape, Value, compare }
import ./helpers/maker { Maker, any_of }
import ./helpers/parts { choices, contents, part_at, renamed }
import ./models/values { samples }

// A case's basic types, and what it has in the hinted part, if it has that part.
data Sample { types: List<Text>, part: Content? }

data Content { types: List<Text>, choices: List<Text> }

fn types_in(value: Value) -> List<Text> {
  contents(value).map(((text, _)) => copy text.cut('@').0).sorted()
}

fn samples_for(shape: Shape, place: Place) -> List<Sample> {
  samples(shape).map(value => {
    part =
      part_at(value, place).map(held => Content { types: types_in(held), choices: choices(held) })
    Sample { types: types_in(value), part }
  })
}

// Whether the cases that are left can be paired to suit the hint. `met` has what its two parts
// have held in the pairs so far.
fn can_pair(left: [Sample], right: [Sample], met: [(Content, Content)] = []) -> Bool {
  [first, ..] = left else return not met.is_empty()
  for at, partner in right {
    if partner.types != first.types or right[..at].has(partner) { continue }
    var now_met = copy met
    if (first.part, partner.part) is (some(from), some(to)) {
      if from.types != to.types or met.any(((a, b)) => (a == from) != (b == to)) { continue }
      now_met.push((from, to))
    }

    if can_pair(left[1..], right[..at] + right[at + 1..], now_met) { return true }
  }

  false
}

fn places_in(shape: Shape) -> List<Place> {
  members: List<(Text, Shape)> = match shape {
    :basic(_) => []
    :optional(inner) => [("some", inner)]
    :record(inner) | :variant(inner) => inner.into_list()
  }

  members.flat_map(((name, inner)) => {
    var places: List<Place> = [[]]
    places.append(places_in(inner))
    places.map(place => [copy name] + place)
  })
}

test "a field hint that some pairing of the cases follows is never called impossible" (seed: u64) {
  var maker = Maker(seed)
  for _ in 0..10 {
    left = maker.shape()
    right = renamed(maker.reshaped(left), name => if name == "a" { "z" } else { name })
    (left_places, right_places) = (places_in(left), places_in(right))
    if samples(left).size > 8 or left_places.is_empty() or right_places.is_empty() { continue }
    for _ in 0..10 {
      (from, to) = (any_of(edit maker, left_places), any_of(edit maker, right_places))
      _ = compare(left, right, [:field(from, to)]) catch bad {
        if can_pair(samples_for(left, from), samples_for(right, to)) {
          expect bad.problem is :cases_disagree
        }

        continue
      }
    }
  }
}
