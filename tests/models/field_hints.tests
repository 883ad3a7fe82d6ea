// A slow and obvious account of whether a field hint could be followed, which tries every pairing
// of the cases. It calls nothing of the package's.
import shapes { Place, Shape, Value }
import ../helpers/parts { choices, contents, part_at }
import ./values { samples }

pub fn could_follow(left: Shape, right: Shape, from: Place, to: Place) -> Bool {
  can_pair(samples_for(left, from), samples_for(right, to))
}

// A case's basic types, and what it has in the hinted part, if it has that part.
data Sample { types: List<Text>, part: Content? }

data Content { types: List<Text>, choices: List<Text> }

fn types_in(value: Value) -> List<Text> {
  contents(value).map(((text, _)) => copy text.cut('@').0).sorted()
}

fn samples_for(shape: Shape, place: Place) -> List<Sample> {
  samples(shape).map(value => {
    part =
      part_at(value, place).map(held => Content { types: types_in(held), choices: choices(held) })
    Sample { types: types_in(value), part }
  })
}

// Whether the cases that are left can be paired to suit the hint. `met` has what its two parts
// have held in the pairs so far.
fn can_pair(left: [Sample], right: [Sample], met: [(Content, Content)] = []) -> Bool {
  [first, ..] = left else return not met.is_empty()
  for at, partner in right {
    if partner.types != first.types or right[..at].has(partner) { continue }
    var now_met = copy met
    if (first.part, partner.part) is (some(from), some(to)) {
      if from.types != to.types or met.any(((a, b)) => (a == from) != (b == to)) { continue }
      now_met.push((from, to))
    }

    if can_pair(left[1..], right[..at] + right[at + 1..], now_met) { return true }
  }

  false
}
