// For types that were reshaped without changing the order of their cases, so that each sample's
// right counterpart is the other type's sample in the same position.
import shapes { Hint, Shape, compare }
import ./model { Maker, choices, samples }

// Expects a tie, or plans that pair every case rightly. Returns true for plans.
pub fn expect_no_exchange(
  edit maker: Maker,
  left: Shape,
  right: Shape,
  hints: [Hint] = [],
) -> Bool {
  verdict = compare(left, maker.shuffled(right), hints, allow_wandering: true)
  :same(plans) = verdict else {
    expect verdict is :ambiguous(_)
    return false
  }

  counterparts = samples(right)
  for at, value in samples(left) {
    expect Set.of(choices(plans.forward.convert(value))) == Set.of(choices(counterparts[at]))
  }

  true
}

// The cases of a variant or an optional. Any other type has none.
pub fn cases_of(shape: Shape) -> Map<Text, Shape> {
  match shape {
    :variant(cases) => cases
    :optional(inner) => Map.of_pairs([("none", Shape.unit()), ("some", inner)])
    else => Map()
  }
}
