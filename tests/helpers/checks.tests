// For types that were reshaped without changing the order of their cases, so that each sample's
// right counterpart is the other type's sample in the same position.
import shapes { Hint, Shape, compare }
import ../models/values { samples }
import ./maker { Maker }
import ./parts { choices }

// Expects a tie, or plans that pair every case rightly. Returns true for plans.
pub fn expect_no_exchange(
  edit maker: Maker,
  left: Shape,
  right: Shape,
  hints: [Hint] = [],
) -> Bool {
  verdict = compare(left, maker.shuffled(right), hints, allow_wandering: true)
  :same(plans) = verdict else {
    expect verdict is :ambiguous(_)
    return false
  }

  counterparts = samples(right)
  for at, value in samples(left) {
    expect Set.of(choices(plans.forward.convert(value))) == Set.of(choices(counterparts[at]))
  }

  true
}
