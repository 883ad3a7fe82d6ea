// What several tests expect of a comparison or of its plans.
import shapes { Hint, Plan, Shape, compare }
import ../models/values { is_of, samples }
import ./maker { Maker }
import ./parts { choices, contents }

// Expects a tie, or plans that pair every case rightly, and returns true for plans. The types have
// to have their cases in the same order, so that each sample's right counterpart is the other
// type's sample in the same position.
pub fn expect_no_exchange(
  edit maker: Maker,
  left: Shape,
  right: Shape,
  hints: [Hint] = [],
) -> Bool {
  verdict = compare(left, maker.shuffled(right), hints, allow_wandering: true)
  :same(plans) = verdict else {
    expect verdict is :ambiguous(_)
    return false
  }

  counterparts = samples(right)
  for at, value in samples(left) {
    expect Set.of(choices(plans.forward.convert(value))) == Set.of(choices(counterparts[at]))
  }

  true
}

pub fn expect_round_trip(there: Plan, back: Plan, from: Shape, to: Shape) {
  for value in samples(from) {
    converted = there.convert(value)
    expect is_of(to, converted)
    expect back.convert(converted) == value
  }
}

// Expects each basic value to keep the names in its place that are single letters, which are the
// ones that both types use.
pub fn expect_names_kept(plan: Plan, from: Shape) {
  for value in samples(from) {
    for (text, place) in contents(plan.convert(value)) {
      expect agreed_names(place) == agreed_names(text)
    }
  }
}

fn agreed_names(place: Str) -> List<Str> { place.split('.').filter(name => name.size == 1) }
