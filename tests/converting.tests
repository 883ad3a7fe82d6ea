// Converting there and back returns the original value.
import shapes { Hint, Shape, compare }
import ./helpers/checks { expect_round_trip }
import ./helpers/maker { Maker }
import ./helpers/trials { is_small, related_pair }
import ./models/values { samples }

test "a reshaped type is never different, and its plans convert there and back" (seed: u64) {
  var maker = Maker(seed)
  (left, right) = related_pair(edit maker)
  if not is_small(left) { return }
  verdict = compare(left, right, allow_wandering: true)
  expect verdict is :same(_) | :ambiguous(_)
  :same(plans) = verdict else return
  expect_round_trip(plans.forward, plans.backward, left, right)
  expect_round_trip(plans.backward, plans.forward, right, left)
}

test "a type is the same as itself in any order, and converting changes nothing" (seed: u64) {
  var maker = Maker(seed)
  shape = maker.shape(3)
  if not is_small(shape) { return }
  :same(plans) = compare(shape, maker.shuffled(shape)) else panic("it should be the same")
  for value in samples(shape) { expect plans.forward.convert(value) == value }
}

test "swapping the two types swaps the plans" (seed: u64) {
  var maker = Maker(seed)
  (left, right) = related_pair(edit maker)
  if not is_small(left) { return }
  allow_wandering = each(false, true)
  swapped = compare(right, left, allow_wandering: allow_wandering)
  :same(plans) = compare(left, right, allow_wandering: allow_wandering) else {
    expect swapped is :ambiguous(_)
    return
  }

  :same(others) = swapped else panic("it should be the same")
  expect_round_trip(plans.forward, others.forward, left, right)
}

// These are Stet's own generated values, so the names are any text, and the hints mostly nonsense.
test "no names or hints make it panic, or spoil the round trip" (
  left: Shape,
  right: Shape,
  hints: List<Hint>,
) {
  if not is_small(left) or not is_small(right) { return }
  (keep_whole, ignore_style) = (each(false, true), each(false, true))
  for other in [left, right] {
    verdict = compare(
      left,
      other,
      hints,
      allow_wandering: true,
      keep_whole: keep_whole,
      ignore_style: ignore_style,
    ) catch _ {
      compare(left, other, keep_whole: keep_whole, ignore_style: ignore_style)
    }

    :same(plans) = verdict else continue
    for value in samples(left) {
      expect plans.backward.convert(plans.forward.convert(value)) == value
    }
  }
}
