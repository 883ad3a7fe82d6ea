// Tries random hints on random types. Each has to be followed or refused.
import shapes { BadHint, Hint, Plan, Shape, Tie, Value, compare }
import ./helpers/checks { expect_round_trip }
import ./helpers/maker { Maker, any_of }
import ./helpers/parts { choices, contents, part_at, renamed }
import ./helpers/restyling { with_clashes }
import ./helpers/trials {
  answers, is_small, pair_with_alike_fields, random_hint, random_hints, related_pair, types_of,
}
import ./models/values { samples }

// Adds a random answer, out of those that agree with the hints so far.
fn add_answer(edit maker: Maker, left: Shape, right: Shape, tie: Tie, edit hints: List<Hint>) {
  var untried = answers(tie)
  while not untried.is_empty() {
    hints.push(untried.swap_remove(maker.below(untried.size)))
    _ = compare(left, right, hints) catch _ {
      _ = hints.pop()
      continue
    }

    return
  }

  // A field hint holds in every pair of cases, so random ones can rule out each answer to a later
  // tie. Nothing else may, and the way out is to take them back.
  expect hints.any(hint => hint is :field(_, _))
  hints.clear()
}

test "answering ties ends in plans that follow the answers" (seed: u64) {
  var maker = Maker(seed), hints = List<Hint>()
  (left, related) = related_pair(edit maker)
  right = renamed(related, name => if name.size == 1 and name != "a" { "{name}_" } else { name })
  if compare(left, right, size_limit: 200) is :too_large(_) { return }
  for _ in 0..1_000 {
    match compare(left, right, hints, allow_wandering: true) {
      :ambiguous(ties) => add_answer(edit maker, left, right, any_of(edit maker, ties), edit hints)
      :same(plans) => {
        expect_round_trip(plans.forward, plans.backward, left, right)
        for hint in hints { expect_followed(hint, plans.forward, left) }
        return
      }
      else => panic("hints changed whether the types are the same")
    }
  }

  panic("the ties never ran out")
}

test "a random hint is followed or refused" (seed: u64) {
  var maker = Maker(seed)
  (left, right) = related_pair(edit maker)
  if not is_small(left) { return }
  hint = random_hint(edit maker, left, right)
  verdict = compare(left, right, [hint], allow_wandering: true) catch bad {
    expect bad.problem is :impossible | :cases_disagree
    return
  }

  expect verdict is :same(_) | :ambiguous(_)
  if verdict is :same(plans) { expect_followed(hint, plans.forward, left) }
}

test "several hints are all followed, unless one is refused or there's still a tie" (seed: u64) {
  var maker = Maker(seed)
  (left, right) = related_pair(edit maker)
  if not is_small(left) { return }
  for _ in 0..5 {
    hints = random_hints(edit maker, left, right)
    verdict = compare(left, right, hints, allow_wandering: true) catch bad {
      expect bad.index < hints.size and bad.problem is :impossible | :cases_disagree
      continue
    }

    :same(plans) = verdict else continue
    for hint in hints { expect_followed(hint, plans.forward, left) }
  }
}

test "hints are followed with fields kept too" (seed: u64) {
  var maker = Maker(seed)
  (left, right) = pair_with_alike_fields(edit maker)
  if not is_small(left) { return }
  for _ in 0..5 {
    hints = random_hints(edit maker, left, right)
    verdict = compare(left, right, hints, allow_wandering: true, keep_whole: true) catch _ {
      expect compare(left, right, hints, allow_wandering: true) fails BadHint { .. }
      continue
    }

    :same(plans) = verdict else continue
    for hint in hints { expect_followed(hint, plans.forward, left) }
  }
}

test "hints are followed where one type has several spellings of a name" (seed: u64) {
  var maker = Maker(seed)
  pair = related_pair(edit maker)
  (left, right) = (with_clashes(pair.0), with_clashes(pair.1))
  if not is_small(left) { return }
  for _ in 0..5 {
    hints = random_hints(edit maker, left, right)
    verdict = compare(left, right, hints, allow_wandering: true, ignore_style: true) catch bad {
      expect bad.problem is :impossible | :cases_disagree
      continue
    }

    :same(plans) = verdict else continue
    for hint in hints { expect_followed(hint, plans.forward, left) }
  }
}

// A package that refused every hint would pass the tests above.
test "hints that pair the cases in any way that basic types allow are accepted" (seed: u64) {
  var maker = Maker(seed), hints = List<Hint>()
  left = maker.shape(3)
  if not is_small(left) { return }
  :same(unchanged) = compare(left, left) else panic("it should be the same")
  var unused = unchanged.forward.rules().map(rule => copy rule.to)
  for rule in unchanged.forward.rules() {
    partner = any_of(edit maker, unused.filter(case => types_of(case) == types_of(rule.from)))
    unused.retain(case => case != partner)
    hints.push(:case(rule.from.choices, partner.choices))
  }

  verdict = compare(left, maker.shuffled(left), hints, allow_wandering: true)
  expect verdict is :same(_)
    or (verdict is :ambiguous(ties) and ties.all(tie => tie is :fields(_, _)))
  :same(plans) = verdict else return
  for hint in hints { expect_followed(hint, plans.forward, left) }
}

fn expect_followed(hint: Hint, plan: Plan, left: Shape) {
  var pairs = List<(Value, Value)>()
  for value in samples(left) {
    converted = plan.convert(value)
    match hint {
      :case(from, to) => expect from.all(place => part_at(value, place) is not none)
        == to.all(place => part_at(converted, place) is not none)
      :field(from, to) => if (part_at(value, from), part_at(converted, to)) is (some(a), some(b)) {
        expect texts_in(a) == texts_in(b)
        for (earlier_a, earlier_b) in pairs {
          expect (choices(a) == choices(earlier_a)) == (choices(b) == choices(earlier_b))
        }

        pairs.push((a, b))
      }
    }
  }

  expect hint is :case(_, _) or not pairs.is_empty()
}

fn texts_in(value: Value) -> List<Text> { contents(value).map(((text, _)) => copy text).sorted() }
