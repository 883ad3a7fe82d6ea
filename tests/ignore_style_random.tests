// Tries `ignore_style` on random types, against the answers for types that are all in one style.
import shapes { Case, Hint, Misfit, Place, Shape, Verdict, compare, parse }
import ./helpers/answers { Options, answer, in_detail }
import ./helpers/maker { Maker }
import ./helpers/parts { parts_of, renamed }
import ./helpers/restyling { restyled, restyled_hint, with_clashes }
import ./helpers/trials { is_small, random_hints, random_pair }
import ./models/styles { unstyled }
import ./models/values { is_of, polynomial, samples }

// Some of these use the names of an optional's cases.
fn pair_to_restyle(edit maker: Maker) -> (Shape, Shape) {
  (left, right) = random_pair(edit maker)
  if maker.below(2) == 0 { (left, right) } else { (with_presence(left), with_presence(right)) }
}

fn with_presence(shape: Shape) -> Shape {
  renamed(shape, name => match name[..] {
    "a" => "none"
    "c" => "some"
    else => name
  })
}

// All that a comparison says, with the style taken out.
fn without_style(left: Shape, right: Shape, hints: [Hint], ignore_style: Bool) -> Text {
  answer(left, right, hints, Options { ignore_style }, verdict => {
    expect_own_spelling(verdict, left, right)
    unstyled(in_detail(verdict))
  })
}

fn expect_own_spelling(verdict: Verdict, left: Shape, right: Shape) {
  shown: List<(List<Place>, List<Place>)> = match verdict {
    :same(plans) =>
      plans.forward.rules().map(rule => (places_in([rule.from]), places_in([rule.to])))
    :ambiguous(ties) => ties.map(tie => match tie {
      :cases(from, to) => (places_in(from), places_in(to))
      :fields(from, to) => (copy from, copy to)
      :wandering(field, to) => ([field], copy to)
    })
    :different(mismatches) => mismatches.map(each => (places_in(each.left), places_in(each.right)))
    :too_large(_) => []
  }

  (lefts, rights) = (places_of(left), places_of(right))
  for (from, to) in shown {
    expect lefts.has_all(Set.of(from)) and rights.has_all(Set.of(to))
  }
}

fn places_in(cases: [Case]) -> List<Place> {
  cases.flat_map(case => case.choices + case.fields.map(field => copy field.place))
}

fn places_of(shape: Shape) -> Set<Place> { Set.of(parts_of(shape).map(part => copy part.place)) }

test "types in any mix of styles get the answer that they'd get in one style" (seed: u64) {
  var maker = Maker(seed)
  (left, right) = pair_to_restyle(edit maker)
  if not is_small(left) { return }
  (styled_left, styled_right) = (restyled(edit maker, left), restyled(edit maker, right))
  hints = random_hints(edit maker, left, right)
  styled_hints = hints.map(hint => restyled_hint(hint, styled_left, styled_right))
  for count in 0..=hints.size {
    expect without_style(styled_left, styled_right, styled_hints[..count], true)
      == without_style(left, right, hints[..count], false)
  }
}

// Random types seldom turn on these rules.
test "names that would mislead are set aside in any mix of styles" (seed: u64) {
  var maker = Maker(seed)
  (left_text, right_text) = each(
    (`{ id: T, r: <ok: <ok | err> | err> }`, `<ok: { id: T, r: <ok | err> } | err: { id: T }>`),
    (`{ a: <y | n>, b: <on | off> }`, `{ a: <on | off>, b: <y | n> }`),
    (`{ home: { phone: T }, work: { email: T } }`, `{ home: { fax: T }, work: { phone: T } }`),
    (
      `{ a: <none | some: <none | some>>, b: <none | some: <none | some>> }`,
      `{ g: { b: <none | some: <none | some>>, c: <none | some: <none | some>> } }`,
    ),
  )

  (left, right) = (parse(left_text), parse(right_text))
  expect without_style(restyled(edit maker, left), restyled(edit maker, right), [], true)
    == without_style(left, right, [], false)
}

test "the option never changes whether types are the same, and plans keep to their spelling" (
  seed: u64,
) {
  var maker = Maker(seed)
  (plain_left, plain_right) = pair_to_restyle(edit maker)
  if not is_small(plain_left) { return }
  left = with_clashes(restyled(edit maker, plain_left, one_in: 3))
  right = restyled(edit maker, with_clashes(plain_right), one_in: 3)
  verdict =
    compare(left, right, allow_wandering: true, keep_whole: each(false, true), ignore_style: true)
  expect verdict is not :too_large(_)
  expect (verdict is :different(_)) == (polynomial(left) != polynomial(right))
  expect_own_spelling(verdict, left, right)

  :same(plans) = verdict else return
  for value in samples(left) {
    converted = plans.forward.convert(value)
    expect is_of(right, converted) and plans.backward.convert(converted) == value
  }

  for value in samples(restyled(edit maker, left, one_in: 5)) {
    if not is_of(left, value) { expect plans.forward.convert(value) fails Misfit { .. } }
  }
}
