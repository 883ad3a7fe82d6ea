// Tries `keep_whole` on random types, against the model and against the answers without it.
import shapes { Hint, Place, Plan, Shape, Value, compare, default_size_limit, parse }
import ./helpers/answers { Options, answer, in_detail }
import ./helpers/builders { parse_with_m }
import ./helpers/checks { expect_names_kept }
import ./helpers/maker { Maker, any_of }
import ./helpers/parts {
  Part, choices, contents, flipped, part_at, parts_of, replaced, with_member,
}
import ./helpers/restyling { restyled }
import ./helpers/trials { is_small, pair_with_alike_fields, random_hints }
import ./models/kept_fields { kept_fields, with_basic_fields }
import ./models/values { is_of, polynomial, samples }

// What the model says that `keep_whole` should answer, given the other options.
fn expected_answer(left: Shape, right: Shape, hints: [Hint], options: Options) -> Text {
  ignore_style = options.ignore_style
  basic_left = with_basic_fields(left, kept_fields(left, right, hints, ignore_style))
  basic_right = with_basic_fields(right, kept_fields(right, left, flipped(hints), ignore_style))
  kept = answer(basic_left, basic_right, hints, options, in_detail)
  full = answer(left, right, hints, options, in_detail)
  if kept.starts_with("different") and polynomial(left) == polynomial(right) { return full }
  if kept.starts_with("hints[") and not full.starts_with("undecided") { return full }
  kept
}

// A field hint between two alike fields, which random hints seldom are.
fn alike_hints(edit maker: Maker, left: Shape, right: Shape) -> List<Hint> {
  fields = parts_of(left).filter(part => part.is_field and part.shape is not :basic(_))
  all = parts_of(right).flat_map(other => {
    fields
      .filter(field => field.shape == other.shape)
      .map(field => Hint.field(field.place, other.place))
  })

  if all.is_empty() or maker.below(2) == 0 { [] } else { [any_of(edit maker, all)] }
}

test "kept fields behave as basic ones, unless that doesn't work out" (seed: u64) {
  var maker = Maker(seed)
  (left, related) = pair_with_alike_fields(edit maker)
  right = if maker.below(4) == 0 { changed(edit maker, related) } else { related }
  expect_as_if_basic(edit maker, left, right, ignore_style: false)
}

test "fields in mixed styles are kept as the model says, with style ignored or not" (seed: u64) {
  var maker = Maker(seed)
  (left, related) = pair_with_alike_fields(edit maker)
  plain = if maker.below(4) == 0 { changed(edit maker, related) } else { related }
  right = restyled(edit maker, plain, one_in: 3)
  expect_as_if_basic(edit maker, left, right, ignore_style: each(false, true))
}

fn expect_as_if_basic(edit maker: Maker, left: Shape, right: Shape, ignore_style: Bool) {
  if not is_small(left) { return }
  hints = alike_hints(edit maker, left, right) + random_hints(edit maker, left, right)
  for count in 0..=hints.size {
    for size_limit in [default_size_limit, Size(maker.below(100))] {
      options = Options { size_limit, ignore_style }
      expect answer(left, right, hints[..count], Options { ..options, keep_whole: true }, in_detail)
        == expected_answer(left, right, hints[..count], options)
    }
  }
}

test "the option never changes whether types are the same, or leaves more undecided" (seed: u64) {
  var maker = Maker(seed)
  (left, related) = pair_with_alike_fields(edit maker)
  right = if maker.below(2) == 0 { changed(edit maker, related) } else { related }
  if not is_small(left) { return }
  limit = Size(maker.below(300))
  match compare(left, right, size_limit: limit, keep_whole: true) {
    :too_large(_) => expect compare(left, right, size_limit: limit) is :too_large(_)
    :different(_) => expect polynomial(left) != polynomial(right)
    :same(_) | :ambiguous(_) => expect polynomial(left) == polynomial(right)
  }
}

// The same type, with one field or case added, removed or given another basic type.
fn changed(edit maker: Maker, shape: Shape) -> Shape {
  parts =
    parts_of(shape).filter(part => part.shape is not :optional(_) and not part.place.has("none"))
  part = any_of(edit maker, parts)
  replaced(shape, part.place, match part.shape {
    :record(fields) => :record(changed_members(edit maker, fields))
    :variant(cases) => :variant(changed_members(edit maker, cases))
    else => :basic(any_of(edit maker, ["T", "U", "V"]))
  })
}

fn changed_members(edit maker: Maker, take members: Map<Text, Shape>) -> Map<Text, Shape> {
  if members.is_empty() or maker.below(2) == 0 { return with_member(members, "z", maker.shape(1)) }
  _ = members.swap_remove(any_of(edit maker, members.keys()))
  members
}

fn beside_m(shape: Shape) -> Shape {
  :record(fields) = parse_with_m(`{ M }`) else panic("it's a record")
  :record(with_member(fields, "rest", shape))
}

test "an everyday change is found in types that are far too large in full" (seed: u64) {
  var maker = Maker(seed)
  (left, related) = pair_with_alike_fields(edit maker)
  if not is_small(left) { return }
  expect compare(beside_m(left), beside_m(related), keep_whole: true) is not :different(_)
  right = changed(edit maker, related)
  expect (compare(beside_m(left), beside_m(right), keep_whole: true) is :different(_))
    == (polynomial(left) != polynomial(right))
}

fn expect_moved_whole(there: Plan, back: Plan, from: Shape, to: Shape) {
  (rules, sources, targets) = (there.rules(), parts_of(from), parts_of(to))
  for value in samples(from) {
    converted = there.convert(value)
    expect is_of(to, converted) and back.convert(converted) == value

    [rule] = rules.filter(rule => has_all(value, rule.from.choices))
      else panic("each value meets exactly one rule")

    expect has_all(converted, rule.to.choices)
    for move in rule.moves {
      expect part_at(value, move.from) is some(moved) and part_at(converted, move.to) == moved
      expect type_at(sources, move.from) == type_at(targets, move.to)
    }

    // The rule leaves nothing of the result unsaid.
    moved = rule.moves.filter_map(move => part_at(converted, move.to))
    expect contents(converted).size == moved.sum(part => contents(part).size)
    expect choices(converted).size == rule.to.choices.size + moved.sum(part => choices(part).size)
  }
}

fn has_all(value: Value, places: [Place]) -> Bool {
  places.all(place => part_at(value, place) is not none)
}

fn type_at(parts: [Part], place: Place) -> Shape {
  copy parts.first_where(part => part.place == place)?.shape else panic("the place should exist")
}

test "each move takes a value unchanged to an alike field, and converting back undoes it" (
  seed: u64,
) {
  var maker = Maker(seed)
  (left, right) = pair_with_alike_fields(edit maker)
  if not is_small(left) { return }
  hints = alike_hints(edit maker, left, right) + random_hints(edit maker, left, right)
  for count in 0..=hints.size {
    verdict = compare(
      left,
      right,
      hints[..count],
      allow_wandering: true,
      keep_whole: true,
    ) catch _ {
      return
    }

    :same(plans) = verdict else continue
    expect_moved_whole(plans.forward, plans.backward, left, right)
    expect_moved_whole(plans.backward, plans.forward, right, left)
  }
}

fn refusal(plan: Plan, value: Value) -> Text {
  _ = plan.convert(value) catch misfit { return "{misfit}" }
  "accepted"
}

test "a value of a slightly different type is refused just as it is without the option" (
  seed: u64,
) {
  var maker = Maker(seed)
  left = pair_with_alike_fields(edit maker).0
  if not is_small(left) { return }
  right = maker.shuffled(left)
  :same(kept) = compare(left, right, keep_whole: true) else panic("it should be the same")
  :same(full) = compare(left, right) else panic("it should be the same")
  wrong = replaced(
    left,
    any_of(edit maker, parts_of(left).filter(part => not part.place.has("none"))).place,
    maker.shape(1),
  )
  for value in samples(wrong) + samples(changed(edit maker, left)) {
    expect refusal(kept.forward, value) == refusal(full.forward, value)
    expect refusal(kept.backward, value) == refusal(full.backward, value)
  }

  for value in samples(left) { expect kept.forward.convert(value) == value }
}

// Two groups with the same fields, each of which may hold a T and says so in a random way.
fn maybes_in_groups(edit maker: Maker, are_cases: Bool, fields: [Text]) -> Shape {
  spellings: List<Text> = ["T?", "<none | some: T>"]
  groups = Map.of(["g", "h"], group => {
    inside = Map.of(fields, name => (copy name, parse(any_of(edit maker, spellings))))
    is_moved = fields.size == 1 and maker.below(3) == 0
    (Text(group), if is_moved { parse("\{ {fields[0]}: T }?") } else { Shape.record(inside) })
  })

  if are_cases { :variant(groups) } else { :record(groups) }
}

test "a field that both types have in one place stays there, however it's spelled" (seed: u64) {
  var maker = Maker(seed)
  names: List<Text> = ["a", "b"]
  for _ in 0..10 {
    (are_cases, fields) = (maker.below(2) == 0, names[..1 + maker.below(2)])
    left = maybes_in_groups(edit maker, are_cases, fields)
    right = maybes_in_groups(edit maker, are_cases, fields)
    :same(plans) = compare(left, right, keep_whole: true) else {
      expect compare(left, right) is :ambiguous(_)
      continue
    }

    expect_names_kept(plans.forward, left)
  }
}
