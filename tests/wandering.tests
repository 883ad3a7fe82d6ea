// A field wanders if it goes to some place in one pair of cases, but goes elsewhere in another pair
// that has both that field and that place.
import shapes { Hint, Plans, Shape, Tie, Value, compare, parse, same_case, same_field }
import ./helpers/answers { Options, outcome, plans_of, summary, verdict_of }
import ./helpers/builders { absent, present, record_of }
import ./helpers/maker { Maker, any_of }
import ./helpers/parts { dotted }
import ./helpers/trials { is_small, pair_with_alike_fields, random_hints, related_pair }
import ./models/wandering { wanderers }

const has_name = `{ nickname: Text?, name: Text }`
const has_nickname = `{ nickname: Text, name: Text? }`
const two_phones = `{ home: T?, work: T? }`

fn ties_of(left: Str, right: Str, hints: [Hint] = []) -> List<Tie> {
  :ambiguous(ties) = verdict_of(left, right, hints) else panic("it should be a tie")
  ties
}

test "a field whose place would depend on the value is a tie, whether names or hints led there" {
  tie = Tie.wandering(["name"], [["nickname"], ["name", "some"]])
  expect ties_of(has_name, has_nickname) == [tie]
  expect ties_of(has_name, has_nickname, [same_field("name", "name.some")]) == [tie]
  expect "{tie}"
    == "field name would go to nickname and to name.some, so its place would depend "
      + "on the value, which other hints or allow_wandering may settle"
}

test "a hint that keeps the field in one place settles it" {
  plan = plans_of(verdict_of(has_name, has_nickname, [same_field("name", "nickname")])).forward
  unnamed = Value.of_fields([("nickname", absent()), ("name", :basic("Ann"))])
  expect "{plan.convert(unnamed)}" == `{ nickname: "Ann", name: none }`
  named = Value.of_fields([("nickname", present("Nan")), ("name", :basic("Ann"))])
  expect "{plan.convert(named)}" == `{ nickname: "Ann", name: some("Nan") }`
}

test "each wandering field has a tie of its own" {
  both = `{ a: <x: T | y>, b: <x: T | y> }`
  expect ties_of(both, both, [same_field("a.x", "b.x")]) == [
    :wandering(["a", "x"], [["a", "x"], ["b", "x"]]),
    :wandering(["b", "x"], [["a", "x"], ["b", "x"]]),
  ]

  expect outcome(both, both, [same_field("a", "b")])
    == "[a.x, b.x] => [a.x, b.x], b.x -> a.x, a.x -> b.x; [a.x, b.y] => [a.y, b.x], a.x -> b.x; "
      + "[a.y, b.x] => [a.x, b.y], b.x -> a.x; [a.y, b.y] => [a.y, b.y]"
}

test "types that can't be converted any other way get plans once wandering is allowed" {
  packed = `{ first: T, kind: <home | work | both: T> }?`
  hints = [
    same_case("home.some work.none", "some.kind.home"),
    same_field("home.some", "some.first"),
  ]
  expect ties_of(two_phones, packed, hints)
    == [:wandering(["work", "some"], [["some", "first"], ["some", "kind", "both"]])]

  plan = plans_of(verdict_of(two_phones, packed, hints, Options { allow_wandering: true })).forward
  only_work = Value.of_fields([("home", absent()), ("work", present("7"))])
  expect "{plan.convert(only_work)}" == `some({ first: "7", kind: work })`
  both = Value.of_fields([("home", present("5")), ("work", present("7"))])
  expect "{plan.convert(both)}" == `some({ first: "5", kind: both("7") })`
}

test "a place may be filled from two fields, if never while the other is present" {
  counted = `<neither | one: { kind: <home | work>, number: T } | both: { home: T, work: T }>`
  (phones, by_count) = (parse(two_phones), parse(counted))
  expect compare(phones, by_count, [same_case("home.some work.none", "one.kind.home")]) is :same(_)
  expect compare(by_count, phones, [same_case("one.kind.home", "home.some work.none")]) is :same(_)
}

test "other ties and refusals come before wandering" {
  (left, right) = ("\{ c: {has_name}, a: U, b: U }", "\{ c: {has_nickname}, x: U, y: U }")
  expect outcome(left, right) == "ambiguous: fields a, b could each be any of x, y"
  expect outcome(left, right, [same_field("a", "x")]).starts_with("ambiguous: field c.name would")
  expect outcome(left, right, [same_field("a", "x"), same_field("b", "x")])
    .starts_with("hints[1] can't be followed")
}

fn tie_line(tie: Tie) -> Text {
  :wandering(field, places) = tie else panic("no other tie was left")
  "{dotted(field)}: {places.map(place => dotted(place)).sorted()}"
}

fn expect_steady(plans: Plans, left: Shape, right: Shape) {
  expect wanderers(plans.forward, left, right).is_empty()
  expect wanderers(plans.backward, right, left).is_empty()
}

fn expect_only_wandering_is_stopped(left: Shape, right: Shape, hints: [Hint]) {
  allowed = compare(left, right, hints, allow_wandering: true) catch bad {
    refusal = "{compare(left, right, hints)}" catch also_bad { "{also_bad}" }
    expect refusal == "{bad}"
    return
  }

  verdict = compare(left, right, hints)
  if allowed is :same(plans) and verdict is :ambiguous(ties) {
    expect not ties.is_empty()
    expect ties.map(tie => tie_line(tie)).sorted() == wanderers(plans.forward, left, right)
  } else {
    expect summary(verdict) == summary(allowed)
  }

  if verdict is :same(plans) { expect_steady(plans, left, right) }
}

test "the option only matters if a field wanders, and the ties then list just those that do" (
  seed: u64,
) {
  var maker = Maker(seed)
  (left, right) = related_pair(edit maker)
  if not is_small(left) { return }
  hints = random_hints(edit maker, left, right)
  for count in 0..=hints.size {
    expect_only_wandering_is_stopped(left, right, hints[..count])
  }
}

// Names seldom make a field wander, but exchanging two cases often does.
test "that holds too when case hints exchange two cases" (seed: u64) {
  var maker = Maker(seed)
  left = maker.shape(3)
  if not is_small(left) { return }
  right = maker.reshaped(left)
  for hints in exchanges(edit maker, left, right) {
    expect_only_wandering_is_stopped(left, right, hints)
  }
}

// Some pairs of case hints, each of which exchanges two cases of the plans that names give.
fn exchanges(edit maker: Maker, left: Shape, right: Shape) -> List<List<Hint>> {
  :same(plans) = compare(left, right, allow_wandering: true) else return []
  rules = plans.forward.rules()
  if rules.is_empty() { return [] }
  List.filled_by(5, _ => {
    one = any_of(edit maker, rules)
    other = any_of(edit maker, rules.filter(rule => rule.moves.size == one.moves.size))
    [Hint.case(one.from.choices, other.to.choices), :case(other.from.choices, one.to.choices)]
  })
}

// The model's types have few enums.
const with_enums: List<Text> = [
  "<y | n>",
  "<y | n>?",
  "<r | g | b>",
  "<r | g | b>?",
  "<p: <y | n> | q: <y | n>>",
  "<p: <y | n> | q: T | r>",
  `{}?`,
]

// A record whose fields have these types, and the first of these names.
fn typed_fields(names: [Text], types: [Text]) -> Shape {
  record_of(List.filled_by(types.size, at => (copy names[at], parse(types[at]))))
}

test "no enum wanders unless that's allowed, and the ties list just those that would" (seed: u64) {
  var maker = Maker(seed)
  types = List.filled_by(2 + maker.below(2), _ => any_of(edit maker, with_enums))
  left = typed_fields(["a", "b", "c"], types)
  orders: List<List<Text>> = [["a", "b", "c"], ["b", "a", "c"], ["c", "a", "b"]]
  moved = typed_fields(any_of(edit maker, orders), types)
  right = if maker.below(3) == 0 { maker.reshaped(moved) } else { moved }
  for hints in [List<Hint>(), random_hints(edit maker, left, right)]
      + exchanges(edit maker, left, right) {
    expect_only_wandering_is_stopped(left, right, hints)
    verdict = compare(left, right, hints, keep_whole: true) catch _ { continue }
    if verdict is :same(plans) { expect_steady(plans, left, right) }
  }
}

test "with fields kept, no basic field wanders either, even inside a kept one" (seed: u64) {
  var maker = Maker(seed)
  (left, right) = pair_with_alike_fields(edit maker)
  if not is_small(left) { return }
  hints = random_hints(edit maker, left, right)
  for count in 0..=hints.size {
    verdict = compare(left, right, hints[..count], keep_whole: true) catch _ { return }
    :same(plans) = verdict else continue
    expect_steady(plans, left, right)
  }
}
