// A reshaped value has just one right counterpart, however often the names of the cases are used
// again further in. A plan has to give that one.
import shapes { Hint, Shape, Value, compare, parse, same_case, same_field }
import ../helpers/answers { converted_text, has_rule, outcome, summary, verdict_of }
import ../helpers/builders { absent, bare, record_of, with_field }
import ../helpers/checks { expect_no_exchange }
import ../helpers/maker { Maker }
import ../helpers/parts { cases_of }
import ../models/values { samples }

fn nested_variant(edit maker: Maker, depth: Int) -> Map<Text, Shape> {
  names: List<Text> = ["ok", "err", "late"]
  Map.of(names[..2 + maker.below(2)], name => {
    content: Shape = match maker.below(if depth == 0 { 3 } else { 5 }) {
      0 => Shape.unit()
      1 => :basic("T")
      2 => :basic("U")
      else => :variant(nested_variant(edit maker, depth - 1))
    }

    (copy name, content)
  })
}

fn beside_id(take r: Shape) -> Shape { record_of([("id", Shape.basic("Id")), ("r", r)]) }

fn factored(value: Value) -> Value {
  :record(fields) = value else panic("it's a record")
  :case(name, content) = fields["r"] else panic("r is a variant")
  :case(name, Value.of_fields([("id", fields["id"]), ("r", content)]))
}

test "factoring out a variant never exchanges outer and inner cases" (seed: u64) {
  var maker = Maker(seed), decided = 0
  for _ in 0..20 {
    cases = nested_variant(edit maker, 1 + maker.below(2))
    left = beside_id(:variant(copy cases))
    right =
      Shape.variant(Map.of_pairs(cases.map((name, content) => (copy name, beside_id(content)))))

    // Names may well leave a tie between `ok.err` and `err.ok`.
    :same(plans) = compare(left, maker.shuffled(right), allow_wandering: true) else continue
    decided += 1
    for value in samples(left) { expect plans.forward.convert(value) == factored(value) }
  }

  expect decided > 0
}

test "an outer case isn't taken for an inner one of the same name when its variant is factored out" {
  left = `{ id: T, r: <ok: <ok | err> | err> }`
  right = `<ok: { id: T, r: <ok | err> } | err: { id: T }>`
  expect has_rule(left, right, "[r.err] => [err], id -> err.id")
}

// Expects plans in which the first value becomes the second, as they're shown.
fn expect_converted(left: Str, right: Str, before: Value, after: Str, hints: [Hint] = []) {
  :same(plans) = compare(parse(left), parse(right), hints) else panic("they should be the same")
  expect "{plans.forward.convert(before)}" == after
}

fn with_id(field: Str, take value: Value) -> Value {
  Value.of_fields([("id", :basic("7")), (field, value)])
}

const update = `{ id: Id, opt_in: <true | false>?? }`
const order = `{ id: Id, status: <shipped: { status: <on_way | canceled> } | canceled> }`
const setting = `{ level: <none | low | high>? }`

test "the outer none of a double optional stays the outer one when it's factored out" {
  right = `<none: { id: Id } | some: { id: Id, opt_in: <true | false>? }>`
  for hints in [List<Hint>(), [same_case("opt_in.none", "none")]] {
    expect_converted(update, right, with_id("opt_in", :optional(none)), `none({ id: "7" })`, hints)
  }
}

test "a canceled order isn't taken for one that was shipped and then canceled" {
  right = `<shipped: { id: Id, status: <on_way | canceled> } | canceled: { id: Id }>`
  canceled = with_id("status", bare("canceled"))
  for hints in [List<Hint>(), [same_case("status.canceled", "canceled")]] {
    expect_converted(order, right, canceled, `canceled({ id: "7" })`, hints)
  }
}

test "an absent level and the level none are a tie if the other type has just one none" {
  right = `{ level: <unset | none | low | high> }`
  expect outcome(setting, right)
    == "ambiguous: cases [level.none] [level.some, level.some.none] could each be any of "
      + "[level.unset] [level.none]"

  hint = same_case("level.none", "level.unset")
  absent = Value.of_fields([("level", :optional(none))])
  expect_converted(setting, right, absent, `{ level: unset }`, [hint])
}

test "the two nones of a double optional are a tie if the other type has just one none" {
  (left, right) = (`{ x: T?? }`, `{ x: <none | null | some: T> }`)
  expect outcome(left, right)
    == "ambiguous: cases [x.none] [x.some, x.some.none] could each be any of [x.none] [x.null]"

  hinted = verdict_of(left, right, [same_case("x.none", "x.none")])
  expect converted_text(hinted, with_field("x", :optional(absent()))) == `{ x: null }`
}

test "a hint that only pairs the two fields leaves that tie" {
  expect outcome(setting, `{ rank: <unset | none | low | high> }`, [same_field("level", "rank")])
    == "ambiguous: cases [level.none] [level.some, level.some.none] could each be any of "
      + "[rank.unset] [rank.none]"
}

test "those are a tie in capitals too, if style is ignored" {
  left = parse(`{ level: <NONE | LOW | HIGH>? }`)
  right = parse(`{ level: <UNSET | NONE | LOW | HIGH> }`)
  expect summary(compare(left, right, ignore_style: true))
    == "ambiguous: cases [level.none] [level.some, level.some.NONE] could each be any of "
      + "[level.UNSET] [level.NONE]"

  hinted = compare(left, right, [same_case("level.none", "level.UNSET")], ignore_style: true)
  expect summary(hinted).contains("[level.some, level.some.NONE] => [level.NONE]")
}

test "a type with outer and inner cases of one name is the same as itself" {
  shape = parse(each(update, order, setting))
  :same(plans) = compare(shape, shape) else panic("it should be the same")
  for value in samples(shape) { expect plans.forward.convert(value) == value }
}

test "an absent value still goes to a case called none if there's no inner one" {
  absent = Value.of_fields([("level", :optional(none))])
  right = `{ level: <none | low | high> }`
  expect_converted(`{ level: <low | high>? }`, right, absent, `{ level: none }`)
}

// An optional or a variant with others inside it, directly or in a further field called r.
fn nest(edit maker: Maker, depth: Int) -> Shape {
  if maker.below(3) == 0 { return :optional(nest_content(edit maker, depth)) }
  names: List<Text> = ["none", "err", "ok"]
  :variant(
    Map.of(names[..2 + maker.below(2)], name => (copy name, nest_content(edit maker, depth)))
  )
}

fn nest_content(edit maker: Maker, depth: Int) -> Shape {
  match maker.below(if depth == 0 { 3 } else { 6 }) {
    0 | 1 => Shape.unit()
    2 => :basic("T")
    3 => record_of([("r", nest(edit maker, depth - 1))])
    else => nest(edit maker, depth - 1)
  }
}

// What a case holds, without the record around a further field called r.
fn without_r(content: Shape) -> Shape {
  if content is :record(fields) and fields.get("r") is some(inner) { inner } else { content }
}

// Puts the inner cases in the place of each outer one that has any. Of the cases that would then
// share a name, a random one keeps it.
fn flattened(edit maker: Maker, outer: Shape) -> Shape {
  all = cases_of(outer).into_list().flat_map(((name, content)) => {
    inner = cases_of(without_r(content)).into_list()
    if inner.is_empty() { [(copy name, copy content)] } else { inner }
  })

  var cases = Map<Text, Shape>()
  for at, (name, content) in all {
    is_renamed =
      cases.has(name) or (all[at + 1..].any(later => later.0 == name) and maker.below(2) == 0)
    cases[if is_renamed { maker.fresh_name() } else { copy name }] = content
  }

  :variant(cases)
}

type Reshaping = factored | flattened | outer_cases_renamed | outer_field_renamed

fn reshaped(edit maker: Maker, outer: Shape, how: Reshaping) -> Shape {
  cases = cases_of(outer)
  match how {
    :factored =>
      :variant(Map.of_pairs(cases.map((name, inner) => (copy name, beside_id(without_r(inner))))))
    :flattened => beside_id(flattened(edit maker, outer))
    :outer_cases_renamed =>
      beside_id(:variant(Map.of_pairs(cases.map((name, inner) => ("{name}_", copy inner)))))
    :outer_field_renamed => record_of([("id", Shape.basic("Id")), ("s", outer)])
  }
}

test "however outer and inner cases are reshaped, they're paired rightly or tied" (seed: u64) {
  var maker = Maker(seed), decided = 0
  for how in Reshaping.all {
    for _ in 0..10 {
      outer = nest(edit maker, if how is :flattened { 1 } else { 1 + maker.below(2) })
      (left, right) = (beside_id(outer), reshaped(edit maker, outer, how))
      decided += Int(expect_no_exchange(edit maker, left, right))
      _ = expect_no_exchange(edit maker, right, left)
      if how is :flattened | :outer_cases_renamed {
        _ = expect_no_exchange(edit maker, left, right, [same_field("r", "r")])
      }
    }
  }

  expect decided > 0
}

test "a name that's chosen as often side by side as it is nested still pairs the cases" {
  left = `{ status: <ok | err>, r: <ok: T | err> }`
  right = "<ok: <ok: T | err> | err: <ok: T | err>>"
  expect has_rule(left, right, "[status.ok, r.err] => [ok, ok.err]")
}

test "a variant that's factored out in just one case isn't exchanged there" {
  right = `<p: { r: <ok: <ok | err> | err> } | q: <ok: { r: <ok | err> } | err>>`
  expect has_rule(`{ k: <p | q>, r: <ok: <ok | err> | err> }`, right, "[k.q, r.err] => [q, q.err]")
}

test "a field hint still takes outer cases along where both parts have inner ones" {
  (left, right) = (`{ a: T??, b: T?? }`, `{ a: { x: T? }?, b: { x: T? }? }`)
  rule = "[a.none, b.some, b.some.none] => [a.some, a.some.x.none, b.none]"
  expect has_rule(left, right, rule, [same_field("a", "b"), same_field("b", "a")])
}
