// Examples of `keep_whole`. In each type, M stands for forty optional fields.
import shapes {
  BadHint, Field, Hint, Misfit, Shape, Sizes, Value, Verdict, compare, default_size_limit, parse,
  same_case, same_field,
}
import ./helpers/answers { outcome, plans_of, summary }
import ./helpers/builders { bare, parse_with_m, present, record_of, wide }

fn kept(left: Str, right: Str, hints: [Hint] = [], limit: Size = default_size_limit) -> Verdict {
  compare(parse_with_m(left), parse_with_m(right), hints, limit, keep_whole: true)
}

// The verdict on one line, without the fields of M, or their moves to the same place.
fn brief(left: Str, right: Str, hints: [Hint] = []) -> Text {
  var text = summary(kept(left, right, hints))
  for n in reverse 1..=40 {
    text = text.replace(", f{n} -> f{n}", "").replace("f{n}: T?, ", "")
  }

  text
}

// A record of M's fields, which are absent unless they're among those given, and any others.
fn record_of_m(given: [(Text, Value)]) -> Value {
  var fields = Map<Text, Value>()
  for n in 1..=40 { fields["f{n}"] = :optional(none) }
  for (name, value) in given { fields[name] = value }
  :record(fields)
}

const beside = `{ M, paid: <card: { number: N } | cash> }`
const inside = `<card: { M, number: N } | cash: { M }>`

test "forty optional fields move into each case of a variant" {
  plans = plans_of(kept(beside, inside))
  expect plans.forward.rules().map(rule => rule.moves.size) == [41, 40]
  expect plans.backward.rules().map(rule => rule.moves.size) == [41, 40]

  before = record_of_m([("f1", present("a")), ("paid", bare("cash"))])
  after = Value.case("cash", record_of_m([("f1", present("a"))]))
  expect plans.forward.convert(before) == after
  expect plans.backward.convert(after) == before
  expect compare(parse_with_m(beside), parse_with_m(inside)) is :too_large(_)
}

test "a wrong value in a kept field is refused with its full place" {
  plans = plans_of(kept(beside, inside))
  wrong = Value.optional(Value.unit())
  expect plans.forward.convert(record_of_m([("f7", wrong), ("paid", bare("cash"))])) fails Misfit {
    place: ["f7", "some"],
    problem: :not_basic,
  }

  expect plans.backward.convert(:case("cash", record_of_m([("f7", :basic("a"))]))) fails Misfit {
    place: ["cash", "f7"],
    problem: :not_optional,
  }

  expect plans.backward.convert(:case("card", record_of_m([
    ("number", present("a")),
  ]))) fails Misfit { place: ["card", "number"], problem: :not_basic }
}

test "a kept field counts as one part" {
  expect kept(beside, inside, limit: 87) is :same(_)
  expect kept(beside, inside, limit: 86) is :too_large(Sizes { limit: 86, left: 87, right: 85 })
}

test "an optional with no partner is still expanded" {
  left = `{ M, seen_at: Time?, deleted_at: Time? }`
  right = `{ M, seen_at: Time?, state: <live | deleted: Time> }`
  expect brief(left, right)
    == "[deleted_at.none] => [state.live], seen_at -> seen_at; [deleted_at.some] => "
      + "[state.deleted], seen_at -> seen_at, deleted_at.some -> state.deleted"

  plans = plans_of(kept(left, right))
  expect plans.backward.rules().size == 2
  expect plans.forward.convert(record_of_m([
    ("seen_at", present("8")),
    ("deleted_at", present("9")),
  ])) == record_of_m([("seen_at", present("8")), ("state", :case("deleted", :basic("9")))])
}

test "renamed fields are kept, and tie as basic fields do" {
  (left, right) =
    (`{ M, created_at: Time?, updated_at: Time? }`, `{ M, made: Time?, changed: Time? }`)
  expect brief(left, right)
    == "ambiguous: fields created_at, updated_at could each be any of made, changed"
  expect brief(left, right, [same_field("created_at", "made")])
    == "[] => [], created_at -> made, updated_at -> changed"
}

test "fields whose names the other type uses for something else aren't kept" {
  expect kept(`{ M, nickname: Text?, name: Text }`, `{ M, nickname: Text, name: Text? }`)
    is :ambiguous([:wandering(["name"], [["nickname"], ["name", "some"]])])
}

test "a kept field mustn't wander unless that's allowed" {
  (left, right) = (`{ a: T?, k: <x: { b: T? } | y> }`, `{ b: T?, k: <x: { a: T? } | y> }`)
  expect kept(left, right) is :ambiguous([:wandering(["a"], [["b"], ["k", "x", "a"]])])
  expect compare(parse(left), parse(right), allow_wandering: true, keep_whole: true) is :same(_)
}

test "a field that's added or removed is a difference, however large the types are in full" {
  expect brief(`{ M }`, `{ M, z: T? }`) == "different: only on the right: [z.some, z.some: T]"
  expect brief(`{ M, a: { n: T? }, b: { n: T? } }`, `{ M, a: { n: T? } }`)
    == "different: only on the left: [a.n: T?, b.n: T?] only on the right: [a.n: T?]"
}

test "a mismatch shows a kept field whole, even if the full types fit" {
  expect brief(`{ a: T?, b: T }`, `{ a: T?, b: U }`)
    == "different: only on the left: [a: T?, b: T] only on the right: [a: T?, b: U]"
}

test "a difference is found where a count that's capped or wrapped would miss it" {
  // The factor has 2^64 values, or 2^61 - 1, which is a favorite modulus.
  var factor = wide(64, "<y | n>")
  if each(false, true) {
    factor = "<{List.filled_by(61, n => "c{n}: {wide(n, "<y | n>")}").join(" | ")}>"
  }

  (before, after) = each(("<a | b>", "<a | b | c>"), ("T", "U"), (`{}`, `{ z: T }`))
  expect kept("\{ M, k: {factor}, x: {before} }", "\{ M, k: {factor}, x: {after} }")
    is :different(_)
}

test "a difference is found where the types have as many cases, and as many of each basic type" {
  expect kept(`{ M, k: <a: T1 | b: T4> }`, `{ M, k: <a: T2 | b: T3> }`) is :different(_)
  expect kept(`{ M, k: <a: { x: T, y: U } | b> }`, `{ M, k: <a: T | b: U> }`) is :different(_)
}

test "types with no values are the same" {
  expect kept(`{ a: <>, b: T }`, `{ a: <>, b: U }`) is :same(_)
}

test "where one type spells out a kept field, the answer is that without the option" {
  (left, right) = (`{ a: T?, k: <x | y> }`, `{ v: <x: { a: T? } | y: <none | some: T>> }`)
  expect plans_of(kept(left, right)).forward.rules().size == 4
  expect summary(kept(left, right)) == outcome(left, right)

  (wide_left, wide_right) = (`{ M,` + left[1..], `{ M,` + right[1..])
  expect summary(kept(wide_left, wide_right))
    == summary(compare(parse_with_m(wide_left), parse_with_m(wide_right)))
  expect kept(wide_left, wide_right) is :too_large(_)
  hint = same_case("a.some k.x", "v.x.a.some")
  expect plans_of(kept(wide_left, wide_right, [hint])).forward.rules().size == 4
}

test "a hint reaches inside a field that would be kept" {
  flag = `{ M, on: <yes | no> }`
  expect brief(flag, flag, [same_case("on.yes", "on.no")])
    == "[on.no] => [on.yes]; [on.yes] => [on.no]"
  expect kept(flag, flag, [same_field("f41", "f1")]) fails BadHint {
    index: 0,
    problem: :no_such_part(:left, ["f41"]),
  }
}

test "a hint that's refused with fields kept is tried in full, if the types fit" {
  left = `{ g: { a: T? }, h: { a: <none | some: T> } }`
  hints = [same_field("g", "h")]
  expect kept(left, left, hints) is :same(_)
  expect summary(kept(left, left, hints)) == outcome(left, left, hints)
  expect kept(left, left, hints, limit: 5) fails BadHint { index: 0, problem: :impossible }
}

test "rules and ties give a kept field's type" {
  (left, right) =
    (`{ a: <y: T? | n>, k: <p | q> }`, `<r: { a: <n | y: T?> } | s: { a: <n | y: T?> }>`)
  expect brief(left, right)
    == "ambiguous: cases [k.p, a: <n | y: T?>] [k.q, a: <n | y: T?>] could each be any of "
      + "[r, r.a: <n | y: T?>] [s, s.a: <n | y: T?>]"

  rule = plans_of(kept(left, right, [same_case("k.p", "r")])).forward.rules()[0]
  expect rule.from.fields == [Field { place: ["a"], basic_type: "<n | y: T?>" }]
}

test "a kept field is never paired with a basic type that's named like its type" {
  left = record_of([("a", parse("T?")), ("b", :basic("T?"))])
  right = record_of([("x", Shape.basic("T?")), ("y", parse("T?"))])
  expect summary(compare(left, right, keep_whole: true)) == "[] => [], b -> x, a -> y"
}

test "an ordinary order is undecided in full, and has a rule for each way to pay with fields kept" {
  details = `
    id: Id, email: Email?, phone: Phone?, company: Text?, vat_number: Text?, coupon: Code?,
    note: Text?, gift_message: Text?, referrer: Url?, tracking: Code?, paid_at: Time?,
    shipped_at: Time?, canceled_at: Time?, is_gift: <true | false>,
    status: <open | shipped | closed>
    `
  shop = `{ D, paid: <card: { number: Text } | bank: { iban: Text } | cash> }`.replace("D", details)
  ledger =
    `<card: { D, number: Text } | bank: { D, iban: Text } | cash: { D }>`.replace("D", details)
  expect compare(parse(shop), parse(each(shop[..], ledger[..]))) is :too_large(_)
  expect plans_of(kept(shop, ledger)).forward.rules().size == 3
  expect plans_of(kept(shop, shop)).forward.rules().size == 1
}

test "a field hint brings a renamed field within the limit, if it names the field itself" {
  (left, right) = (`{ M, a: U?, b: V }`, `{ M, b: U?, a: V }`)
  expect kept(left, right, limit: 43) is :too_large(_)
  expect kept(left, right, [same_field("a.some", "b.some")], limit: 43) is :too_large(_)
  expect kept(left, right, [same_field("a", "b")], limit: 43) is :same(_)
}

const order_closes = `{ M, order: { state: <open | closed> }, ticket: { state: <open | done> } }`
const ticket_closes = `{ M, order: { state: <open | done> }, ticket: { state: <open | closed> } }`

test "a field stays in its group, though an alike one of its name is in another" {
  expect brief(order_closes, ticket_closes).split_text("; ").list() == [
    "[order.state.closed, ticket.state.done] => [order.state.done, ticket.state.closed]",
    "[order.state.closed, ticket.state.open] => [order.state.done, ticket.state.open]",
    "[order.state.open, ticket.state.done] => [order.state.open, ticket.state.closed]",
    "[order.state.open, ticket.state.open] => [order.state.open, ticket.state.open]",
  ]
}

test "field hints still exchange those two, in one rule" {
  hints = [same_field("order.state", "ticket.state"), same_field("ticket.state", "order.state")]
  expect brief(order_closes, ticket_closes, hints)
    == "[] => [], ticket.state -> order.state, order.state -> ticket.state"
}

test "a field stays in its group when an optional moves past the group" {
  left = `{ M, billing: { zip: Z? }, shipping: { zip: Z }? }`
  rules = plans_of(kept(left, `{ M, billing: { zip: Z }?, shipping: { zip: Z? } }`)).forward.rules()
  expect rules.size == 4
  expect rules.all(rule => rule.moves.all(move => move.from[0] == move.to[0]))
}

test "alike fields in an unrelated group don't exchange a name and a nickname" {
  pet = `pet: { nickname: Text?, name: Text? }`
  left = "\{ M, {pet}, nickname: Text?, name: Text }"
  expect kept(left, "\{ M, {pet}, nickname: Text, name: Text? }")
    is :ambiguous([:wandering(["name"], [["nickname"], ["name", "some"]])])
}

test "a case keeps its name, though an alike field is in another case" {
  left = `<buy: { coupon: { code: T }? } | sell: { coupon: T? }>`
  right = `<buy: { coupon: T? } | sell: { coupon: { code: T }? }>`
  rules = plans_of(kept(left, right)).forward.rules()
  expect rules.size == 4
  expect rules.all(rule => rule.from.choices[0] == rule.to.choices[0])
}

test "a mismatch lists just the added case, though another spells out an optional" {
  expect brief(`<a: { n: T? } | b: { n: <none | some: T> }>`, `<a: { n: T? } | b: { n: T? } | c>`)
    == "different: only on the right: [c]"
}
