// The answers that README.md warns of under "Limits", each with the hint that it recommends.
import shapes { parse, same_case, same_field }
import ./helpers/answers { converted_text, outcome, plans_of, verdict_of }
import ./helpers/builders { bare, with_field }
import ./models/values { samples }

test "a group's name can exchange basic fields, unless a field hint pairs one" {
  (left, right) = (`{ g: { k: T }, k: T }`, `{ g: { g: { k: T }, k: T } }`)
  expect outcome(left, right) == "[] => [], k -> g.g.k, g.k -> g.k"
  expect outcome(left, right, [same_field("k", "g.k")]) == "[] => [], g.k -> g.g.k, k -> g.k"
}

test "a shared field can change places with a case's own, unless a field hint pairs it" {
  left = `{ id: Id, paid: <card: { id: Id } | cash> }`
  right = `{ paid: <card: { id: Id, card_id: Id } | cash: { id: Id }> }`
  cash = "[paid.cash] => [paid.cash], id -> paid.cash.id"
  expect outcome(left, right)
    == "[paid.card] => [paid.card], paid.card.id -> paid.card.id, id -> paid.card.card_id; {cash}"
  expect outcome(left, right, [same_field("id", "paid.card.id")])
    == "[paid.card] => [paid.card], id -> paid.card.id, paid.card.id -> paid.card.card_id; {cash}"
}

test "an inner field with the outer one's name exchanges cases, unless a case hint pairs one" {
  (left, right) = (`{ a: <x | y: { b: <x | z> }> }`, `<x | y: { a: <x | z> }>`)
  outer = with_field("a", bare("x"))
  expect converted_text(verdict_of(left, right), outer) == `y({ a: x })`

  hinted = verdict_of(left, right, [same_case("a.x", "x")])
  expect converted_text(hinted, outer) == "x"
  expect converted_text(hinted, with_field("a", :case("y", with_field("b", bare("x")))))
    == `y({ a: x })`
}

test "a case hint that's true of no value, or of every one, is accepted and has no effect" {
  (text, hint) = each(
    (`{ k: <a | b | c> }`, same_case("k.a k.b", "k.b k.c")),
    (`{ x: <true | false>, y: <true | false> }`, same_case("x", "y")),
  )

  plans = plans_of(verdict_of(text, text, [hint]))
  for value in samples(parse(text)) {
    expect plans.forward.convert(value) == value and plans.backward.convert(value) == value
  }
}
