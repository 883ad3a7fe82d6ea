// The examples in README.md print what it says that they do.
import shapes { Value, same_field }
import ./helpers/answers { converted_text, plans_of, verdict_of }
import ./helpers/builders { bare }

test "comparing two types and converting a value" {
  plans = plans_of(
    verdict_of(
      `{ id: Id, paid: <card: { number: Text } | cash> }`,
      `<card: { id: Id, number: Text } | cash: { id: Id }>`,
    )
  )
  converted = plans.forward.convert(Value.of_fields([("id", :basic("7")), ("paid", bare("cash"))]))
  expect "{converted}" == `cash({ id: "7" })`
  expect "{plans.backward.convert(converted)}" == `{ id: "7", paid: cash }`
}

test "answering a tie" {
  (shop, ledger) = (`{ buyer: Email, recipient: Email }`, `{ payer: Email, contact: Email }`)
  expect "{verdict_of(shop, ledger)}"
    == "ambiguous:\n  fields buyer, recipient could each be any of payer, contact"

  order = Value.of_fields([("buyer", :basic("ann")), ("recipient", :basic("bo"))])
  expect converted_text(verdict_of(shop, ledger, [same_field("buyer", "payer")]), order)
    == `{ payer: "ann", contact: "bo" }`
}
