// Two teams describe the same order. One keeps the shared fields beside the payment, and the other
// repeats them in each kind of payment, under names of its own.
import shapes { Value, compare, parse, same_field }

const shop_order = `
  { id: OrderId, buyer: Email, recipient: Email, payment: <card: { last_digits: Digits } | cash> }
  `

const ledger_entry = `
  < card: { order: OrderId, payer: Email, contact: Email, last_digits: Digits }
  | cash: { order: OrderId, payer: Email, contact: Email } >
  `

fn main() {
  (shop, ledger) = (parse(shop_order), parse(ledger_entry))

  // Nothing says which address is which, so the package asks.
  Console.print("Without hints, the types are {compare(shop, ledger)}")

  hints = [same_field("buyer", "card.payer"), same_field("buyer", "cash.payer")]
  match compare(shop, ledger, hints) {
    :same(plans) => show(plans)
    :ambiguous(ties) => Console.print("More hints are needed: {ties}")
    :different(mismatches) => Console.print("These cases have no counterpart: {mismatches}")
    :too_large(sizes) => Console.print("Nothing was decided within a size of {sizes.limit}")
  }
}

fn show(plans: shapes.Plans) {
  Console.print("\nWith hints, the plan is:")
  for rule in plans.forward.rules() { Console.print("{rule}") }

  order = Value.of_fields([
    ("id", :basic("1042")),
    ("buyer", :basic("ann@example.com")),
    ("recipient", :basic("bo@example.com")),
    ("payment", :case("cash", Value.unit())),
  ])

  entry = plans.forward.convert(order)
  Console.print("\nThere: {entry}")
  Console.print("Back:  {plans.backward.convert(entry)}")
}
