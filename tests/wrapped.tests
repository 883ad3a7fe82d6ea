// Putting fields in a group changes no case, even if the group's name is also used further in.
import shapes { Value, compare, parse }
import ./helpers { outcome }

const payment = `{ paid: <card: { billing: Address? } | bank: Iban?> }`

fn field(name: Str, take value: Value) -> Value { Value.of_fields([(name, value)]) }

test "a card with no address stays a card in a group called billing" {
  :same(plans) =
    compare(parse(payment), parse("\{ billing: {payment} }")) else panic("they should be the same")

  expect plans.forward.rules().size == 4
  paid = each(Value.case("card", field("billing", :optional(none))), :case("bank", :optional(none)))
  expect plans.forward.convert(field("paid", paid)) == field("billing", field("paid", paid))
}

test "so does a card whose billing is yes or no" {
  left = `{ paid: <card: { billing: <yes | no> } | bank: <yes | no>> }`
  expect outcome(left, "\{ billing: {left} }")
    == outcome(left, "\{ invoice: {left} }").replace("invoice", "billing")
}
