import ./notation { parse }

const order = `{ id: Id, note: Text?, paid: <cash | card: { number: Text }> }`

fn order_with(take note: Value, take paid: Value) -> Value {
  Value.of_fields([("paid", paid), ("note", note), ("id", :basic("7"))])
}

fn misfit_of(value: Value) -> Text {
  _ = take_apart(parse(order), value, :basic) catch Misfit(misfit) { return "{misfit}" }
  "fits"
}

test "a value comes apart in its type's order, and goes together again" {
  card = Value.case("card", Value.of_fields([("number", :basic("4242"))]))
  value = order_with(:optional(Value.basic("hi")), card)
  flat = take_apart(parse(order), value, :basic)
  expect flat.choices == [1, 1]
  expect flat.basics.map(basic => copy basic) == [:basic("7"), :basic("hi"), :basic("4242")]
  expect put_together(parse(order), flat) == value
  expect "{value}" == `{ paid: card({ number: "4242" }), note: some("hi"), id: "7" }`
}

test "anything in the place of a basic type is taken whole, where that's allowed" {
  (shape, note) = (parse(`{ note: Note }`), Value.optional(Value.basic("hi")))
  value = Value.of_fields([("note", note)])
  expect take_apart(shape, value, :anything) == Flat { basics: [note] }
  expect put_together(shape, Flat { basics: [note] }) == value
}

test "a value that doesn't fit is refused, with the place" {
  nothing = Value.optional(none)
  cash = Value.case("cash", Value.unit())
  extra = Value.case("cash", Value.of_fields([("tip", :basic("1"))]))
  expect misfit_of(order_with(nothing, cash)) == "fits"
  expect misfit_of(cash) == "(top) should be a record"
  expect misfit_of(Value.unit()) == "id is missing"
  expect misfit_of(order_with(cash, cash)) == "note should be an optional"
  expect misfit_of(order_with(:optional(cash), cash)) == "note.some should be a basic value"
  expect misfit_of(order_with(nothing, nothing)) == "paid should be a case of a variant"
  expect misfit_of(order_with(nothing, extra)) == "paid.cash.tip isn't a field of the type"
  expect misfit_of(order_with(nothing, :case("iou", Value.unit())))
    == "paid.iou isn't a case of the type"
}
