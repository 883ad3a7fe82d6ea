expect "{Value.optional(Value.unit())} {Value.optional(none)}" == `some({}) none`

test "records are equal whatever the order of their fields" {
  (a, b) = (Value.basic("1"), Value.basic("2"))
  expect Value.of_fields([("a", a), ("b", b)]) == Value.of_fields([("b", b), ("a", a)])
  expect Value.of_fields([("a", a), ("b", b)]) != Value.of_fields([("a", b), ("b", a)])
}
