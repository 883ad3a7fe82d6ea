import ./notation { parse }

fn folded_texts(left: Shape, right: Shape) -> (Text, Text) {
  folded = fold_both(left, right, [], :exact) else panic("a field should be kept")
  (type_text(folded.left), type_text(folded.right))
}

test "kept fields of alike types get one basic type" {
  left = parse(`{ a: <y | n>, b: { c: T? }?, d: U }`)
  expect folded_texts(left, parse(`{ a: <n | y>, c: T? }`))
    == (`{ a: "<n | y>", b: { c: "T?" }?, d: U }`, `{ a: "<n | y>", c: "T?" }`)
}

test "a stand-in never has the name of a real basic type" {
  real = Shape.record(Map.of_pairs([("a", parse("T?")), ("b", :basic("T?"))]))
  expect folded_texts(parse(`{ a: T? }`), real) == (`{ a: "(T?)" }`, `{ a: "(T?)", b: "T?" }`)
}

expect fold_both(parse(`{ a: T? }`), parse(`{ a: U? }`), [], :exact) is none
