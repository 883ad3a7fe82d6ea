test "it reads each kind of type" {
  paid = Shape.variant(Map.of_pairs([("card", Shape.basic("Number")), ("cash", Shape.unit())]))
  expect parse(`{ note: Text?, paid: <card: Number | cash> }`)
    == :record(Map.of_pairs([("note", Shape.optional(:basic("Text"))), ("paid", paid)]))
}

expect parse("\{}") == Shape.unit()
expect parse("<>") == :variant(Map())
expect parse("T??") == :optional(:optional(:basic("T")))
expect parse("\{ a: T, // why\n b: U, }") == parse(`{b:U,a:T}`)

test "a repeated name is refused" {
  expect parse(`{ a: T, a: U }`) fails scan.ParseError { column: 9, .. }
  expect parse("<a | a>") fails scan.ParseError { message: "the name a is used twice", .. }
}

test "malformed text is refused" {
  text = each("", `{ a }`, `{ a: T`, `{ a: T b: U }`, "<a, b>", "T U", "?", `{,}`, "<a:>")
  expect parse(text) fails scan.ParseError { .. }
}

test "brackets and question marks both count toward the nesting" {
  expect parse("<a:".repeat(999) + "T" + ">".repeat(999)) is :variant(_)
  expect parse("T" + "?".repeat(999)) is :optional(_)
  expect parse("<a:".repeat(1_000) + "T" + ">".repeat(1_000)) fails scan.ParseError { .. }
  expect parse("T" + "?".repeat(1_000)) fails scan.ParseError { .. }
  expect parse("<a:".repeat(500) + "T" + ">?".repeat(500)) fails scan.ParseError { .. }
}

test "no text makes it panic" (text: Text) {
  _ = parse(text) catch _ { return }
}

test "a type is written in alphabetical order, as parse reads it" {
  shape = parse(`{ paid: <cash: {} | card: { n: N }>, b: {}?, a: <>, c: {} }`)
  expect type_text(shape) == `{ a: <>, b: {}?, c: {}, paid: <card: { n: N } | cash> }`
  expect parse(type_text(shape)) == shape
}

test "a name that parse wouldn't read is quoted" {
  expect type_text(:variant(Map.of_pairs([("", Shape.basic("T?"))]))) == `<"": "T?">`
}
