import ./notation { parse }
import ./shape { place_text }
import ./size { expanded_size }

fn rows_of(text: Str) -> List<Text> {
  outline = Outline(parse(text), :exact)
  outline.expand().map(row => row[1..].map(id => place_text(outline.place(id))).join(" "))
}

fn optionals(count: Int) -> Text {
  var fields = ""
  for n in 0..count { fields.add("f{n}: T?, ") }
  fields
}

test "a shared field goes into every case" {
  expect rows_of(`{ id: Id, k: <a | b: T?> }`)
    == ["id k k.a", "id k k.b k.b.none", "id k k.b k.b.some"]
}

test "a case that has no values is left out" {
  expect rows_of("<>").is_empty()
  expect rows_of(`<a: { x: T, y: <> } | b>`) == ["b"]
  expect rows_of("<>?") == ["none"]
}

test "the measured size is the size of the list" {
  shape = parse(each("T", "<>", `{}`, "T??", `{ a: <x | y: T?>, b: { c: U?, d: <>? }, e: T }`))
  expect expanded_size(shape) == Outline(shape, :exact).expand().sum(row => row.size)
}

test "a size that doesn't fit in an Int stops at the largest" {
  expect expanded_size(parse("\{ {optionals(200)} }")) == Int.max_value()
}

test "a huge record is never expanded if its last field has no values" {
  text = "<gone: \{ {optionals(200)} last: <> } | kept>"
  expect expanded_size(parse(text)) == 2
  expect rows_of(text) == ["kept"]
}
