import shapes { parse, same_case, same_field }
import ./naming { Naming }
import ./shape { place_text }

// The kept fields of the left type, and then of the right.
fn kept(left: Str, right: Str, hints: [Hint] = [], naming: Naming = :exact) -> Text {
  places = kept_places(
    Both { left: Outline(parse(left), naming), right: Outline(parse(right), naming) },
    hints,
  )
  "{listed(places.left)} / {listed(places.right)}"
}

fn listed(places: Set<Place>) -> Text { places.map(place => place_text(place)).sorted().join(" ") }

test "an optional or a variant is kept if an alike field has its name, anywhere" {
  expect kept(`{ a: T?, b: <x | y: { p: T, q: U }> }`, `<k: { b: <y: { q: U, p: T } | x>, a: T? }>`)
    == "a b / k.a k.b"

  expect kept(`{ a: T? }`, each(`{ a: U? }`, `{ a: <none | some: T> }`, "<a: T?>", "T?")) == " / "
  expect kept(`{ a: T, b: { c: U }, d: <e: <>> }`, `{ a: T, b: { c: U }, d: <e: <>> }`) == " / "
}

test "two fields look renamed if the opposite type has neither's name, even inside a kept field" {
  expect kept(`{ a: T?, b: T? }`, `{ z: T? }`) == "a b / z"
  expect kept(`{ a: T? }`, `{ z: T?, k: <a | b> }`) == "a / z"
  expect kept(`{ a: T? }`, `{ z: T?, a: U }`) == " / "
  expect kept(`{ a: T?, k: { a: U }? }`, `{ z: T?, k: { a: U }? }`) == "k / k"
}

test "a field inside a kept field is no partner, but one inside any other may be" {
  expect kept(`{ a: T?, k: { a: T? }? }`, `{ k: { a: T? }? }`) == "k / k"
  expect kept(`{ k: { a: T? }? }`, `{ k: { a: T?, b: U }? }`) == "k.some.a / k.some.a"
}

test "a field hint makes alike fields partners, and rules out any others that it pairs" {
  (left, right) = (`{ a: T?, b: U }`, `{ b: T?, a: U }`)
  expect kept(left, right) == " / "
  expect kept(left, right, [same_field("a", "b")]) == "a / b"
  expect kept(left, right, [same_field("a", "b"), same_case("b", "b.some")]) == " / "

  mixed = `{ a: T?, b: U?, k: <c: T?> }`
  expect kept(mixed, mixed, [same_field("a", "b")]) == "k / k"
  expect kept(mixed, mixed, [same_field("a", "k.c")]) == "b / b"
}

test "a hint that names a place inside a field rules it out, but not the fields inside it" {
  nested = `{ k: <x: { a: T? } | y>, b: T? }`
  expect kept(nested, nested, [same_case("k.y", "k.y")]) == "b k.x.a / b k.x.a"
  expect kept(nested, nested, [same_field("k.x.a", "k.x.a")]) == "b k.x.a / b k.x.a"
  expect kept(nested, nested, [same_case("k.y", "b")]) == "b k.x.a / b k.x.a"
}

test "a place that doesn't exist rules out nothing" {
  one = `{ a: T? }`
  expect kept(one, one, [same_field(each("z", "a.z"), "a")]) == "a / a"
}

test "with style ignored, a namesake in another style is a partner, and doesn't look renamed" {
  (left, right) = (`{ nick_name: T?, a: T? }`, `{ nickName: T?, a: T? }`)
  expect kept(left, right, naming: :any_style) == "a nick_name / a nickName"

  expect kept(`{ nick_name: T? }`, `{ z: T?, nickName: U }`) == "nick_name / z"
  expect kept(`{ nick_name: T? }`, `{ z: T?, nickName: U }`, naming: :any_style) == " / "
}

test "with style ignored, alike types still have to be spelled the same" {
  expect kept(`{ a: <on_hold | done> }`, `{ a: <OnHold | done> }`, naming: :any_style) == " / "
  expect kept(`{ a: { b: T? }? }`, `{ A: { B: T? }? }`, naming: :any_style) == "a.some.b / A.some.B"
}

test "a field isn't kept, or a partner, if the other type has just unlike fields in its place" {
  expect kept(`{ a: T?, g: { a: U? } }`, `{ a: U?, g: { a: T? } }`) == " / "
  expect kept(`{ a: T?, g: { a: T? } }`, `{ a: T?, g: { a: T } }`) == "a / a"
  expect kept(`{ g: { a: T? } }`, `{ g: { a: T }, h: { a: T? } }`) == " / "
  expect kept(`{ g: { a: T? } }`, `{ g: <a: T>, h: { a: T? } }`) == "g.a / h.a"
}

test "that place leaves out an optional's some, but not a case of that name" {
  left = `{ g: { a: T? } }`
  expect kept(left, `{ g: { a: T }?, a: T? }`) == " / "
  expect kept(left, `{ g: <none | some: { a: T }>, a: T? }`) == "g.a / a"
}

test "that place ignores style if asked, and any alike field there will do" {
  (left, right) = (`{ g: { a: T? } }`, `{ G: { a: T }, a: T? }`)
  expect kept(left, right) == "g.a / a"
  expect kept(left, right, naming: :any_style) == " / "
  expect kept(`{ a: T? }`, `{ a: T, A: T? }`, naming: :any_style) == "a / A"
}
