// Which hint is refused and why, and how a refusal shows a place.
import shapes { Hint, Place, Shape, Value, compare, parse, same_case, same_field }
import ./helpers/answers { disagree, impossible, outcome }
import ./helpers/builders { record_of }
import ./helpers/maker { Maker, any_of }
import ./helpers/parts { renamed }
import ./models/field_hints { could_follow }
import ./models/values { samples }

test "a hint that names no part is refused" {
  expect outcome("<a | b>", "<x | y>", [same_case("a", "x"), same_case("b", "y.z")])
    == "hints[1] can't be followed: the right type has no y.z"
}

test "the first hint that can't hold is the one that's blamed" {
  refusal = "hints[1] can't be followed: it contradicts the basic types or an earlier hint"
  second = each(same_case("a", "y"), same_case("b", "z"), same_case("b", ""))
  hints = [same_case("a", "x"), second, same_case("c", "z")]
  expect outcome("<a | b | c: T>", "<x | y | z: T>", hints) == refusal
}

test "a hint that the basic types or other hints rule out is refused" {
  (left, right) = (`{ a: T, b: T, c: U }`, `{ g: { x: T, y: T }, z: U }`)
  expect outcome(left, right, [same_field("a", "z")]) == "hints[0] {impossible}"
  expect outcome(left, right, [same_field("a", "g")]) == "hints[0] {impossible}"
  expect outcome(left, right, [
    same_field("a", "g.x"),
    same_field("b", "g.x"),
    same_field("c", "z"),
  ]) == "hints[1] {impossible}"

  expect outcome(left, right, [same_field("d", "z")])
    == "hints[0] can't be followed: the left type has no d"
}

test "a hint whose parts never meet is refused, until a case hint brings them together" {
  both = `<a: { x: T } | b: { x: T }>`
  expect outcome(both, both, [same_field("a.x", "b.x")]) == "hints[0] {disagree}"
  expect outcome(both, both, [same_field("a.x", "b.x"), same_case("a", "b")])
    == "[a] => [b], a.x -> b.x; [b] => [a], b.x -> a.x"
}

test "a hint about two optionals' contents is refused if those never meet" {
  expect outcome("<>?", "<>?", [same_field("some", "some")]) == "hints[0] {disagree}"
  expect outcome(`{}?`, `{}?`, [same_field("some", "some"), same_case("some", "none")])
    == "hints[0] {disagree}"
}

test "a hint is refused if the choice in one part doesn't go to the other" {
  both = `{ two: <y | n>, three: <r | g | b> }`
  expect outcome(both, both, [same_field("two", "three")]) == "hints[0] {disagree}"
}

test "the first hint that can't be followed is blamed, whatever the order of the cases" {
  left = `{ a: T, k: X }`.replace("X", each("<p | q>", "<q | p>"))
  right = each(`<p: { x: T } | q: { x: T }>`, `<q: { x: T } | p: { x: T }>`)
  expect outcome(left, right, [same_field("k.p", "p"), same_field("k.q", "q")])
    == "hints[0] {impossible}"

  expect outcome(left, right, [same_field("k.p", "q"), same_field("k.q", "q")])
    == "hints[0] {disagree}"
}

test "a hint that's wrong in two ways gets the same reason, whatever the order of the cases" {
  both = `{ one: X, k: <y | n> }`.replace("X", each("<a | b | c: T>", "<c: T | a | b>"))
  expect outcome(both, both, [same_field("one", "k")]) == "hints[0] {impossible}"
}

test "a hint about a variant or an optional is still impossible if no case hint could mend it" {
  left = `{ a: T?, b: X, k: <p | q> }`
  right = `<p: { a: T?, b: X } | q: { a: T?, b: X }>`
  other = each("U?", "<x: T | y | z>", "<x: T | y: T>")
  expect outcome(left.replace("X", other), right.replace("X", other), [same_field("a", "p.b")])
    == "hints[0] {impossible}"

  pair = `{ a: T?, b: T? }`
  earlier = each(same_case("a.some", "a.some"), same_field("b", "b"))
  expect outcome(pair, pair, [earlier, same_field("a", "b")]) == "hints[1] {impossible}"
}

test "a good hint isn't blamed when it only fails because a later one is impossible" {
  both = `{ a: T?, b: T?, c: U?, d: V? }`
  later = each(same_field("a", "a"), same_field("c", "d"))
  expect outcome(both, both, [same_field("a", "b"), later]) == "hints[1] {impossible}"
}

fn hintable_places(shape: Shape) -> List<Place> {
  members: List<(Text, Shape)> = match shape {
    :basic(_) => []
    :optional(inner) => [("some", inner)]
    :record(inner) | :variant(inner) => inner.into_list()
  }

  members.flat_map(((name, inner)) => {
    var places: List<Place> = [[]]
    places.append(hintable_places(inner))
    places.map(place => [copy name] + place)
  })
}

// A caller who's told that a hint is impossible gives it up.
test "a field hint that some pairing of the cases follows is never called impossible" (seed: u64) {
  var maker = Maker(seed)
  for _ in 0..10 {
    left = maker.shape()
    right = renamed(maker.reshaped(left), name => if name == "a" { "z" } else { name })
    (left_places, right_places) = (hintable_places(left), hintable_places(right))
    if samples(left).size > 8 or left_places.is_empty() or right_places.is_empty() { continue }
    for _ in 0..10 {
      (from, to) = (any_of(edit maker, left_places), any_of(edit maker, right_places))
      _ = compare(left, right, [:field(from, to)]) catch bad {
        if could_follow(left, right, from, to) { expect bad.problem is :cases_disagree }

        continue
      }
    }
  }
}

test "an empty name is shown when a hint is refused" {
  expect outcome(`{ a: T }`, `{ a: T }`, [same_field("", "a")])
    == `hints[0] can't be followed: the left type has no ""`
}

// Every place of up to three names that are x or empty, with how it should be shown.
fn any_place() -> (Place, Text) {
  var place: Place = [], shown = List<Text>()
  for _ in 0..each(1..4) {
    is_empty = each(true, false)
    place.push(if is_empty { "" } else { "x" })
    shown.push(if is_empty { `""` } else { "x" })
  }

  (place, shown.join("."))
}

test "a hint's refusal shows every name of the place that's missing" {
  (place, shown) = any_place()
  (side, hint) = each(
    ("left", Hint.field(place, ["a"])),
    ("right", Hint.field(["a"], place)),
    ("left", Hint.case([place], [["a"]])),
    ("right", Hint.case([["a"]], [place])),
  )

  expect outcome("<a>", "<a>", [hint])
    == "hints[0] can't be followed: the {side} type has no {shown}"
}

test "a value's refusal shows every name of the place that doesn't fit" {
  (place, shown) = any_place()
  var shape = Shape.basic("T"), value = Value.unit()
  for name in reverse place {
    shape = record_of([(copy name, shape)])
    value = Value.of_fields([(copy name, value)])
  }

  :same(plans) = compare(shape, parse("T")) else panic("they should be the same")
  refusal = "{plans.forward.convert(value)}" catch misfit { "{misfit}" }
  expect refusal == "{shown} should be a basic value"
}
