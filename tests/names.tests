// How names pair fields and cases. pitfalls/ has the tests of names that would mislead.
import shapes { compare, parse, same_field }
import ./helpers/answers { has_rule, outcome }
import ./helpers/maker { Maker }
import ./helpers/parts { choices, contents }
import ./helpers/trials { is_small }
import ./models/values { samples }

test "fields are paired by name, and not by position" {
  expect outcome(`{ a: T, b: T }`, `{ b: T, a: T }`) == "[] => [], b -> b, a -> a"
}

test "one renamed field leaves no choice, but two do" {
  expect outcome(`{ a: T, b: T }`, `{ y: T, a: T }`) == "[] => [], b -> y, a -> a"
  expect outcome(`{ a: T, b: T, c: T }`, `{ a: T, y: T, z: T }`)
    == "ambiguous: fields b, c could each be any of y, z"
}

test "a field keeps its name when it moves to another group" {
  expect outcome(`{ g: { x: T }, z: T }`, `{ x: T, g: { z: T } }`) == "[] => [], g.x -> x, z -> g.z"
}

test "groups tell apart fields of the same name" {
  expect outcome(`{ from: { x: T }, to: { x: T } }`, `{ trip: { to: { x: T }, from: { x: T } } }`)
    == "[] => [], to.x -> trip.to.x, from.x -> trip.from.x"

  by_place = `{ p: { x: T, y: T }, q: { x: T, y: T } }`
  expect outcome(by_place, `{ x: { p: T, q: T }, y: { p: T, q: T } }`)
    == "[] => [], p.x -> x.p, q.x -> x.q, p.y -> y.p, q.y -> y.q"
}

test "how often a group's name is repeated tells fields apart" {
  chain = `{ up: { x: T, up: { x: T } } }`
  expect outcome(chain, "\{ g: {chain} }") == "[] => [], up.x -> g.up.x, up.up.x -> g.up.up.x"
}

test "a field keeps its name when its group gets a new one" {
  expect outcome(`{ p: { x: T }, q: { y: T } }`, `{ r: { y: T }, s: { x: T } }`)
    == "[] => [], q.y -> r.y, p.x -> s.x"
}

test "two renamed fields are a tie, whatever their type" {
  field_type = each("T", "T?", `{}?`, "<yes | no>", `{ x: T, y: U }`, "<p: T | q: U>")
  left = `{ a: X, b: X }`.replace("X", field_type)
  expect compare(parse(left), parse(`{ c: X, d: X }`.replace("X", field_type))) is :ambiguous(_)
}

test "being optional isn't a name" {
  expect outcome(`{ a: T?, b: T }`, `{ x: T?, y: T }`)
    == "ambiguous: fields a.some, b could each be any of x.some, y"
}

test "cases are paired by name, in preference to the names of their fields" {
  expect outcome(`{ k: <a: { x: T } | b: { y: T }> }`, `<b: { x: T } | a: { y: T }>`)
    == "[k.a] => [a], k.a.x -> a.y; [k.b] => [b], k.b.y -> b.x"
}

test "renamed cases are paired by the names of their fields" {
  contact = `<neither | one: { work: T } | other: { home: T } | both: { work: T, home: T }>`
  expect has_rule(
    `{ home: T?, work: T? }`,
    contact,
    "[home.some, work.none] => [other], home.some -> other.home",
  )
}

test "flags keep their own values when they're regrouped" {
  expect has_rule(
    `{ g: { a: <y | n> }, b: <y | n> }`,
    `{ g: { b: <n | y> }, a: <n | y> }`,
    "[g.a.y, b.n] => [g.b.n, a.y]",
  )

  grid = `{ p: { a: <y | n>, b: <y | n> }, q: { a: <y | n>, b: <y | n> } }`
  expect has_rule(
    grid,
    "\{ w: {grid} }",
    "[p.a.y, p.b.n, q.a.n, q.b.y] => [w.p.a.y, w.p.b.n, w.q.a.n, w.q.b.y]",
  )
}

test "a variant can be factored out of another, either way round" {
  expect has_rule(
    `{ a: <y | n>, b: <y | n> }`,
    `<y: { b: <y | n> } | n: { b: <y | n> }>`,
    "[a.y, b.n] => [y, y.b.n]",
  )

  expect has_rule("<a: <p | q> | b: <p | q>>", "<p: <a | b> | q: <a | b>>", "[a, a.q] => [q, q.a]")
}

test "names single out the case that has no counterpart" {
  expect outcome("<red | green>", "<green | blue | red>") == "different: only on the right: [blue]"
}

test "a choice goes first by its whole place" {
  both = `{ a: { b: { k: <y | n> } }, b: { a: { k: <y | n> } } }`
  expect has_rule(both, both, "[a.b.k.y, b.a.k.n] => [a.b.k.y, b.a.k.n]")
}

test "for a choice, the names in its place that both types use come before its field's own name" {
  left = `{ a: { b: <y | n> }, w: { a: <y | n> } }`
  right = `{ b: { a: <y | n> }, v: { b: <y | n> } }`
  expect has_rule(left, right, "[a.b.y, w.a.n] => [b.a.y, v.b.n]")
}

test "a name that every candidate on one side has says nothing" {
  expect outcome(`{ a: { b: T }, w: { a: T } }`, `{ b: { a: T }, v: { b: T } }`)
    == "[] => [], w.a -> b.a, a.b -> v.b"
}

test "own names settle nothing if some have no namesake" {
  field_type = each("T", "<y | n>")
  left = `{ g: { x: X }, y: X }`.replace("X", field_type)
  right = `{ x: X, g: { z: X } }`.replace("X", field_type)
  expect compare(parse(left), parse(right)) is :ambiguous(_)
}

test "a choice's name alone comes before the names of the fields beside it" {
  expect has_rule(
    `<p: { k: <a>, x: T, j: {} } | q: { k: <b>, y: T }>`,
    `<r: { j: <b>, x: T, k: {} } | s: { j: <a>, y: T }>`,
    "[p, p.k.a] => [s, s.j.a], p.x -> s.y",
  )
}

test "an optional that moves past a group keeps its value when the other is absent" {
  expect has_rule(
    `{ contact: { email: T }?, phone: T? }`,
    `{ email: T?, details: { phone: T }? }`,
    "[contact.some, phone.none] => [email.some, details.none], contact.some.email -> email.some",
  )

  expect has_rule(
    `{ a: { b: T }?, b: { a: T }? }`,
    `{ a: { b: T? }, b: { a: T? } }`,
    "[a.some, b.none] => [a.b.some, b.a.none], a.some.b -> a.b.some",
  )
}

test "being optional doesn't overrule a field's name, or a hint" {
  (left, right) = (`{ a: T?, b: <x: T | y> }`, `{ a: <p: T | q>, b: T? }`)
  rule = "[a.some, b.y] => [a.p, b.none], a.some -> a.p"
  expect has_rule(left, right, rule)

  (other, hint) = (left.replace("a", "c").replace("b", "d"), same_field("c.some", "a.p"))
  expect has_rule(other, right, "[c.some, d.y] => [a.p, b.none], c.some -> a.p", [hint])
}

test "renamed choices that hold nothing go by their groups, and last by being optional" {
  (left, right) = (`{ g: { a: {}? }, h: { b: {}? } }`, `{ h: { d: {}? }, g: { c: {}? } }`)
  expect has_rule(left, right, "[g.a.some, h.b.none] => [h.d.none, g.c.some]")
  expect has_rule(`{ g: { a: {}? } }`, `{ b: {}?, g: {} }`, "[g.a.some] => [b.some]")
}

test "one flag can be factored out of several" {
  flags = "a: <y | n>, b: <y | n>"
  right = "<y: \{ {flags} } | n: \{ {flags} }>"
  expect has_rule("\{ {flags}, k: <y | n> }", right, "[a.y, b.n, k.n] => [n, n.a.y, n.b.n]")
}

test "with unique names, reshaping needs no hints, and each value keeps its names" (seed: u64) {
  var maker = Maker(seed, has_unique_names: true)
  left = maker.shape(3)
  if not is_small(left) { return }
  :same(plans) = compare(left, maker.reshaped(left)) else panic("it should be the same")
  for value in samples(left) {
    converted = plans.forward.convert(value)
    for (text, place) in contents(converted) {
      expect Set.of(place.split('.').list())
        .has_all(Set.of(text.cut('@').1?.split('.').list() else []))
    }

    chosen = choices(converted).map(place => copy place.cut_last('.').1 else "")
    expect choices(value).all(place => chosen.has(place.cut_last('.').1 else ""))
  }
}
