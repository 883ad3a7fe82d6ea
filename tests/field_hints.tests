import random
import shapes { Hint, Shape, Value, compare, parse, same_case, same_field }
import ./helpers/answers { disagree, has_rule, impossible, outcome }
import ./helpers/builders { record_of, wide }

test "a hint settles a tie between fields, and overrules names" {
  expect outcome(`{ a: T, b: T }`, `{ x: T, y: T }`, [same_field("a", "y")])
    == "[] => [], b -> x, a -> y"

  expect outcome(`{ a: T, b: T, c: T }`, `{ a: T, b: T, c: T }`, [same_field("a", "b")])
    == "[] => [], b -> a, a -> b, c -> c"
}

test "a hint about a group covers its fields" {
  left = `{ billing: { city: T, zip: T }, shipping: { city: T, zip: T } }`
  right = `{ to: { zip: T, city: T }, payer: { zip: T, city: T } }`
  expect outcome(left, right, [same_field("billing", "payer")])
    == "[] => [], shipping.zip -> to.zip, shipping.city -> to.city, "
      + "billing.zip -> payer.zip, billing.city -> payer.city"
}

test "a hint about a variant or an optional covers its choices" {
  flags = `{ a: <y | n>, b: <y | n> }`
  expect outcome(flags, flags, [same_field("a", "b")])
    == "[a.n, b.n] => [a.n, b.n]; [a.n, b.y] => [a.y, b.n]; "
      + "[a.y, b.n] => [a.n, b.y]; [a.y, b.y] => [a.y, b.y]"

  hint = each(same_field("a", "b"), same_field("a.some", "b.some"))
  pair = `{ a: T?, b: T? }`
  expect has_rule(pair, pair, "[a.some, b.none] => [a.none, b.some], a.some -> b.some", [hint])
}

test "a shared field takes a hint for each case that repeats it" {
  left = `{ a: T, b: T, k: <p | q> }`
  right = `<p: { x: T, y: T } | q: { x: T, y: T }>`
  expect outcome(left, right, [same_field("a", "p.x")])
    == "ambiguous: fields a, b could each be any of q.x, q.y"

  expect outcome(left, right, [same_field("a", "p.x"), same_field("a", "q.y")])
    == "[k.p] => [p], a -> p.x, b -> p.y; [k.q] => [q], b -> q.x, a -> q.y"

  hints = [same_field("a", "p.x"), same_field("a", "q.y")]
  (left_flags, right_flags) = (left.replace("T", "<t | f>"), right.replace("T", "<t | f>"))
  expect has_rule(left_flags, right_flags, "[a.t, b.f, k.q] => [q, q.x.f, q.y.t]", hints)
}

test "a hint about a shared optional overrules its name in each case that repeats it" {
  left = `{ a: T?, b: T?, k: <p | q> }`
  right = `<p: { a: T?, b: T? } | q: { a: T?, b: T? }>`
  inside = each("", ".some")
  hints = ["p", "q"].map(case => same_field("a{inside}", "{case}.b{inside}"))
  rule = "[a.some, b.none, k.p] => [p, p.a.none, p.b.some], a.some -> p.b.some"
  expect has_rule(left, right, rule, hints)
}

test "a field hint pairs the cases that nothing else does" {
  expect outcome(`<a: { x: T } | b: { y: T }>`, `<c: { u: T } | d: { v: T }>`, [
    same_field("a.x", "d.v"),
  ]) == "[a] => [d], a.x -> d.v; [b] => [c], b.y -> c.u"
}

test "hints for some pairs of cases don't change how the others are paired" {
  field_type = each("T", "<t | f>")
  left = `<p: { f: X, g: X, k: <a | b> } | q: { f: X, g: X, k: <a | b> }>`.replace("X", field_type)
  right = `<a: { x: X, y: X, k: <p | q> } | b: { x: X, y: X, k: <p | q> }>`.replace("X", field_type)
  expect outcome(left, right, [same_field("p.f", "a.x"), same_field("q.f", "b.x")])
    .starts_with("ambiguous")
}

test "a hint that the basic types or other hints rule out is refused" {
  (left, right) = (`{ a: T, b: T, c: U }`, `{ g: { x: T, y: T }, z: U }`)
  expect outcome(left, right, [same_field("a", "z")]) == "hints[0] {impossible}"
  expect outcome(left, right, [same_field("a", "g")]) == "hints[0] {impossible}"
  expect outcome(left, right, [
    same_field("a", "g.x"),
    same_field("b", "g.x"),
    same_field("c", "z"),
  ]) == "hints[1] {impossible}"

  expect outcome(left, right, [same_field("d", "z")])
    == "hints[0] can't be followed: the left type has no d"
}

test "a hint whose parts never meet is refused, until a case hint brings them together" {
  both = `<a: { x: T } | b: { x: T }>`
  expect outcome(both, both, [same_field("a.x", "b.x")]) == "hints[0] {disagree}"
  expect outcome(both, both, [same_field("a.x", "b.x"), same_case("a", "b")])
    == "[a] => [b], a.x -> b.x; [b] => [a], b.x -> a.x"
}

test "a hint about two optionals' contents is refused if those never meet" {
  expect outcome("<>?", "<>?", [same_field("some", "some")]) == "hints[0] {disagree}"
  expect outcome(`{}?`, `{}?`, [same_field("some", "some"), same_case("some", "none")])
    == "hints[0] {disagree}"
}

test "a hint is refused if the choice in one part doesn't go to the other" {
  both = `{ two: <y | n>, three: <r | g | b> }`
  expect outcome(both, both, [same_field("two", "three")]) == "hints[0] {disagree}"
}

test "the first hint that can't be followed is blamed, whatever the order of the cases" {
  left = `{ a: T, k: X }`.replace("X", each("<p | q>", "<q | p>"))
  right = each(`<p: { x: T } | q: { x: T }>`, `<q: { x: T } | p: { x: T }>`)
  expect outcome(left, right, [same_field("k.p", "p"), same_field("k.q", "q")])
    == "hints[0] {impossible}"

  expect outcome(left, right, [same_field("k.p", "q"), same_field("k.q", "q")])
    == "hints[0] {disagree}"
}

test "a hint that's wrong in two ways gets the same reason, whatever the order of the cases" {
  both = `{ one: X, k: <y | n> }`.replace("X", each("<a | b | c: T>", "<c: T | a | b>"))
  expect outcome(both, both, [same_field("one", "k")]) == "hints[0] {impossible}"
}

test "a name with a dot in it can be given as a place" {
  left = record_of([("a.b", Shape.basic("T")), ("c", :basic("T"))])
  hint = Hint.field(["a.b"], ["y"])
  expect compare(left, parse(`{ x: T, y: T }`), [hint]) is :same(_)
}

test "hints that put a record's fields in any order are accepted" (seed: u64) {
  var rng = random.new(seed), targets = List.filled_by(6, n => n)
  rng.shuffle(edit targets)
  hints = List.filled_by(6, n => same_field("f{n}", "f{targets[n]}"))
  :same(plans) =
    compare(parse(wide(6, "T")), parse(wide(6, "T")), hints) else panic("no tie is left")
  before = Value.of_fields(List.filled_by(6, n => ("f{n}", Value.basic("{n}"))))
  after = Value.of_fields(List.filled_by(6, n => ("f{targets[n]}", Value.basic("{n}"))))
  expect plans.forward.convert(before) == after
  expect plans.backward.convert(after) == before
}

test "a hint about a variant or an optional is still impossible if no case hint could mend it" {
  left = `{ a: T?, b: X, k: <p | q> }`
  right = `<p: { a: T?, b: X } | q: { a: T?, b: X }>`
  other = each("U?", "<x: T | y | z>", "<x: T | y: T>")
  expect outcome(left.replace("X", other), right.replace("X", other), [same_field("a", "p.b")])
    == "hints[0] {impossible}"

  pair = `{ a: T?, b: T? }`
  earlier = each(same_case("a.some", "a.some"), same_field("b", "b"))
  expect outcome(pair, pair, [earlier, same_field("a", "b")]) == "hints[1] {impossible}"
}

test "a good hint isn't blamed when it only fails because a later one is impossible" {
  both = `{ a: T?, b: T?, c: U?, d: V? }`
  later = each(same_field("a", "a"), same_field("c", "d"))
  expect outcome(both, both, [same_field("a", "b"), later]) == "hints[1] {impossible}"
}
