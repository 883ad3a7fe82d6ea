// A field hint pairs its two parts, and comes before names. refusals.tests has the wrong ones.
import random
import shapes { Hint, Shape, Value, compare, parse, same_case, same_field }
import ./helpers/answers { disagree, has_rule, outcome }
import ./helpers/builders { bare, record_of, wide }
import ./helpers/maker { Maker, any_of }
import ./helpers/parts { part_at }
import ./models/values { samples }

test "a hint settles a tie between fields, and overrules names" {
  expect outcome(`{ a: T, b: T }`, `{ x: T, y: T }`, [same_field("a", "y")])
    == "[] => [], b -> x, a -> y"

  expect outcome(`{ a: T, b: T, c: T }`, `{ a: T, b: T, c: T }`, [same_field("a", "b")])
    == "[] => [], b -> a, a -> b, c -> c"
}

test "a hint about a group covers its fields" {
  left = `{ billing: { city: T, zip: T }, shipping: { city: T, zip: T } }`
  right = `{ to: { zip: T, city: T }, payer: { zip: T, city: T } }`
  expect outcome(left, right, [same_field("billing", "payer")])
    == "[] => [], shipping.zip -> to.zip, shipping.city -> to.city, "
      + "billing.zip -> payer.zip, billing.city -> payer.city"
}

test "a hint about a variant or an optional covers its choices" {
  flags = `{ a: <y | n>, b: <y | n> }`
  expect outcome(flags, flags, [same_field("a", "b")])
    == "[a.n, b.n] => [a.n, b.n]; [a.n, b.y] => [a.y, b.n]; "
      + "[a.y, b.n] => [a.n, b.y]; [a.y, b.y] => [a.y, b.y]"

  hint = each(same_field("a", "b"), same_field("a.some", "b.some"))
  pair = `{ a: T?, b: T? }`
  expect has_rule(pair, pair, "[a.some, b.none] => [a.none, b.some], a.some -> b.some", [hint])
}

test "a shared field takes a hint for each case that repeats it" {
  left = `{ a: T, b: T, k: <p | q> }`
  right = `<p: { x: T, y: T } | q: { x: T, y: T }>`
  expect outcome(left, right, [same_field("a", "p.x")])
    == "ambiguous: fields a, b could each be any of q.x, q.y"

  expect outcome(left, right, [same_field("a", "p.x"), same_field("a", "q.y")])
    == "[k.p] => [p], a -> p.x, b -> p.y; [k.q] => [q], b -> q.x, a -> q.y"

  hints = [same_field("a", "p.x"), same_field("a", "q.y")]
  (left_flags, right_flags) = (left.replace("T", "<t | f>"), right.replace("T", "<t | f>"))
  expect has_rule(left_flags, right_flags, "[a.t, b.f, k.q] => [q, q.x.f, q.y.t]", hints)
}

test "a hint about a shared optional overrules its name in each case that repeats it" {
  left = `{ a: T?, b: T?, k: <p | q> }`
  right = `<p: { a: T?, b: T? } | q: { a: T?, b: T? }>`
  inside = each("", ".some")
  hints = ["p", "q"].map(case => same_field("a{inside}", "{case}.b{inside}"))
  rule = "[a.some, b.none, k.p] => [p, p.a.none, p.b.some], a.some -> p.b.some"
  expect has_rule(left, right, rule, hints)
}

test "a field hint pairs the cases that nothing else does" {
  expect outcome(`<a: { x: T } | b: { y: T }>`, `<c: { u: T } | d: { v: T }>`, [
    same_field("a.x", "d.v"),
  ]) == "[a] => [d], a.x -> d.v; [b] => [c], b.y -> c.u"
}

test "hints for some pairs of cases don't change how the others are paired" {
  field_type = each("T", "<t | f>")
  left = `<p: { f: X, g: X, k: <a | b> } | q: { f: X, g: X, k: <a | b> }>`.replace("X", field_type)
  right = `<a: { x: X, y: X, k: <p | q> } | b: { x: X, y: X, k: <p | q> }>`.replace("X", field_type)
  expect outcome(left, right, [same_field("p.f", "a.x"), same_field("q.f", "b.x")])
    .starts_with("ambiguous")
}

test "a name with a dot in it can be given as a place" {
  left = record_of([("a.b", Shape.basic("T")), ("c", :basic("T"))])
  hint = Hint.field(["a.b"], ["y"])
  expect compare(left, parse(`{ x: T, y: T }`), [hint]) is :same(_)
}

test "hints that put a record's fields in any order are accepted" (seed: u64) {
  var rng = random.new(seed), targets = List.filled_by(6, n => n)
  rng.shuffle(edit targets)
  hints = List.filled_by(6, n => same_field("f{n}", "f{targets[n]}"))
  :same(plans) =
    compare(parse(wide(6, "T")), parse(wide(6, "T")), hints) else panic("no tie is left")
  before = Value.of_fields(List.filled_by(6, n => ("f{n}", Value.basic("{n}"))))
  after = Value.of_fields(List.filled_by(6, n => ("f{targets[n]}", Value.basic("{n}"))))
  expect plans.forward.convert(before) == after
  expect plans.backward.convert(after) == before
}

// The cases that a hint's parts are in may have the same names as the cases inside those parts.
fn with_results(pattern: Str) -> Text { pattern.replace("R", "<ok: T | err>") }

test "hints exchange two fields whose cases are named like the cases around them" {
  left = parse(with_results(`{ status: <ok | err>, a: R, b: R }`))
  right = parse(with_results(`<ok: { a: R, b: R } | err: { a: R, b: R }>`))
  :same(plans) = compare(left, right, [same_field("a", "ok.b"), same_field("a", "err.b")])
    else panic("the hints leave no choice")

  (ok, err) = (Value.case("ok", :basic("1")), bare("err"))
  before = Value.of_fields([("status", err), ("a", ok), ("b", err)])
  expect plans.forward.convert(before) == :case("err", Value.of_fields([("a", err), ("b", ok)]))
}

test "where shared names still keep a hint from being followed, a case hint is asked for" {
  left = with_results(`{ status: <ok | err>, a: R, b: R }`)
  right = with_results(`<ok: { x: R, b: R } | err: { x: R, b: R }>`)
  hints = [same_field("a", "ok.b"), same_field("a", "err.b")]
  expect outcome(left, right, hints) == "hints[0] {disagree}"

  rule = "[status.err, a.ok, b.err] => [err, err.x.err, err.b.ok], a.ok -> err.b.ok"
  expect has_rule(left, right, rule, hints + [same_case("status.ok", "ok")])
}

test "one such hint exchanges the fields in its own case, and leaves the other alone" {
  left = with_results(`{ status: <ok | err>, a: R, b: R }`)
  right = with_results(`<ok: { a: R, b: R } | err: { a: R, b: R }>`)
  rule = each(
    "[status.ok, a.ok, b.err] => [ok, ok.a.err, ok.b.ok], a.ok -> ok.b.ok",
    "[status.err, a.ok, b.err] => [err, err.a.ok, err.b.err], a.ok -> err.a.ok",
  )

  expect has_rule(left, right, rule, [same_field("a", "ok.b")])
}

test "such a hint still doesn't overrule the names of the cases that its parts are in" {
  right = with_results(`<ok: { a: R, b: R } | err: { a: R, b: R }>`)
  expect outcome("\{ status: {right} }", right, [same_field("status.ok.a", "err.b")])
    == "hints[0] {disagree}"
}

const field_types: List<Text> = [
  "T",
  "T?",
  `{}?`,
  "T??",
  "<yes | no>",
  "<just: T | nothing>",
  `{ x: T?, y: U }`,
]

fn all_of_type(names: [Text], field: Shape) -> Map<Text, Shape> {
  Map.of(names, name => (copy name, copy field))
}

// The field that each one goes to.
fn random_targets(edit maker: Maker, names: [Text]) -> Map<Text, Text> {
  var unused = copy names
  Map.of(names, name => (copy name, unused.swap_remove(maker.below(unused.size))))
}

// Hints that send shared fields to other fields of their own type have to be followed in every
// case, however the names point.
fn expect_reordering_followed(seed: u64, all_cases: [Text], types: [Text]) {
  var maker = Maker(seed)
  all_names: List<Text> = ["a", "b", "c"]
  (names, cases) = (all_names[..2 + maker.below(2)], all_cases[..2 + maker.below(2)])
  field_type = any_of(edit maker, types)
  field = parse(field_type)
  var shared = all_of_type(names, field)
  shared["k"] = :variant(all_of_type(cases, Shape.unit()))
  beside = maker.shuffled(:record(shared))
  inside = maker.shuffled(:variant(all_of_type(cases, :record(all_of_type(names, field)))))

  // A tie would list an optional by its content.
  content: List<Text> = if field_type == "T?" and maker.below(2) == 0 { ["some"] } else { [] }
  targets = Map.of(cases, case => (copy case, random_targets(edit maker, names)))
  var there = List<Hint>(), back = List<Hint>()
  for case, target_of in targets {
    for name, target in target_of {
      (from, to): (List<Text>, List<Text>) = ([name] + content, [case, target] + content)
      there.push(:field(from, to))
      back.push(:field(to, from))
    }
  }

  :same(plans) = compare(beside, inside, there) else panic("the hints leave no choice")
  :same(swapped) = compare(inside, beside, back) else panic("the hints leave no choice")
  for value in samples(beside) {
    some(:case(case, _)) = part_at(value, ["k"]) else panic("k is a variant")
    expected = Value.case(case, Value.of_fields(targets[case].map((name, target) => {
      (copy target, part_at(value, [name]) else panic("it's a field"))
    })))

    expect plans.forward.convert(value) == expected
    expect swapped.backward.convert(value) == expected
  }
}

test "hints that reorder shared fields, differently in each case, are followed" (seed: u64) {
  expect_reordering_followed(seed, ["p", "q", "r"], field_types)
}

test "they're followed too if the cases are named like those inside the fields" (seed: u64) {
  results: List<Text> = ["<ok | err>", "<ok: T | err>", "<ok: T | err: T>", "<ok: T? | late>"]
  expect_reordering_followed(seed, ["ok", "err", "late"], results)
}
