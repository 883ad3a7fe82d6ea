// Runs types near the default size limit through the package, in each way that they can be large.
import shapes { Hint, Shape, Value, compare, parse, same_case, same_field }
import ./helpers { numbered, record, timed, variant }

// A value that takes the last case of every variant.
fn sample(shape: Shape, name: Str = "") -> Value {
  match shape {
    :basic(_) => :basic(name)
    :record(fields) => Value.of_fields(fields.map((key, field) => (copy key, sample(field, key))))
    :variant(cases) => :case(cases.key_at(cases.size - 1), sample(cases.value_at(cases.size - 1)))
    :optional(inner) => :optional(sample(inner, name))
  }
}

fn expect_same(title: Str, left: Str, right: Str, hints: [Hint] = []) {
  :same(plans) = timed(title, left, right, hints) else panic("{title}: not the same")
  value = sample(parse(left))
  if plans.backward.convert(plans.forward.convert(value)) != value { panic("{title}: changed") }
  if plans.forward.rules().is_empty() { panic("{title}: no rules") }
}

fn main() {
  optionals = record(14, "f#: T?")
  expect_same("14 optionals", optionals, "\{ group: {optionals} }")
  flags = record(14, "f#: <y | n>")
  flag_hints = List.filled_by(14, n => same_field("f{n}", "g{n}"))
  expect_same("14 renamed flags", flags, record(14, "g#: <y | n>"), flag_hints)

  fields = record(999_000, "f#: T")
  expect_same("999,000 fields", fields, "\{ group: {fields} }")
  cases = variant(330_000, "c#: T")
  expect_same("330,000 cases", cases, "\{ kind: {cases} }")

  field_hints = List.filled_by(50_000, n => same_field("f{n}", "g{n}"))
  expect_same("50,000 field hints", record(50_000, "f#: T"), record(50_000, "g#: T"), field_hints)
  case_hints = List.filled_by(50_000, n => same_case("c{n}", "d{n}"))
  expect_same("50,000 case hints", variant(50_000, "c#"), variant(50_000, "d#"), case_hints)

  // A shared field takes a hint for each case that repeats it.
  beside = "\{ a: T, b: T, kind: {variant(30_000, "c#")} }"
  shared_hints = List.filled_by(30_000, n => same_field("a", "c{n}.x"))
  start = Clock.monotonic()
  expect_same(
    "30,000 hints on one field",
    beside,
    variant(30_000, `c#: { x: T, y: T }`),
    shared_hints,
  )
  if Clock.monotonic() - start > 30s { panic("hints on one field should take about a second") }

  // Each field has a place for every case of the other type, and each place as many fields.
  outer = variant(440, "p#: \{ x: T, k: {variant(440, "q#")} }")
  expect_same("440 by 440 cases", outer, variant(440, "q#: \{ x: T, k: {variant(440, "p#")} }"))

  // Every pair of cases has a hint that's refused, and each is looked at before one is blamed.
  bad_hints = List.filled_by(50_000, n => same_field("c{n}.a", "c{n}.b"))
  unequal = parse(variant(50_000, `c#: { a: T, b: U }`))
  refusal = "{compare(unequal, unequal, bad_hints)}" catch bad { "{bad}" }
  if not refusal.starts_with("hints[0] can't") { panic("the first hint should be blamed") }

  deep = "\{ x: T, next: ".repeat(990) + "T" + "}".repeat(990)
  expect_same("990 levels", deep, "\{ group: {deep} }")

  tied = timed("a tie of 16,384 cases", flags, record(14, "g#: <on | off>"))
  if tied is not :ambiguous(_) { panic("it should be a tie") }
  twelve = record(12, "f#: T?").trim_suffix("}")
  wandering = timed(
    "a field that wanders among 8,192 cases",
    "{twelve}, a: U?, b: U }",
    "{twelve}, a: U, b: U? }",
  )
  if not "{wandering}".contains("field b would go to a and to b.some") { panic("b should wander") }
  twelve_flags = record(12, "f#: <y | n>").trim_suffix("}")
  wandering_flag = timed(
    "a flag that wanders among 24,576 cases",
    "{twelve_flags}, a: <on | off>?, b: <on | off> }",
    "{twelve_flags}, a: <on | off>, b: <on | off>? }",
  )
  if not "{wandering_flag}".contains("field b would go to a and to b.some") {
    panic("b should wander")
  }

  colors = variant(330_000, "c#")
  expect_same("an enum of 330,000 cases", "\{ kind: {colors} }", colors)

  // Each case of the outer variant has an inner namesake.
  twice = "<inner: {variant(140_000, "c#")} | {numbered(140_000, "c#").join("|")}>"
  expect_same("140,000 cases and their namesakes", "\{ kind: {twice} }", twice)

  // Every pair of cases is in doubt, since only one of the two is in `old`.
  many = variant(100_000, "c#")
  doubled = timed("100,000 added cases", "\{ k: {many} }", "<old: \{ k: {many} } | new: {many}>")
  if not (doubled is :different([all]) and all.right.size == 200_000) { panic("each could be new") }
  unlike = timed("16,383 mismatches", optionals, record(14, "f#: U?"))
  if unlike is not :different(_) { panic("they should differ") }
}
