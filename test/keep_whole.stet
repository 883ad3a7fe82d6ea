// Runs large types through `keep_whole`, in each way that it can end.
import shapes { Value, Verdict }
import ./helpers { numbered, record_with, timed, variant }

// Compares two records that have these fields.
fn kept(title: Str, left: [Text], right: [Text]) -> Verdict {
  timed(title, record_with(left), record_with(right), keep_whole: true)
}

// Compares a record of optional fields with the same in reverse, and converts there and back.
fn expect_one_rule(count: Int, field: Str) {
  fields = numbered(count, field)
  :same(plans) =
    kept("{count} of {field}", fields, fields.reversed()) else panic("they should be the same")

  value = Value.of_fields(List.filled_by(count, n => {
    ("f{n}", if n % 3 == 0 { Value.optional(none) } else { :optional(Value.basic("{n}")) })
  }))

  converted = plans.forward.convert(value)
  if converted != value or plans.backward.convert(converted) != value { panic("it changed") }
  if plans.forward.rules().size != 1 { panic("there should be one rule") }
}

fn main() {
  start = Clock.monotonic()
  expect_one_rule(10_000, "f#: T?")
  if Clock.monotonic() - start > 2s { panic("10,000 optional fields should take 2 s at most") }
  expect_one_rule(999_000, "f#: T?")
  expect_one_rule(100_000, "f#: T#?")

  many = numbered(200_000, "f#: T#?")
  added = kept("a case added to 200,000 fields", many + ["k: <a>"], many + ["k: <a | b>"])
  if added is not :different(_) { panic("they should differ") }
  spelled_out = kept(
    "a kept field spelled out among 200,000",
    many + ["a: T?, k: <x | y>"],
    many + [`v: <x: { a: T? } | y: <none | some: T>>`],
  )
  if spelled_out is not :too_large(_) { panic("it should be undecided") }

  // The limit doesn't count what's inside a kept field.
  huge = "k: {variant(300_000, "c#: T?")}"
  retyped = kept("a kept field of 300,000 cases", [huge, "x: T"], [huge, "x: U"])
  if retyped is not :different(_) { panic("they should differ") }
  deep = "k: " + `{ x: T?, next: `.repeat(495) + "T" + "}?".repeat(495)
  if kept("a kept field of 990 levels", [deep], [deep]) is not :same(_) {
    panic("they should be the same")
  }
}
