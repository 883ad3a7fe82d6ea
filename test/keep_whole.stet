// Runs large types through `keep_whole`, in each way that it can end.
import shapes { Shape, Value, Verdict, compare, parse }

// Joins copies of a pattern, with a different number for each #.
fn numbered(count: Int, pattern: Str) -> List<Text> {
  List.filled_by(count, n => pattern.replace("#", "{n}"))
}

fn record(fields: [Text]) -> Shape { parse("\{ {fields.join(",")} }") }

fn timed(title: Str, left: Shape, right: Shape) -> Verdict {
  start = Clock.monotonic()
  verdict = compare(left, right, keep_whole: true) catch bad { panic("{title}: {bad}") }
  Console.print("{title}: {(Clock.monotonic() - start).ms()} ms")
  verdict
}

// Compares a record of optional fields with the same in reverse, and converts there and back.
fn expect_one_rule(count: Int, field: Str) {
  fields = numbered(count, field)
  :same(plans) = timed("{count} of {field}", record(fields), record(fields.reversed()))
    else panic("they should be the same")

  value = Value.of_fields(List.filled_by(count, n => {
    ("f{n}", if n % 3 == 0 { Value.optional(none) } else { :optional(Value.basic("{n}")) })
  }))

  converted = plans.forward.convert(value)
  if converted != value or plans.backward.convert(converted) != value { panic("it changed") }
  if plans.forward.rules().size != 1 { panic("there should be one rule") }
}

fn main() {
  start = Clock.monotonic()
  expect_one_rule(10_000, "f#: T?")
  if Clock.monotonic() - start > 2s { panic("10,000 optional fields should take 2 s at most") }
  expect_one_rule(999_000, "f#: T?")
  expect_one_rule(100_000, "f#: T#?")

  many = numbered(200_000, "f#: T#?")
  added = timed(
    "a case added to 200,000 fields",
    record(many + ["k: <a>"]),
    record(many + ["k: <a | b>"]),
  )
  if added is not :different(_) { panic("they should differ") }
  spelled_out = timed(
    "a kept field spelled out among 200,000",
    record(many + ["a: T?, k: <x | y>"]),
    record(many + [`v: <x: { a: T? } | y: <none | some: T>>`]),
  )
  if spelled_out is not :too_large(_) { panic("it should be undecided") }

  // The limit doesn't count what's inside a kept field.
  huge = "k: <{numbered(300_000, "c#: T?").join("|")}>"
  retyped = timed("a kept field of 300,000 cases", record([huge, "x: T"]), record([huge, "x: U"]))
  if retyped is not :different(_) { panic("they should differ") }
  deep = "k: " + `{ x: T?, next: `.repeat(495) + "T" + "}?".repeat(495)
  if timed("a kept field of 990 levels", record([deep]), record([deep])) is not :same(_) {
    panic("they should be the same")
  }
}
