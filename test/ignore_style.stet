// Runs large types through `ignore_style`.
import shapes { Shape, Verdict, compare, parse }

// Joins copies of a pattern, with a different number for each #.
fn numbered(count: Int, pattern: Str, separator: Str) -> Text {
  List.filled_by(count, n => pattern.replace("#", "{n + 1}")).join(separator)
}

fn record(count: Int, field: Str) -> Shape { parse("\{ {numbered(count, field, ",")} }") }

fn variant(count: Int, case: Str) -> Text { "<{numbered(count, case, "|")}>" }

fn timed(title: Str, left: Shape, right: Shape, keep_whole: Bool = false) -> Verdict {
  start = Clock.monotonic()
  verdict = compare(left, right, keep_whole: keep_whole, ignore_style: true) catch bad {
    panic("{title}: {bad}")
  }

  Console.print("{title}: {(Clock.monotonic() - start).ms()} ms")
  verdict
}

// Checks that there's one rule, which sends each field_N to FieldN.
fn expect_namesakes(count: Int, field_type: Str, keep_whole: Bool) {
  (left, right) = (record(count, "field_#: {field_type}"), record(count, "Field#: {field_type}"))
  :same(plans) = timed("{count} fields of {field_type}", left, right, keep_whole)
    else panic("they should be the same")

  [rule] = plans.forward.rules() else panic("there should be one rule")
  if rule.moves.size != count { panic("every field should move") }
  for move in rule.moves {
    if move.from[0].replace("field_", "Field") != move.to[0] { panic("a field went astray") }
  }
}

// A different spelling of one name for each n below 2 ^ 20.
fn spelling(n: Int) -> Text {
  List.filled_by(20, bit => Text(if ((n >> bit) & 1) == 1 { "A" } else { "a" })).join("")
}

fn main() {
  start = Clock.monotonic()
  expect_namesakes(10_000, "T?", keep_whole: true)
  if Clock.monotonic() - start > 2s { panic("10,000 optional fields should take 2 s at most") }
  expect_namesakes(999_000, "T", keep_whole: false)

  cases = timed(
    "240,000 cases inside another",
    parse("<outer: {variant(240_000, "case_#: T")}>"),
    parse("<OUTER: {variant(240_000, "Case#: T")}>"),
  )
  if cases is not :same(_) { panic("they should be the same") }

  clashing = parse("\{ {List.filled_by(100_000, n => "{spelling(n)}: T").join(",")} }")
  tied = timed("100,000 spellings of one name", clashing, clashing)
  if not (tied is :ambiguous(ties) and ties.size == 1) { panic("there should be one tie") }
}
