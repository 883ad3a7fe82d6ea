// Runs large types through `ignore_style`.
import ./helpers { record, record_with, timed, variant }

// Checks that there's one rule, which sends each field_N to FieldN.
fn expect_namesakes(count: Int, field_type: Str, keep_whole: Bool) {
  (left, right) = (record(count, "field_#: {field_type}"), record(count, "Field#: {field_type}"))
  :same(plans) = timed(
    "{count} fields of {field_type}",
    left,
    right,
    [],
    keep_whole,
    ignore_style: true,
  ) else panic("they should be the same")

  [rule] = plans.forward.rules() else panic("there should be one rule")
  if rule.moves.size != count { panic("every field should move") }
  for move in rule.moves {
    if move.from[0].replace("field_", "Field") != move.to[0] { panic("a field went astray") }
  }
}

// A different spelling of one name for each n below 2 ^ 20.
fn spelling(n: Int) -> Text {
  List.filled_by(20, bit => Text(if ((n >> bit) & 1) == 1 { "A" } else { "a" })).join("")
}

fn main() {
  start = Clock.monotonic()
  expect_namesakes(10_000, "T?", keep_whole: true)
  if Clock.monotonic() - start > 2s { panic("10,000 optional fields should take 2 s at most") }
  expect_namesakes(999_000, "T", keep_whole: false)

  cases = timed(
    "240,000 cases inside another",
    "<outer: {variant(240_000, "case_#: T")}>",
    "<OUTER: {variant(240_000, "Case#: T")}>",
    ignore_style: true,
  )
  if cases is not :same(_) { panic("they should be the same") }

  clashing = record_with(List.filled_by(100_000, n => "{spelling(n)}: T"))
  tied = timed("100,000 spellings of one name", clashing, clashing, ignore_style: true)
  if not (tied is :ambiguous(ties) and ties.size == 1) { panic("there should be one tie") }
}
