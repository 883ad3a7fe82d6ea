// What the scripts in this folder share. It has no `main`, so it isn't run as one.
import shapes { Hint, Shape, Verdict, compare, parse }

// Copies of a pattern, with a different number for each #.
pub fn numbered(count: Int, pattern: Str) -> List<Text> {
  List.filled_by(count, n => pattern.replace("#", "{n}"))
}

pub fn record_with(fields: [Text]) -> Text { "\{ {fields.join(",")} }" }

pub fn record(count: Int, field: Str) -> Text { record_with(numbered(count, field)) }

pub fn variant(count: Int, case: Str) -> Text { "<{numbered(count, case).join("|")}>" }

// Compares two types, and says how long that took. No hint may be refused.
pub fn measure(
  left: Shape,
  right: Shape,
  hints: [Hint] = [],
  keep_whole: Bool = false,
  ignore_style: Bool = false,
) -> (Verdict, Duration) {
  start = Clock.monotonic()
  verdict = compare(
    left,
    right,
    hints,
    keep_whole: keep_whole,
    ignore_style: ignore_style,
  ) catch bad {
    panic("{bad}")
  }

  (verdict, Clock.monotonic() - start)
}

// The same for types that are written as text, but it prints the time.
pub fn timed(
  title: Str,
  left: Str,
  right: Str,
  hints: [Hint] = [],
  keep_whole: Bool = false,
  ignore_style: Bool = false,
) -> Verdict {
  (verdict, time) = measure(parse(left), parse(right), hints, keep_whole, ignore_style)
  Console.print("{title}: {time.ms()} ms")
  verdict
}
