// Hints should cost about what the types themselves do, however many of them name the same part.
// Each way of giving a hint for every case is timed against the same comparison with no hints.
import shapes { Hint, Shape, parse, same_case, same_field }
import ./helpers { measure, variant }

const count = 30_000

// In each pattern, # stands for the number of a case.
data Style { left: Str, right_case: Str, hints: List<(Str, Str)>, is_about_fields: Bool }

fn styles() -> List<Style> {
  [
    Style {
      left: "a: T, b: T, k: K",
      right_case: `{ x: T, y: T }`,
      hints: [("a", "C#.x")],
      is_about_fields: true,
    },
    Style {
      left: "a: T?, k: K",
      right_case: `{ x: T? }`,
      hints: [("a", "C#.x")],
      is_about_fields: true,
    },
    Style {
      left: "a: T?, k: K",
      right_case: `{ x: T? }`,
      hints: [("a.some", "C#.x.some")],
      is_about_fields: true,
    },
    Style { left: "k: K", right_case: `{}`, hints: [("k.c#", "C#")], is_about_fields: false },
    Style {
      left: "k: K, z: <y | n>",
      right_case: "<u | v>",
      hints: [("k.c# z.y", "C#.u"), ("k.c# z.n", "C#.v")],
      is_about_fields: false,
    },
    Style {
      left: "z: <y | n>, k: K",
      right_case: "<u | v>",
      hints: [("k.c# z.y", "C#.u"), ("k.c# z.n", "C#.v")],
      is_about_fields: false,
    },
  ]
}

fn hints_for(style: Style, prefix: Str) -> List<Hint> {
  var hints = List<Hint>()
  for n in 0..count {
    for (left, right) in style.hints {
      from = left.words().map(place => "hinted.{place.replace("#", "{n}")}").join(" ")
      to = right.replace("C#", "{prefix}{n}")
      hints.push(if style.is_about_fields { same_field(from, to) } else { same_case(from, to) })
    }
  }

  hints
}

// Which types have a further case that no hint is about. On the left, it lacks the shared fields.
table Extra | on_left: Bool | on_right: Bool {
  neither   | false         | false
  right     | false         | true
  both      | true          | true
}

fn with_case(variant_text: Str, case: Str) -> Text { "{variant_text.trim_suffix(">")} | {case}>" }

fn swapped(hint: Hint) -> Hint {
  match hint {
    :field(left, right) => :field(right, left)
    :case(left, right) => :case(right, left)
  }
}

fn time_of(left: Shape, right: Shape, hints: [Hint], do_differ: Bool) -> Duration {
  (verdict, time) = measure(left, right, hints)
  if verdict is :too_large(_) { panic("they're within the limit") }
  if (verdict is :different(_)) != do_differ { panic("only an extra case makes them differ") }
  time
}

fn expect_cheap(title: Str, left: Shape, right: Shape, hints: [Hint], do_differ: Bool) {
  plain = time_of(left, right, [], do_differ)
  there = time_of(left, right, hints, do_differ)
  back = time_of(right, left, hints.map(hint => swapped(hint)), do_differ)
  Console.print("{title}: {plain.ms()} ms, {there.ms()} ms with hints, and {back.ms()} ms swapped")
  if max(there, back) > plain * 10 + 3s { panic("{title}: the hints cost too much") }
}

fn expect_style_cheap(title: Str, style: Style, prefix: Str, extra: Extra) {
  var left_text = "<hinted: \{ {style.left.replace("K", variant(count, "c#"))} }>"
  var right_text = variant(count, "{prefix}#: {style.right_case}")
  if extra.on_left {
    left_text = with_case(left_text, "other: {style.right_case}")
  }

  if extra.on_right {
    right_text = with_case(right_text, "last: {style.right_case}")
  }

  (left, right, hints) = (parse(left_text), parse(right_text), hints_for(style, prefix))
  expect_cheap(title, left, right, hints, extra.on_left != extra.on_right)
}

// The right type has one case more, and names don't say which.
fn expect_quick_difference() {
  left = parse("\{ id: T, o: T, k: {variant(count, "c#")} }")
  right = parse(variant(count, `d#: { p: T, q: T }`).replace(">", `| last: { p: T, q: T }>`))
  hints = List.filled_by(count, n => same_field("id", "d{n}.p"))
  (verdict, time) = measure(left, right, hints)
  Console.print("one case more: {time.ms()} ms")
  if verdict is not :different(_) { panic("they should differ") }
  if time > 5s { panic("the difference should be found in about a second") }
}

fn main() {
  for at, style in styles() {
    // The cases either keep their names, or are a tie.
    expect_style_cheap("style {at}, named", style, "c", :neither)
    for extra in Extra.all {
      expect_style_cheap("style {at}, tied, {extra}", style, "d", extra)
    }
  }

  expect_quick_difference()
}
