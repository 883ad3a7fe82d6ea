// Runs comparisons, and turns their answers into text.
import shapes { Hint, Plans, Shape, Value, Verdict, compare, default_size_limit, parse }

pub data Options {
  size_limit: Size = default_size_limit,
  allow_wandering: Bool = false,
  keep_whole: Bool = false,
  ignore_style: Bool = false,
}

pub fn compare_with(left: Shape, right: Shape, hints: [Hint], options: Options) -> Verdict {
  Options { size_limit, allow_wandering, keep_whole, ignore_style } = options
  compare(left, right, hints, size_limit, allow_wandering, keep_whole, ignore_style)
}

pub fn verdict_of(
  left: Str,
  right: Str,
  hints: [Hint] = [],
  options: Options = Options {},
) -> Verdict {
  compare_with(parse(left), parse(right), hints, options)
}

pub fn plans_of(take verdict: Verdict) -> Plans {
  :same(plans) = take verdict else panic("they should be the same")
  plans
}

// The refusal of a hint, or else the verdict as `show` gives it.
pub fn answer(
  left: Shape,
  right: Shape,
  hints: [Hint],
  options: Options,
  show: fn(Verdict) -> Text,
) -> Text {
  verdict = compare_with(left, right, hints, options) catch bad { return "{bad}" }
  show(verdict)
}

// A verdict on one line. For types that are the same, that's the rules of the forward plan.
pub fn summary(verdict: Verdict) -> Text {
  :same(plans) = verdict else return "{verdict}".replace("\n  ", " ")
  plans.forward.rules().map(rule => "{rule}".replace("\n  ", ", ")).sorted().join("; ")
}

// A verdict with its sizes, or with its plans' rules in the order that they're given.
pub fn in_detail(verdict: Verdict) -> Text {
  match verdict {
    :same(plans) =>
      "{plans.forward.rules()} {plans.backward.rules().map(rule => "{rule.from} {rule.to}")}"
    :too_large(sizes) => "undecided: {sizes}"
    else => "{verdict}"
  }
}

// The answer on one line, for types that are written as text.
pub fn outcome(left: Str, right: Str, hints: [Hint] = [], options: Options = Options {}) -> Text {
  answer(parse(left), parse(right), hints, options, summary)
}

pub fn has_rule(left: Str, right: Str, rule: Str, hints: [Hint] = []) -> Bool {
  outcome(left, right, hints).split_text("; ").any(each => each == rule)
}

// What the forward plan makes of a value.
pub fn converted_text(verdict: Verdict, value: Value) -> Text {
  "{plans_of(verdict).forward.convert(value)}"
}

// How `outcome` gives the reasons for refusing a hint.
pub const impossible = "can't be followed: it contradicts the basic types or an earlier hint"

pub const disagree =
  "can't be followed: the cases aren't paired to suit it, which a case hint may mend"
