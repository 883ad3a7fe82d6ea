import shapes { Hint, Shape, Verdict, compare, parse }

// A verdict on one line. For types that are the same, that's the rules of the forward plan.
pub fn summary(verdict: Verdict) -> Text {
  :same(plans) = verdict else return "{verdict}".replace("\n  ", " ")
  plans.forward.rules().map(rule => "{rule}".replace("\n  ", ", ")).sorted().join("; ")
}

pub fn outcome(left: Str, right: Str, hints: [Hint] = []) -> Text {
  (left_shape, right_shape) = (parse(left), parse(right))
  verdict = compare(left_shape, right_shape, hints) catch bad { return "{bad}" }
  summary(verdict)
}

pub fn has_rule(left: Str, right: Str, rule: Str, hints: [Hint] = []) -> Bool {
  outcome(left, right, hints).split_text("; ").any(each => each == rule)
}

// Reads a type in which M stands for the forty fields f1: T? to f40: T?.
pub fn parse_with_m(text: Str) -> Shape {
  parse(text.replace("M", List.filled_by(40, n => "f{n + 1}: T?").join(", ")))
}

// A record of fields f0, f1 and so on, which all have one type.
pub fn wide(count: Int, field_type: Str) -> Text {
  var fields = ""
  for n in 0..count { fields.add("f{n}: {field_type}, ") }
  "\{ {fields}}"
}
