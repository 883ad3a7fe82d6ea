// The cases that a hint's parts are in may have the same names as the cases inside those parts.
import shapes { Value, compare, parse, same_case, same_field }
import ./helpers/answers { disagree, has_rule, outcome }
import ./helpers/builders { bare }

fn with_results(pattern: Str) -> Text { pattern.replace("R", "<ok: T | err>") }

test "hints exchange two fields whose cases are named like the cases around them" {
  left = parse(with_results(`{ status: <ok | err>, a: R, b: R }`))
  right = parse(with_results(`<ok: { a: R, b: R } | err: { a: R, b: R }>`))
  :same(plans) = compare(left, right, [same_field("a", "ok.b"), same_field("a", "err.b")])
    else panic("the hints leave no choice")

  (ok, err) = (Value.case("ok", :basic("1")), bare("err"))
  before = Value.of_fields([("status", err), ("a", ok), ("b", err)])
  expect plans.forward.convert(before) == :case("err", Value.of_fields([("a", err), ("b", ok)]))
}

test "where shared names still keep a hint from being followed, a case hint is asked for" {
  left = with_results(`{ status: <ok | err>, a: R, b: R }`)
  right = with_results(`<ok: { x: R, b: R } | err: { x: R, b: R }>`)
  hints = [same_field("a", "ok.b"), same_field("a", "err.b")]
  expect outcome(left, right, hints) == "hints[0] {disagree}"

  rule = "[status.err, a.ok, b.err] => [err, err.x.err, err.b.ok], a.ok -> err.b.ok"
  expect has_rule(left, right, rule, hints + [same_case("status.ok", "ok")])
}

test "one such hint exchanges the fields in its own case, and leaves the other alone" {
  left = with_results(`{ status: <ok | err>, a: R, b: R }`)
  right = with_results(`<ok: { a: R, b: R } | err: { a: R, b: R }>`)
  rule = each(
    "[status.ok, a.ok, b.err] => [ok, ok.a.err, ok.b.ok], a.ok -> ok.b.ok",
    "[status.err, a.ok, b.err] => [err, err.a.ok, err.b.err], a.ok -> err.a.ok",
  )

  expect has_rule(left, right, rule, [same_field("a", "ok.b")])
}

test "such a hint still doesn't overrule the names of the cases that its parts are in" {
  right = with_results(`<ok: { a: R, b: R } | err: { a: R, b: R }>`)
  expect outcome("\{ status: {right} }", right, [same_field("status.ok.a", "err.b")])
    == "hints[0] {disagree}"
}
