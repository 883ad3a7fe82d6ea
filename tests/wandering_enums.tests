// An enum is a variant with two or more cases, all bare. It goes to another if changing its choice
// alone always changes just that one's. It wanders if it does so in one pair of cases, but not in
// another pair that has both.
import shapes { Hint, Value, Verdict, same_case, same_field }
import ./helpers/answers { Options, converted_text, plans_of, verdict_of }
import ./helpers/builders { absent, bare }

// In each type, B stands for a Boolean.
fn with_booleans(
  left: Str,
  right: Str,
  hints: [Hint] = [],
  options: Options = Options {},
) -> Verdict {
  verdict_of(
    left.replace("B", "<true | false>"),
    right.replace("B", "<true | false>"),
    hints,
    options,
  )
}

const maybe_admin = `{ admin: B?, active: B }`
const maybe_active = `{ admin: B, active: B? }`

fn active_user(take admin: Value?) -> Value {
  Value.of_fields([("admin", :optional(admin)), ("active", bare("true"))])
}

test "a Boolean whose place would depend on the value is a tie" {
  expect with_booleans(maybe_admin, maybe_active, options: Options {
    keep_whole: each(false, true),
  }) is :ambiguous([:wandering(["active"], [["admin"], ["active", "some"]])])
}

test "it gets plans once wandering is allowed" {
  verdict = with_booleans(maybe_admin, maybe_active, options: Options { allow_wandering: true })
  expect converted_text(verdict, active_user(none)) == `{ admin: true, active: none }`
  expect converted_text(verdict, active_user(bare("false")))
    == `{ admin: false, active: some(true) }`
}

test "a Boolean wanders across styles too, with fields kept" {
  (left, right) = (`{ is_admin: B?, is_active: B }`, `{ isAdmin: B, isActive: B? }`)
  options = Options { keep_whole: true, ignore_style: true }
  expect with_booleans(left, right, [], options)
    is :ambiguous([:wandering(["is_active"], [["isAdmin"], ["isActive", "some"]])])

  allowed = with_booleans(left, right, [], Options { ..options, allow_wandering: true })
  expect plans_of(allowed).forward.rules().size == 6
  user = Value.of_fields([("is_admin", absent()), ("is_active", bare("true"))])
  expect converted_text(allowed, user) == `{ isAdmin: true, isActive: none }`
}

test "hints that keep each Boolean in one place settle it" {
  hints = [same_field("active", "admin"), same_field("admin", "active")]
  verdict =
    with_booleans(maybe_admin, maybe_active, hints, Options { keep_whole: each(false, true) })
  expect converted_text(verdict, active_user(bare("false")))
    == `{ admin: true, active: some(false) }`
}

test "an enum that's repeated in each case of a variant doesn't wander" {
  expect with_booleans(`{ a: B, k: <x | y> }`, `<x: { a: B } | y: { a: B }>`) is :same(_)
}

test "nor do two that are combined into one" {
  hints = [
    same_case("a.true b.true", "n"),
    same_case("a.true b.false", "e"),
    same_case("a.false b.true", "s"),
  ]

  expect with_booleans(`{ a: B, b: B }`, "<n | e | s | w>", hints) is :same(_)
}

test "an enum wanders if it only sometimes goes to its one place" {
  both = `{ a: B, k: <x | y | z> }`
  hints = [same_case("a.true k.x", "a.true k.y"), same_case("a.true k.y", "a.true k.x")]
  :ambiguous([tie]) = with_booleans(both, both, hints) else panic("there should be one tie")
  expect tie == :wandering(["a"], [["a"]])
  expect "{tie}".starts_with("field a would go to a only sometimes, so its place would depend on ")
}

test "an enum goes to another even if each of its cases is renamed" {
  right = `{ admin: <on | off>, active: <on | off>? }`
  hints = [
    same_case("admin.none active.true", "admin.on active.none"),
    same_case("admin.some.true active.true", "admin.on active.some.on"),
    same_case("admin.some.true active.false", "admin.on active.some.off"),
    same_case("admin.some.false active.true", "admin.off active.some.on"),
    same_case("admin.none", "active.none"),
  ]

  expect with_booleans(maybe_admin, right, hints)
    is :ambiguous([:wandering(["active"], [["admin"], ["active", "some"]])])
}
