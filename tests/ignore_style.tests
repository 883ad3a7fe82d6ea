// Examples of `ignore_style`.
import shapes { Field, Misfit, Shape, Value, Verdict, compare, parse, same_case, same_field }
import ./helpers/answers { Options, converted_text, outcome, plans_of, summary, verdict_of }
import ./helpers/builders { bare, record_of, with_field }

const any_style = Options { ignore_style: true }

fn basic_fields(fields: [(Text, Text)]) -> Value {
  Value.of_fields(fields.map(((name, text)) => (copy name, Value.basic(text))))
}

fn with_case(field: Str, case: Str) -> Value { with_field(field, bare(case)) }

const snake = `{ user_id: Id, order_id: Id, created_at: Time, updated_at: Time }`
const camel = `{ orderId: Id, userId: Id, UpdatedAt: Time, CreatedAt: Time }`

test "records that differ only in style are the same" {
  plans = plans_of(verdict_of(snake, camel, options: any_style))
  expect plans.forward.rules().size == 1

  before =
    basic_fields([("user_id", "1"), ("order_id", "2"), ("created_at", "3"), ("updated_at", "4")])
  after = basic_fields([("userId", "1"), ("orderId", "2"), ("CreatedAt", "3"), ("UpdatedAt", "4")])
  expect plans.forward.convert(before) == after
  expect plans.backward.convert(after) == before
}

test "without the option, those records have two ties" {
  expect compare(parse(snake), parse(camel)) is :ambiguous(ties) and ties.size == 2
}

test "a plan refuses a value that's spelled in another style" {
  plans = plans_of(verdict_of(snake, camel, options: any_style))
  mixed =
    basic_fields([("userId", "1"), ("order_id", "2"), ("created_at", "3"), ("updated_at", "4")])
  expect plans.forward.convert(mixed) fails Misfit { place: ["userId"], problem: :unknown_field }
}

test "two fields in another style are a tie, until style is ignored" {
  (left, right) = (`{ user_id: Id, order_id: Id }`, `{ orderId: Id, userId: Id }`)
  expect outcome(left, right).starts_with("ambiguous: fields user_id, order_id could each be ")

  order = basic_fields([("user_id", "1"), ("order_id", "2")])
  plans = plans_of(verdict_of(left, right, options: any_style))
  expect "{plans.forward.convert(order)}" == `{ orderId: "2", userId: "1" }`
}

test "cases are paired across styles" {
  left = parse(`{ status: <in_progress | on_hold | done> }`)
  plans =
    plans_of(compare(left, parse(`{ Status: <DONE | ON_HOLD | IN_PROGRESS> }`), ignore_style: true))
  expect plans.forward.rules().size == 3
  expect plans.forward.convert(with_case("status", "on_hold")) == with_case("Status", "ON_HOLD")
  expect plans.forward.convert(with_case("status", "ON_HOLD")) fails Misfit {
    problem: :unknown_case,
    ..,
  }

  cases = Map.of(["done", "on-hold", "in-progress"], name => (Text(name), Shape.unit()))
  by_hand =
    plans_of(compare(left, record_of([("Status", Shape.variant(cases))]), ignore_style: true))
  expect by_hand.forward.convert(with_case("status", "on_hold")) == with_case("Status", "on-hold")
}

const addresses = `{ bill_to: { zip_code: Zip }, ship_to: { zip_code: Zip } }`

test "the names of groups count across styles" {
  expect outcome(
    addresses,
    `{ addresses: { shipTo: { zipCode: Zip }, billTo: { zipCode: Zip } } }`,
    options: any_style,
  )
    == "[] => [], ship_to.zip_code -> addresses.shipTo.zipCode, "
      + "bill_to.zip_code -> addresses.billTo.zipCode"
}

test "a name isn't split into words" {
  expect outcome(addresses, `{ bill_to_zip_code: Zip, ship_to_zip_code: Zip }`, options: any_style)
    == "ambiguous: fields bill_to.zip_code, ship_to.zip_code could each be any of "
      + "bill_to_zip_code, ship_to_zip_code"
}

test "fields that are really renamed are still a tie" {
  left = `{ user_id: Id, order_id: Id, shop_id: Id }`
  expect outcome(left, `{ userId: Id, purchaseRef: Id, storeRef: Id }`, options: any_style)
    == "ambiguous: fields order_id, shop_id could each be any of purchaseRef, storeRef"
}

test "a hint comes before names, and is spelled as its own type is" {
  (left, right) = (`{ user_id: Id, order_id: Id }`, `{ userId: Id, orderId: Id }`)
  expect outcome(left, right, [same_field("user_id", "orderId")], any_style)
    == "[] => [], order_id -> userId, user_id -> orderId"
  expect outcome(left, right, [same_field("userId", "userId")], any_style)
    == "hints[0] can't be followed: the left type has no userId"
  expect outcome("<no_one | All>", "T?", [same_case("no_one", "NONE")], any_style)
    == "hints[0] can't be followed: the right type has no NONE"
}

test "basic types are compared exactly" {
  expect outcome(`{ user_id: Id }`, `{ userId: ID }`, options: any_style)
    == "different: only on the left: [user_id: Id] only on the right: [userId: ID]"
}

test "names single out the extra case across styles" {
  expect outcome("<on_hold | in_progress | sent_back>", "<InProgress | OnHold>", options: any_style)
    == "different: only on the left: [sent_back]"
}

test "an optional's none and some count across styles" {
  expect outcome(`{}?`, "<Some | NONE>", options: any_style) == "[none] => [NONE]; [some] => [Some]"
}

test "names inside the parts of a field hint count across styles" {
  left = `{ a: <on_hold | done>, b: <on_hold | done> }`
  right = `{ A: <DONE | OnHold>, B: <DONE | OnHold> }`
  expect outcome(left, right, [same_field("a", "B")], any_style)
    .contains("[a.on_hold, b.done] => [A.DONE, B.OnHold]")
}

test "names that contradict each other across styles settle nothing" {
  left = `{ home: { phone: T }, work: { email: T } }`
  expect outcome(left, `{ Home: { Fax: T }, Work: { Phone: T } }`, options: any_style)
    == "ambiguous: fields home.phone, work.email could each be any of Home.Fax, Work.Phone"
}

test "two spellings of a name in one record or variant are a tie, which a hint settles" {
  fields = `{ user_id: Id, userId: Id }`
  expect outcome(fields, fields, options: any_style)
    == "ambiguous: fields user_id, userId could each be any of user_id, userId"
  expect outcome(fields, fields, [same_field("userId", "userId")], any_style)
    == outcome(fields, fields)

  cases = "<on_hold | OnHold | done>"
  expect outcome(cases, cases, options: any_style)
    == "ambiguous: cases [on_hold] [OnHold] could each be any of [on_hold] [OnHold]"
  expect outcome(cases, cases, [same_case("OnHold", "OnHold")], any_style) == outcome(cases, cases)
}

test "two spellings of a name are no tie if their basic types differ" {
  expect outcome(`{ id: Id, ID: Text }`, `{ id: Text, ID: Id }`, options: any_style)
    == "[] => [], ID -> id, id -> ID"
}

fn kept_in_any_style(left: Str, right: Str) -> Verdict {
  compare(parse(left), parse(right), keep_whole: true, ignore_style: true)
}

fn forty(field: Str) -> Text {
  "\{ {List.filled_by(40, n => field.replace("#", "{n + 1}")).join(", ")} }"
}

test "forty optional fields are kept whole across styles" {
  :same(plans) = kept_in_any_style(forty("field_#: T?"), forty("Field#: T?"))
    else panic("they should be the same")
  [rule] = plans.forward.rules() else panic("there should be one rule")
  expect rule.moves.map(move => "{move.from.join(".")} {move.to.join(".")}")
    == List.filled_by(40, n => "field_{n + 1} Field{n + 1}")
}

test "a field whose namesake in another style isn't alike is not kept" {
  expect summary(
    kept_in_any_style(
      `{ nick_name: Text?, full_name: Text }`,
      `{ nickName: Text, fullName: Text? }`,
    )
  )
    == "ambiguous: field full_name would go to nickName and to fullName.some, so its place would "
      + "depend on the value, which other hints or allow_wandering may settle"
}

test "a field whose cases are in another style is expanded, so that its value is respelled" {
  :same(plans) = kept_in_any_style(`{ status: <on_hold | done> }`, `{ Status: <DONE | ON_HOLD> }`)
    else panic("they should be the same")

  expect plans.forward.convert(with_case("status", "on_hold")) == with_case("Status", "ON_HOLD")
}

test "a field stays in its group, though one that's spelled like it is in another" {
  verdict = kept_in_any_style(
    `{ order: { status: <open | closed> }, ticket: { status: <OPEN | CLOSED> } }`,
    `{ order: { status: <OPEN | CLOSED> }, ticket: { status: <open | closed> } }`,
  )

  expect plans_of(verdict).forward.rules().size == 4
  value = Value.of_fields([
    ("order", with_case("status", "closed")),
    ("ticket", with_case("status", "OPEN")),
  ])
  expect converted_text(verdict, value) == `{ order: { status: CLOSED }, ticket: { status: open } }`
}
