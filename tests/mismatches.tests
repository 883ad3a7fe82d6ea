// A mismatch has to list the cases that were added, even if it lists other candidates too.
import shapes { Case, Place, Shape, compare, parse, same_case, same_field }
import ./helpers/answers { outcome }
import ./helpers/maker { Maker, any_of }
import ./helpers/parts { choices, parts_of, replaced, with_member }
import ./helpers/trials { is_small }
import ./models/values { samples }

// The cases on the right that the mismatches list.
fn listed(left: Shape, right: Shape) -> List<Case> {
  :different(mismatches) = compare(left, right) else panic("they should differ")
  mismatches.flat_map(each => copy each.right)
}

fn count_listed(left: Str, right: Str, choice: Place) -> Int {
  listed(parse(left), parse(right)).count(case => case.choices.has(choice))
}

test "an added case is listed, though it looks more like an old one than the old one does" {
  left = `{ paid: <card | cash>, size: <small | large> }`
  right = `
    < card: { size: <small | large> }
    | cash: <small | large>
    | voucher: { size: <small | large> } >
    `

  expect count_listed(left, right, ["voucher"]) == 2
}

test "every case with an added optional is listed" {
  fields = "k: <yes: T? | no: T>, b: T?"
  right = "\{ {fields}, extra: <true | false>? }"
  expect count_listed("\{ {fields} }", right, ["extra", "some"]) == 12
}

// The same type, with some of its records of one field replaced by that field.
fn unwrapped(edit maker: Maker, shape: Shape) -> Shape {
  match shape {
    :basic(_) => shape
    :optional(inner) => :optional(unwrapped(edit maker, inner))
    :variant(cases) => :variant(each_unwrapped(edit maker, cases))
    :record(all) => {
      var fields = each_unwrapped(edit maker, all)
      fields.retain((_, field) => field != Shape.unit())
      if fields.size == 1 and maker.below(2) == 0 { fields.value_at(0) } else { :record(fields) }
    }
  }
}

fn each_unwrapped(edit maker: Maker, members: Map<Text, Shape>) -> Map<Text, Shape> {
  Map.of_pairs(members.map((name, inner) => (copy name, unwrapped(edit maker, inner))))
}

// The same type with a case or an optional field called `added`, if it has anywhere to put one. The
// case is like one beside it.
fn with_addition(edit maker: Maker, shape: Shape) -> Shape {
  parts = parts_of(shape).filter(part => {
    part.shape is :record(members) | :variant(members) and not members.is_empty()
  })

  if parts.is_empty() { return shape }
  part = any_of(edit maker, parts)
  field = any_of(edit maker, [parse("<yes | no>?"), parse("T?")])
  replaced(shape, part.place, match part.shape {
    :variant(cases) => :variant(with_member(cases, "added", any_of(edit maker, cases.values())))
    :record(fields) => :record(with_member(fields, "added", field))
    else => panic("it has members")
  })
}

fn is_added(choice: Str) -> Bool {
  choice.ends_with(".added") or choice.ends_with(".added.some")
}

test "every added case is listed, however the type was reshaped" (seed: u64) {
  var maker = Maker(seed)
  for _ in 0..10 {
    left = maker.shape(3)
    if not is_small(left) { continue }
    right = with_addition(edit maker, unwrapped(edit maker, maker.reshaped(left)))
    count = samples(right).count(value => choices(value).any(choice => is_added(choice)))
    if count == 0 { continue }

    shown = listed(left, right)
    expect shown.count(case => case.choices.any(place => is_added(".{place.join(".")}"))) == count

    // It makes no difference which type comes first.
    :different(swapped) = compare(right, left) else panic("they should differ")
    expect Set.of(swapped.flat_map(each => copy each.left)) == Set.of(shown)
  }
}

test "cases that names or hints do settle aren't listed" {
  expect outcome(`{ k: <a | b>, f: <yes | no> }`, `{ k: <a | b | c>, f: <on | off> }`)
    == "different: only on the right: [k.c, f.on] [k.c, f.off]"
  expect outcome(`<p: { x: T } | q: { y: T }>`, `<r: { y: T } | s: { x: T } | t: { z: T }>`)
    == "different: only on the right: [t, t.z: T]"
  expect outcome("<a | b>", "<a | b | z>", [same_case("a", "z")])
    == "different: only on the right: [a]"
  expect outcome("<old: <a: T>>", "<x: T | y: T>", [same_field("old.a", "x")])
    == "different: only on the right: [y, y: T]"
}
