// Putting fields in a group changes no case, even if the group's name is also used further in.
import shapes { Shape, Value, compare, parse }
import ../helpers/answers { outcome }
import ../helpers/builders { record_of, with_field }
import ../helpers/checks { expect_no_exchange }
import ../helpers/maker { Maker, any_of }
import ../helpers/parts { parts_of }
import ../helpers/trials { is_small }

const payment = `{ paid: <card: { billing: Address? } | bank: Iban?> }`

test "a card with no address stays a card in a group called billing" {
  :same(plans) =
    compare(parse(payment), parse("\{ billing: {payment} }")) else panic("they should be the same")

  expect plans.forward.rules().size == 4
  paid =
    each(Value.case("card", with_field("billing", :optional(none))), :case("bank", :optional(none)))
  expect plans.forward.convert(with_field("paid", paid))
    == with_field("billing", with_field("paid", paid))
}

test "so does a card whose billing is yes or no" {
  left = `{ paid: <card: { billing: <yes | no> } | bank: <yes | no>> }`
  expect outcome(left, "\{ billing: {left} }")
    == outcome(left, "\{ invoice: {left} }").replace("invoice", "billing")
}

// A type with many choices, whose fields and cases have few names.
fn crowded(edit maker: Maker, depth: Int) -> Shape {
  names: List<Text> = ["a", "b", "c"]
  match maker.below(if depth == 0 { 3 } else { 9 }) {
    0 => Shape.unit()
    1 => :basic("T")
    2 => parse("<x | y>")
    3 | 4 => :optional(crowded(edit maker, depth - 1))
    5 | 6 => :variant(Map.of(["x", "y"], name => (Text(name), crowded(edit maker, depth - 1))))
    else => {
      fields = names[maker.below(3)..].first_items(2)
      :record(Map.of(fields, name => (copy name, crowded(edit maker, depth - 1))))
    }
  }
}

test "a group that's named like a field inside it exchanges no cases" (seed: u64) {
  var maker = Maker(seed), decided = 0
  for _ in 0..20 {
    inside = record_of([("a", crowded(edit maker, 3)), ("b", crowded(edit maker, 2))])
    if not is_small(inside) { continue }
    field = any_of(edit maker, parts_of(inside).filter(part => part.is_field))
    group = field.place[field.place.size - 1]

    // The group is the whole type, or else it has a flag beside it.
    :record(fields) = inside else panic("it's a record")
    beside: List<(Text, Shape)> = if maker.below(2) == 0 {
      []
    } else {
      [("flag", parse("<x | y>"))]
    }

    (left, right) = (record_of(fields.into_list() + beside), record_of([(group, inside)] + beside))
    decided += Int(expect_no_exchange(edit maker, left, right))
    _ = expect_no_exchange(edit maker, right, left)
  }

  expect decided > 0
}

test "it's a tie if the group's name is all that tells two choices apart" {
  left = `{ g: { k: <yes | no> }, k: <yes | no> }`
  expect compare(parse(left), parse("\{ g: {left} }")) is :ambiguous([:cases(_, _)])
}
