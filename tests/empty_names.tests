// A refusal has to show the place that it's about, even if a name in it is empty.
import shapes { Hint, Place, Shape, Value, compare, parse, same_field }
import ./helpers/answers { outcome }
import ./helpers/builders { record_of }

test "an empty name is shown when a hint is refused" {
  expect outcome(`{ a: T }`, `{ a: T }`, [same_field("", "a")])
    == `hints[0] can't be followed: the left type has no ""`
}

// Every place of up to three names that are x or empty, with how it should be shown.
fn any_place() -> (Place, Text) {
  var place: Place = [], shown = List<Text>()
  for _ in 0..each(1..4) {
    is_empty = each(true, false)
    place.push(if is_empty { "" } else { "x" })
    shown.push(if is_empty { `""` } else { "x" })
  }

  (place, shown.join("."))
}

test "a hint's refusal shows every name of the place that's missing" {
  (place, shown) = any_place()
  (side, hint) = each(
    ("left", Hint.field(place, ["a"])),
    ("right", Hint.field(["a"], place)),
    ("left", Hint.case([place], [["a"]])),
    ("right", Hint.case([["a"]], [place])),
  )

  expect outcome("<a>", "<a>", [hint])
    == "hints[0] can't be followed: the {side} type has no {shown}"
}

test "a value's refusal shows every name of the place that doesn't fit" {
  (place, shown) = any_place()
  var shape = Shape.basic("T"), value = Value.unit()
  for name in reverse place {
    shape = record_of([(copy name, shape)])
    value = Value.of_fields([(copy name, value)])
  }

  :same(plans) = compare(shape, parse("T")) else panic("they should be the same")
  refusal = "{plans.forward.convert(value)}" catch misfit { "{misfit}" }
  expect refusal == "{shown} should be a basic value"
}
