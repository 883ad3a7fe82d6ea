// A refusal has to show the place that it's about, even if a name in it is empty.
import shapes { same_field }
import ./helpers { outcome }

test "an empty name is shown when a hint is refused" {
  expect outcome(`{ a: T }`, `{ a: T }`, [same_field("", "a")])
    == `hints[0] can't be followed: the left type has no ""`
}
