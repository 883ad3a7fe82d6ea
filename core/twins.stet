// What the claims mean when they say that names leave a choice. None of this is compiled.
import ./expansion { Expansion }
import ./outline { Outline, PartId }

// Whether any field or case of a type has this name.
pub spec fn uses(outline: Outline, name: Text) -> Bool {
  any part in outline.parts { part.name == name }
}

// Two names say the same to another type if they're equal, or if it uses neither of them.
pub spec fn say_the_same(other: Outline, a: Text, b: Text) -> Bool {
  a == b or not (uses(other, a) or uses(other, b))
}

// Whether two parts are of the same kind, and their places only differ in names that the other type
// doesn't use. If they're basic, they're of one type.
pub spec fn is_like(own: Outline, other: Outline, a: Int, b: Int) -> Bool {
  decreases max(a, 0)

  if not (0 <= a < own.parts.size and 0 <= b < own.parts.size) { return false }
  if a == b { return true }
  (first, second) = (own.parts[a], own.parts[b])
  first.parent < a
    and second.parent < b
    and first.kind == second.kind
    and (first.role is :field) == (second.role is :field)
    and (first.role is :case(_)) == (second.role is :case(_))
    and say_the_same(other, first.name, second.name)
    and is_like(own, other, first.parent, second.parent)
}
