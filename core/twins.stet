// What the claims mean when they say that names leave a choice. None of this is compiled.
import ./expansion { Expansion }
import ./outline { Outline, PartId }

// Whether any field or case of a type has this name. As in the clues, a name is given by its key.
pub spec fn uses(outline: Outline, name: Text) -> Bool {
  any part in outline.parts { part.key == name }
}

// Two names say the same to another type if they're equal, or if it uses neither of them.
pub spec fn say_the_same(other: Outline, a: Text, b: Text) -> Bool {
  a == b or not (uses(other, a) or uses(other, b))
}

// Whether two parts are of the same kind, and their places only differ in names that the other type
// doesn't use. If they're basic, they're of one type.
pub spec fn is_like(own: Outline, other: Outline, a: Int, b: Int) -> Bool {
  decreases max(a, 0)

  if not (0 <= a < own.parts.size and 0 <= b < own.parts.size) { return false }
  if a == b { return true }
  (first, second) = (own.parts[a], own.parts[b])
  first.parent < a
    and second.parent < b
    and first.kind == second.kind
    and (first.role is :field) == (second.role is :field)
    and (first.role is :case(_)) == (second.role is :case(_))
    and say_the_same(other, first.key, second.key)
    and is_like(own, other, first.parent, second.parent)
}

// Whether two cases have like parts, one for one.
pub spec fn are_like_rows(own: Expansion, other: Outline, a: Int, b: Int) -> Bool {
  0 <= a < own.rows.size
    and 0 <= b < own.rows.size
    and are_like(own.outline, other, own.rows[a], own.rows[b])
}

pub spec fn are_like(own: Outline, other: Outline, a: [PartId], b: [PartId]) -> Bool {
  a.size == b.size and every at in 0..a.size { is_like(own, other, a[at], b[at]) }
}

// Whether one case has two like fields.
pub spec fn has_twin_fields(own: Expansion, other: Outline, row: Int) -> Bool {
  any a in own.fields(row) {
    any b in own.fields(row) { a != b and is_like(own.outline, other, a, b) }
  }
}

// Whether names leave a choice between two of a type's cases, or two fields of one case.
pub spec fn has_twins(own: Expansion, other: Outline) -> Bool {
  any row in 0..own.rows.size {
    has_twin_fields(own, other, row)
      or any earlier in 0..row { are_like_rows(own, other, earlier, row) }
  }
}

pub proof fn like_parts_have_one_type(own: Outline, other: Outline, a: [PartId], b: [PartId]) {
  require are_like(own, other, a, b)

  claim own.term(a).types == own.term(b).types

  if a.size > 0 {
    last = a.size - 1
    like_parts_have_one_type(own, other, a[..last], b[..last])
  }
}
