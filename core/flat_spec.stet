// What the claims about values mean. None of this is compiled.
import ./flat { Leaves }
import ./shape { Shape }
import ./value { Value }

// Whether a value is of a type.
pub spec fn fits(shape: Shape, value: Value, leaves: Leaves) -> Bool {
  match shape {
    :basic(_) => value is :basic(_) or leaves is :anything
    :record(fields) => value is :record(members)
      and (every name, _ in members { fields.has(name) })
      and fields_fit(fields, members, fields.size, leaves)
    :variant(cases) => value is :case(name, content)
      and cases.position(name) is some(at)
      and fits(cases.value_at(at), content, leaves)
    :optional(inner) => value is :optional(maybe)
      and (if maybe is some(content) { fits(inner, content, leaves) } else { true })
  }
}

// Whether each of the first `count` fields has a member of its type.
pub spec fn fields_fit(
  fields: Map<Text, Shape>,
  members: Map<Text, Value>,
  count: Int,
  leaves: Leaves,
) -> Bool {
  if not (0 < count <= fields.size) { return true }
  fields_fit(fields, members, count - 1, leaves)
    and members.get(fields.key_at(count - 1)) is some(member)
    and fits(fields.value_at(count - 1), member, leaves)
}

// Whether two values are equal, taking a record's fields in any order, as `==` does.
pub spec fn is_same(a: Value, b: Value) -> Bool {
  match a {
    :basic(text) => b is :basic(other) and text == other
    :record(members) => b is :record(others)
      and (every name, _ in others { members.has(name) })
      and every name, member in members {
        others.get(name) is some(other) and is_same(member, other)
      }
    :case(name, content) =>
      b is :case(other_name, other) and name == other_name and is_same(content, other)
    :optional(none) => b is :optional(none)
    :optional(some(content)) => b is :optional(some(other)) and is_same(content, other)
  }
}

// A Flat of any size.
pub spec data Pieces { choices: List<Size>, basics: List<Value> }

pub spec fn joined(a: Pieces, b: Pieces) -> Pieces {
  Pieces { choices: a.choices + b.choices, basics: a.basics + b.basics }
}

pub spec fn no_pieces() -> Pieces { Pieces { choices: [], basics: [] } }

pub spec fn chosen(choice: Size) -> Pieces { Pieces { choices: [choice], basics: [] } }

// What a value that fits is taken apart into.
pub spec fn pieces(shape: Shape, value: Value) -> Pieces {
  match shape {
    :basic(_) => Pieces { choices: [], basics: [value] }
    :record(fields) => {
      :record(members) = value else return no_pieces()
      field_pieces(fields, members, fields.size)
    }
    :variant(cases) => {
      :case(name, content) = value else return no_pieces()
      at = cases.position(name) else return no_pieces()
      joined(chosen(at), pieces(cases.value_at(at), content))
    }
    :optional(inner) => {
      :optional(some(content)) = value else return chosen(0)
      joined(chosen(1), pieces(inner, content))
    }
  }
}

pub spec fn field_pieces(
  fields: Map<Text, Shape>,
  members: Map<Text, Value>,
  count: Int,
) -> Pieces {
  if not (0 < count <= fields.size) { return no_pieces() }
  member = members.get(fields.key_at(count - 1)) else return no_pieces()
  joined(field_pieces(fields, members, count - 1), pieces(fields.value_at(count - 1), member))
}

// The basic type of the field that each of a value's basic values is in, in the order of its
// pieces.
pub spec fn types_in(shape: Shape, value: Value) -> List<Text> {
  match (shape, value) {
    (:basic(name), _) => [name]
    (:record(fields), :record(members)) => field_types_in(fields, members, fields.size)
    (:variant(cases), :case(name, content)) => {
      at = cases.position(name) else return []
      types_in(cases.value_at(at), content)
    }
    (:optional(inner), :optional(some(content))) => types_in(inner, content)
    else => []
  }
}

pub spec fn field_types_in(
  fields: Map<Text, Shape>,
  members: Map<Text, Value>,
  count: Int,
) -> List<Text> {
  if not (0 < count <= fields.size) { return [] }
  member = members.get(fields.key_at(count - 1)) else return []
  field_types_in(fields, members, count - 1) + types_in(fields.value_at(count - 1), member)
}

// Whether each basic value in `after` was in a field of the same basic type in `before`.
pub spec fn has_same_types(from: Shape, before: Value, to: Shape, after: Value) -> Bool {
  (old_values, old_types) = (pieces(from, before).basics, types_in(from, before))
  (new_values, new_types) = (pieces(to, after).basics, types_in(to, after))
  old_types.size == old_values.size
    and new_types.size == new_values.size
    and every at, value in new_values {
      any source in 0..old_values.size {
        identical(old_values[source], value) and old_types[source] == new_types[at]
      }
    }
}

// Two values of a type that come apart into the same pieces are the same. For the induction, each
// may be followed by more pieces, which are then the same too.
pub proof fn pieces_decide(shape: Shape, a: Value, b: Value, after_a: Pieces, after_b: Pieces) {
  require fits(shape, a, :anything) and fits(shape, b, :anything)
  require identical(joined(pieces(shape, a), after_a), joined(pieces(shape, b), after_b))

  claim is_same(a, b) and identical(after_a, after_b)

  match (shape, a, b) {
    (:basic(_), _, _) => {
      prove identical(joined(pieces(shape, a), after_a).basics[0], a)
      same_as_itself(a)
    }
    (:record(fields), :record(x), :record(y)) => {
      field_pieces_decide(fields, x, y, fields.size, after_a, after_b)
    }
    (:variant(cases), :case(name, x), :case(other, y)) => if cases.position(name) is some(at) {
      prove joined(pieces(shape, a), after_a).choices[0] == at
      prove cases.position(other) == at
      strip_choice(
        at,
        pieces(cases.value_at(at), x),
        pieces(cases.value_at(at), y),
        after_a,
        after_b,
      )
      pieces_decide(cases.value_at(at), x, y, after_a, after_b)
    }
    (:optional(inner), :optional(some(x)), :optional(some(y))) => {
      strip_choice(1, pieces(inner, x), pieces(inner, y), after_a, after_b)
      pieces_decide(inner, x, y, after_a, after_b)
    }
    (:optional(_), _, _) => {
      prove joined(pieces(shape, a), after_a).choices[0] == pieces(shape, a).choices[0]
      prove joined(pieces(shape, b), after_b).choices[0] == pieces(shape, b).choices[0]
    }
    else => {}
  }
}

proof fn same_as_itself(value: Value) {
  claim is_same(value, value)

  match value {
    :record(members) => {
      prove every _, member in members { is_same(member, member) } by { same_as_itself(member) }
    }
    :case(_, content) | :optional(some(content)) => same_as_itself(content)
    else => {}
  }
}

proof fn strip_choice(choice: Size, a: Pieces, b: Pieces, after_a: Pieces, after_b: Pieces) {
  require identical(
    joined(joined(chosen(choice), a), after_a),
    joined(joined(chosen(choice), b), after_b),
  )

  claim identical(joined(a, after_a), joined(b, after_b))
}

proof fn field_pieces_decide(
  fields: Map<Text, Shape>,
  a: Map<Text, Value>,
  b: Map<Text, Value>,
  count: Int,
  after_a: Pieces,
  after_b: Pieces,
) {
  require 0 <= count <= fields.size
    and fields_fit(fields, a, count, :anything)
    and fields_fit(fields, b, count, :anything)
  require identical(
    joined(field_pieces(fields, a, count), after_a),
    joined(field_pieces(fields, b, count), after_b),
  )

  claim identical(after_a, after_b)
  claim every at in 0..count {
    a.get(fields.key_at(at)) is some(x) and b.get(fields.key_at(at)) is some(y) and is_same(x, y)
  }

  if count > 0
      and a.get(fields.key_at(count - 1)) is some(x)
      and b.get(fields.key_at(count - 1)) is some(y) {
    last = fields.value_at(count - 1)
    field_pieces_decide(
      fields,
      a,
      b,
      count - 1,
      joined(pieces(last, x), after_a),
      joined(pieces(last, y), after_b),
    )
    pieces_decide(last, x, y, after_a, after_b)
  }
}

// Members that aren't among the first `count` fields have no effect on those.
pub proof fn others_are_ignored(
  fields: Map<Text, Shape>,
  a: Map<Text, Value>,
  b: Map<Text, Value>,
  count: Int,
) {
  require 0 <= count <= fields.size
  require every at in 0..count {
    identical(a.get(fields.key_at(at)), b.get(fields.key_at(at)))
  }

  claim fields_fit(fields, a, count, :anything) == fields_fit(fields, b, count, :anything)
  claim identical(field_pieces(fields, a, count), field_pieces(fields, b, count))

  if count > 0 { others_are_ignored(fields, a, b, count - 1) }
}

pub proof fn fewer_fields_fit(
  fields: Map<Text, Shape>,
  members: Map<Text, Value>,
  count: Int,
  leaves: Leaves,
) {
  require 0 <= count <= fields.size

  claim if fields_fit(fields, members, fields.size, leaves) {
    fields_fit(fields, members, count, leaves)
  }

  decreases fields.size - count

  if count < fields.size { fewer_fields_fit(fields, members, count + 1, leaves) }
}
