// What folding a type means, and why it loses nothing about which values the type has. None of this
// is compiled.
import ./flat { Leaves }
import ./flat_spec { field_pieces, field_types_in, fields_fit, fits, pieces, types_in }
import ./shape { Shape }
import ./stand_ins { Meanings }
import ./value { Value }

// Whether two types are written the same, apart from the order of fields and cases.
pub spec fn is_alike(a: Shape, b: Shape) -> Bool {
  match (a, b) {
    (:basic(name), :basic(other)) => name == other
    (:record(members), :record(others))
      | (:variant(members), :variant(others)) => (every name, _ in others { members.has(name) })
        and every name, member in members {
          others.get(name) is some(other) and is_alike(member, other)
        }
    (:optional(inner), :optional(other)) => is_alike(inner, other)
    else => false
  }
}

pub proof fn alike_itself(shape: Shape) {
  claim is_alike(shape, shape)

  match shape {
    :basic(_) => {}
    :record(members) | :variant(members) => {
      prove every _, member in members { is_alike(member, member) } by { alike_itself(member) }
    }
    :optional(inner) => alike_itself(inner)
  }
}

// Whether `folded` is `written`, with each of its basic types in the place of a type that's alike
// to what that means.
pub spec fn is_folded(meanings: Meanings, folded: Shape, written: Shape) -> Bool {
  match (folded, written) {
    (:basic(name), _) => meanings.get(name) is some(meaning) and is_alike(meaning, written)
    (:record(members), :record(others)) | (:variant(members), :variant(others)) =>
      members.size == others.size and are_folded(meanings, members, others)
    (:optional(inner), :optional(other)) => is_folded(meanings, inner, other)
    else => false
  }
}

pub spec fn are_folded(
  meanings: Meanings,
  folded: Map<Text, Shape>,
  written: Map<Text, Shape>,
) -> Bool {
  folded.size <= written.size and every at in 0..folded.size {
    folded.key_at(at) == written.key_at(at)
      and is_folded(meanings, folded.value_at(at), written.value_at(at))
  }
}

pub spec fn extends(now: Meanings, before: Meanings) -> Bool {
  every name, meaning in before { now.get(name) is some(same) and identical(same, meaning) }
}

pub proof fn still_folded(before: Meanings, now: Meanings, folded: Shape, written: Shape) {
  require extends(now, before) and is_folded(before, folded, written)

  claim is_folded(now, folded, written)

  match (folded, written) {
    (:record(members), :record(others)) | (:variant(members), :variant(others)) =>
      members_still_folded(before, now, members, others)
    (:optional(inner), :optional(other)) => still_folded(before, now, inner, other)
    else => {}
  }
}

pub proof fn members_still_folded(
  before: Meanings,
  now: Meanings,
  folded: Map<Text, Shape>,
  written: Map<Text, Shape>,
) {
  require extends(now, before) and are_folded(before, folded, written)

  claim are_folded(now, folded, written)

  prove every at in 0..folded.size {
    is_folded(now, folded.value_at(at), written.value_at(at))
  } by {
    still_folded(before, now, folded.value_at(at), written.value_at(at))
  }
}

// Alike types have the same values.
proof fn alike_values(a: Shape, b: Shape, value: Value) {
  require is_alike(a, b)

  claim fits(a, value, :basic) == fits(b, value, :basic)

  match (a, b, value) {
    (:record(fields), :record(others), :record(members)) => {
      prove every name, field in fields {
        if others.get(name) is some(other) and members.get(name) is some(member) {
          fits(field, member, :basic) == fits(other, member, :basic)
        }
      } by {
        alike_values(field, others[name], members[name])
      }

      each_field_fits(fields, members, fields.size)
      each_field_fits(others, members, others.size)
    }
    (:variant(cases), :variant(others), :case(name, content)) => {
      if cases.position(name) is some(at) and others.position(name) is some(other) {
        alike_values(cases.value_at(at), others.value_at(other), content)
      }
    }
    (:optional(inner), :optional(other), :optional(some(content))) =>
      alike_values(inner, other, content)
    else => {}
  }
}

proof fn each_field_fits(fields: Map<Text, Shape>, members: Map<Text, Value>, count: Int) {
  require 0 <= count <= fields.size

  claim fields_fit(fields, members, count, :basic) == every at in 0..count {
    members.get(fields.key_at(at)) is some(member) and fits(fields.value_at(at), member, :basic)
  }

  if count > 0 { each_field_fits(fields, members, count - 1) }
}

// Whether each value is of the type that its basic type means.
pub spec fn are_meant(meanings: Meanings, types: [Text], values: [Value]) -> Bool {
  types.size == values.size and every at, name in types {
    meanings.get(name) is some(meaning) and fits(meaning, values[at], :basic)
  }
}

// A value is of the written type if it fits the folded one, with a value of the right type in the
// place of each basic type.
pub proof fn unfolded_values(meanings: Meanings, folded: Shape, written: Shape, value: Value) {
  spec types = types_in(folded, value)
  spec values = pieces(folded, value).basics

  require is_folded(meanings, folded, written)

  claim if fits(folded, value, :anything) { types.size == values.size }
  claim fits(written, value, :basic)
    == (fits(folded, value, :anything) and are_meant(meanings, types, values))

  match (folded, written, value) {
    (:basic(name), _, _) => {
      prove types[0] == name and identical(values[0], value)
      alike_values(meanings[name], written, value)
    }
    (:record(fields), :record(others), :record(members)) => {
      same_positions(meanings, fields, others)
      unfolded_fields(meanings, fields, others, members, fields.size)
    }
    (:variant(cases), :variant(others), :case(name, content)) => {
      same_positions(meanings, cases, others)
      if cases.position(name) is some(at) {
        unfolded_values(meanings, cases.value_at(at), others.value_at(at), content)
      }
    }
    (:optional(inner), :optional(other), :optional(some(content))) =>
      unfolded_values(meanings, inner, other, content)
    else => {}
  }
}

proof fn same_positions(meanings: Meanings, folded: Map<Text, Shape>, written: Map<Text, Shape>) {
  require folded.size == written.size and are_folded(meanings, folded, written)

  claim every name: Text { folded.position(name) == written.position(name) }
}

proof fn unfolded_fields(
  meanings: Meanings,
  folded: Map<Text, Shape>,
  written: Map<Text, Shape>,
  members: Map<Text, Value>,
  count: Int,
) {
  spec types = field_types_in(folded, members, count)
  spec values = field_pieces(folded, members, count).basics

  require 0 <= count <= folded.size and are_folded(meanings, folded, written)

  claim if fields_fit(folded, members, count, :anything) { types.size == values.size }
  claim fields_fit(written, members, count, :basic)
    == (fields_fit(folded, members, count, :anything) and are_meant(meanings, types, values))

  if count > 0 and members.get(folded.key_at(count - 1)) is some(member) {
    last = folded.value_at(count - 1)
    unfolded_fields(meanings, folded, written, members, count - 1)
    unfolded_values(meanings, last, written.value_at(count - 1), member)
  }
}

spec fn are_basic(values: [Value]) -> Bool { values.all(value => value is :basic(_)) }

// The same for a type that isn't folded, where each basic type takes a basic value.
pub proof fn plain_values(shape: Shape, value: Value) {
  claim fits(shape, value, :basic)
    == (fits(shape, value, :anything) and are_basic(pieces(shape, value).basics))

  match (shape, value) {
    (:record(fields), :record(members)) => plain_fields(fields, members, fields.size)
    (:variant(cases), :case(name, content)) => if cases.position(name) is some(at) {
      plain_values(cases.value_at(at), content)
    }
    (:optional(inner), :optional(some(content))) => plain_values(inner, content)
    else => {}
  }
}

proof fn plain_fields(fields: Map<Text, Shape>, members: Map<Text, Value>, count: Int) {
  require 0 <= count <= fields.size

  claim fields_fit(fields, members, count, :basic)
    == (fields_fit(fields, members, count, :anything)
      and are_basic(field_pieces(fields, members, count).basics))

  if count > 0 and members.get(fields.key_at(count - 1)) is some(member) {
    plain_fields(fields, members, count - 1)
    plain_values(fields.value_at(count - 1), member)
  }
}
