// Why an Outline describes its type. None of this is compiled.
part of outline

// Whether each part from `from` on agrees with the type that it stands for.
spec fn are_sound(parts: [Part], from: Int) -> Bool {
  every id in 0..parts.size { id < from or is_sound(parts, id) }
}

spec fn is_sound(parts: [Part], id: Int) -> Bool {
  opaque

  parts.get(id) is some(part)
    and (id == 0 or part.parent < id)
    and id < part.end <= parts.size
    and is_kind_of(part.kind, part.shape)
    and part.has_values == has_cases(part.shape)
    and part.children.size == member_count(part.shape)
    and are_members(parts, id, part.children, part.end)
}

spec fn has_cases(shape: Shape) -> Bool { exact_extent(shape).cases > 0 }

spec fn is_kind_of(kind: Kind, shape: Shape) -> Bool {
  match shape {
    :basic(name) => kind is :basic(other) and other == name
    :record(_) => kind is :record
    :variant(_) => kind is :variant
    :optional(_) => kind is :optional
  }
}

spec fn member_count(shape: Shape) -> Int {
  match shape {
    :basic(_) => 0
    :record(members) | :variant(members) => members.size
    :optional(_) => 2
  }
}

// Whether a type's field or case at this position is `member`, and has this name and role.
spec fn is_member(shape: Shape, at: Int, name: Text, member: Shape, role: Role) -> Bool {
  match shape {
    :basic(_) => false
    :record(fields) => is_entry(fields, at, name, member) and role is :field
    :variant(cases) => is_entry(cases, at, name, member) and role is :case(n) and n == at
    :optional(inner) => role is :case(n)
      and n == at
      and if at == 0 {
        name == "none" and member is :record(fields) and fields.size == 0
      } else {
        at == 1 and name == "some" and identical(member, inner)
      }
  }
}

spec fn is_entry(members: Map<Text, Shape>, at: Int, name: Text, member: Shape) -> Bool {
  0 <= at < members.size
    and members.position(name) == at
    and identical(member, members.value_at(at))
}

// Whether these are a part's first members, which follow it one after another, and stop at `end`.
spec fn are_members(parts: [Part], id: Int, children: Map<Text, PartId>, end: Int) -> Bool {
  0 <= id < end <= parts.size
    and member_start(parts, id, children, children.size) == end
    and every at in 0..children.size {
      child = children.value_at(at)
      id < child < end
        and child == member_start(parts, id, children, at)
        and parts[child].end <= end
        and parts[child].parent == id
        and is_member(parts[id].shape, at, parts[child].name, parts[child].shape, parts[child].role)
    }
}

spec fn member_start(parts: [Part], id: Int, children: Map<Text, PartId>, at: Int) -> Int {
  if 0 < at <= children.size and parts.get(children.value_at(at - 1)) is some(previous) {
    previous.end
  } else {
    id + 1
  }
}

proof fn key_is_new(members: Map<Text, Shape>, children: Map<Text, PartId>) {
  require children.size < members.size
  require every i in 0..children.size { children.key_at(i) == members.key_at(i) }

  claim not children.has(members.key_at(children.size))
}

// A part's soundness only depends on itself and the parts after it.
proof fn still_sound(before: [Part], after: [Part], from: Int) {
  require 0 <= from and before.size <= after.size and are_sound(before, from)
  require every id in from..before.size { identical(after[id], before[id]) }

  claim every id in from..before.size { is_sound(after, id) }
}

// A part is sound once its last fields are filled in.
proof fn finished(before: [Part], after: [Part], id: Int) {
  require 0 <= id < before.size and before.size == after.size and are_sound(before, id + 1)
  require every i in id + 1..before.size { identical(after[i], before[i]) }
  require identical(after[id].shape, before[id].shape)
    and is_kind_of(after[id].kind, after[id].shape)
  require id == 0 or after[id].parent < id
  require after[id].end == after.size and after[id].children.size == member_count(after[id].shape)
  require are_members(before, id, after[id].children, before.size)
  require after[id].has_values
    == if after[id].kind is :basic(_) | :record {
      every _, child in after[id].children { before[child].has_values }
    } else {
      any _, child in after[id].children { before[child].has_values }
    }

  claim are_sound(after, id)

  still_sound(before, after, id + 1)
  children = after[id].children
  prove are_members(after, id, children, after.size)
  prove every at in 0..children.size {
    before[children.value_at(at)].has_values == has_cases(before[children.value_at(at)].shape)
  } by {
    prove is_sound(before, children.value_at(at))
  }

  match after[id].shape {
    :record(fields) => {
      prove every at in 0..fields.size {
        before[children.value_at(at)].has_values == has_cases(fields.value_at(at))
      }

      record_has_cases(fields, fields.size)
    }
    :variant(cases) => { variant_has_cases(cases, cases.size) }
    :optional(_) => prove before[children.value_at(0)].has_values
    :basic(_) => {}
  }
}

proof fn record_has_cases(fields: Map<Text, Shape>, count: Int) {
  require 0 <= count <= fields.size

  claim (fields_extent(fields, count).cases > 0)
    == every at in 0..count { has_cases(fields.value_at(at)) }

  if count > 0 { record_has_cases(fields, count - 1) }
}

proof fn variant_has_cases(cases: Map<Text, Shape>, count: Int) {
  require 0 <= count <= cases.size

  claim (cases_extent(cases, count).cases > 0)
    == any at in 0..count { has_cases(cases.value_at(at)) }

  if count > 0 { variant_has_cases(cases, count - 1) }
}

proof fn member_is_sound(parts: [Part], id: Int, at: Int) {
  require 0 <= id < parts.size and are_sound(parts, 0) and 0 <= at < parts[id].children.size

  spec child = parts[id].children.value_at(at)

  claim id < child < parts.size and child < parts[child].end <= parts[id].end
  claim child == member_start(parts, id, parts[id].children, at)
  claim is_member(parts[id].shape, at, parts[child].name, parts[child].shape, parts[child].role)
  claim parts[child].has_values == has_cases(parts[child].shape)
  claim if parts[id].kind is :record and parts[id].has_values { parts[child].has_values }

  prove is_sound(parts, id)
  if parts[id].shape is :record(fields) { record_has_cases(fields, fields.size) }
}

proof fn some_case_has_values(parts: [Part], id: Int) {
  require 0 <= id < parts.size and are_sound(parts, 0)
  require parts[id].has_values and parts[id].kind is :variant | :optional

  spec cases = parts[id].children

  claim every at in 0..cases.size { cases.value_at(at) < parts.size }
  claim any at in 0..cases.size { parts[cases.value_at(at)].has_values }

  prove every at in 0..cases.size {
    parts[cases.value_at(at)].has_values == has_cases(parts[cases.value_at(at)].shape)
  }

  if parts[id].shape is :variant(members) { variant_has_cases(members, members.size) }
}

// Terms that have entered a part, continued through its first `count` fields or cases.
spec fn through_members(terms: [Term], shape: Shape, count: Int) -> List<Term> {
  match shape {
    :basic(_) => terms
    :record(fields) => through_fields(terms, fields, count)
    :variant(cases) => through_cases(terms, cases, count)
    :optional(inner) => {
      if count <= 0 { return [] }
      if count == 1 {
        entered(terms, [0], [])
      } else {
        entered(terms, [0], []) + continued(terms, [1], inner)
      }
    }
  }
}

proof fn next_case(outline: Outline, terms: [Term], id: Int, at: Int) {
  require 0 <= id < outline.parts.size and outline.parts[id].kind is :variant | :optional
  require 0 <= at < outline.parts[id].children.size

  spec (part, child) = (outline.parts[id], outline.parts[id].children.value_at(at))

  claim id < child < outline.parts.size and outline.parts[child].end <= part.end
  claim through_members(terms, part.shape, at + 1)
    == through_members(terms, part.shape, at)
      + continued(terms, choice_of(outline.parts[child].role), outline.parts[child].shape)
  claim outline.parts[child].has_values
    or through_members(terms, part.shape, at + 1) == through_members(terms, part.shape, at)

  prove is_sound(outline.parts, id)
  member_is_sound(outline.parts, id, at)
  continued_size(terms, choice_of(outline.parts[child].role), outline.parts[child].shape)
}

// The cases after the last one that has values add nothing.
proof fn last_case(outline: Outline, terms: [Term], id: Int, last: Int, count: Int) {
  require 0 <= id < outline.parts.size and outline.parts[id].kind is :variant | :optional
  require 0 <= last < count <= outline.parts[id].children.size
  require every at in last + 1..count {
    outline.parts.get(outline.parts[id].children.value_at(at)) is some(child)
      and not child.has_values
  }

  claim through_members(terms, outline.parts[id].shape, count)
    == through_members(terms, outline.parts[id].shape, last + 1)

  if count > last + 1 {
    last_case(outline, terms, id, last, count - 1)
    next_case(outline, terms, id, count - 1)
  }
}
