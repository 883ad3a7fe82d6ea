// Why types that hold the same information have equally many values. None of this is compiled.
part of value_count

spec fn basic_values(name: Str) -> Int {
  opaque

  big_endian([1] + name.bytes) * (1 << 32) + Int(siphash_spec(hash_key, name.bytes, 2, 4) >> 32)
}

spec fn values_of(shape: Shape) -> Int {
  match shape {
    :basic(name) => basic_values(name)
    :record(fields) => fields_values(fields, 0, fields.size)
    :variant(cases) => cases_values(cases, 0, cases.size)
    :optional(inner) => values_of(inner) + 1
  }
}

spec fn fields_values(fields: Map<Text, Shape>, from: Int, to: Int) -> Int {
  if not (0 <= from < to <= fields.size) { return 1 }
  fields_values(fields, from, to - 1) * values_of(fields.value_at(to - 1))
}

spec fn cases_values(cases: Map<Text, Shape>, from: Int, to: Int) -> Int {
  if not (0 <= from < to <= cases.size) { return 0 }
  cases_values(cases, from, to - 1) + values_of(cases.value_at(to - 1))
}

proof fn halves(members: Map<Text, Shape>, from: Int, middle: Int, to: Int) {
  require 0 <= from <= middle <= to <= members.size

  claim fields_values(members, from, to)
    == fields_values(members, from, middle) * fields_values(members, middle, to)
  claim cases_values(members, from, to)
    == cases_values(members, from, middle) + cases_values(members, middle, to)

  if middle < to { halves(members, from, middle, to - 1) }
}

// The number of values in a case that holds these basic types.
spec fn product(types: [Text]) -> Int {
  if types.size == 0 { return 1 }
  product(types[..types.size - 1]) * basic_values(types[types.size - 1])
}

spec fn total(terms: [Term]) -> Int { terms.sum(term => product(term.types)) }

// A type has as many values as all of its cases together.
proof fn continued_total(terms: [Term], choice: [Size], shape: Shape) {
  claim total(continued(terms, choice, shape)) == total(terms) * values_of(shape)

  spec inside = entered(terms, choice, [])
  match shape {
    :basic(name) => entered_total(terms, choice, [name])
    :record(fields) => fields_total(inside, fields, fields.size)
    :variant(cases) => cases_total(inside, cases, cases.size)
    :optional(inner) => {
      entered_total(inside, [0], [])
      continued_total(inside, [1], inner)
    }
  }
}

proof fn entered_total(terms: [Term], choice: [Size], types: [Text]) {
  claim total(entered(terms, choice, types)) == total(terms) * product(types)

  if terms.size > 0 {
    (rest, last) = (terms[..terms.size - 1], terms[terms.size - 1])
    entered_total(rest, choice, types)
    joined_product(last.types, types)
  }
}

proof fn joined_product(a: [Text], b: [Text]) {
  claim product(a + b) == product(a) * product(b)

  if b.size > 0 { joined_product(a, b[..b.size - 1]) }
}

proof fn fields_total(terms: [Term], fields: Map<Text, Shape>, count: Int) {
  require 0 <= count <= fields.size

  claim total(through_fields(terms, fields, count))
    == total(terms) * fields_values(fields, 0, count)

  if count > 0 {
    fields_total(terms, fields, count - 1)
    continued_total(through_fields(terms, fields, count - 1), [], fields.value_at(count - 1))
  }
}

proof fn cases_total(terms: [Term], cases: Map<Text, Shape>, count: Int) {
  require 0 <= count <= cases.size

  claim total(through_cases(terms, cases, count)) == total(terms) * cases_values(cases, 0, count)

  if count > 0 {
    cases_total(terms, cases, count - 1)
    continued_total(terms, [Size(count - 1)], cases.value_at(count - 1))
  }
}

// The order of a case's basic types makes no difference.
proof fn reordered_product(a: [Text], b: [Text]) {
  require is_permutation(a, b)

  claim product(a) == product(b)

  if a.size > 0 {
    last = a[a.size - 1]
    if b.find(last) is some(at) {
      (before, after) = (b[..at], b[at + 1..])
      reordered_product(a[..a.size - 1], before + after)
      joined_product(before + [last], after)
    }
  }
}

spec fn are_matched(a: [Term], b: [Term]) -> Bool {
  every term in a + b { count_like(a, term.types) == count_like(b, term.types) }
}

// Each case of one list is canceled against a case of the other that holds the same.
proof fn matched_total(a: [Term], b: [Term]) {
  require are_matched(a, b)

  claim total(a) == total(b)

  if a.size == 0 {
    if b.size > 0 { prove count_like(b, b[0].types) > 0 }
  } else {
    (rest, last) = (a[..a.size - 1], a[a.size - 1])
    if b.find_where(term => is_permutation(term.types, last.types)) is some(at) {
      prove every term in rest + b.without(at) {
        count_like(rest, term.types) == count_like(b.without(at), term.types)
      } by {
        one_fewer(a, a.size - 1, term.types)
        one_fewer(b, at, term.types)
      }

      matched_total(rest, b.without(at))
      reordered_product(b[at].types, last.types)
    }
  }
}

proof fn one_fewer(terms: [Term], at: Int, types: [Text]) {
  require 0 <= at < terms.size

  claim count_like(terms.without(at), types)
    == count_like(terms, types) - Int(is_permutation(terms[at].types, types))
}

proof fn same_types_count_the_same(left: Shape, right: Shape) {
  claim if hold_the_same(left, right) { values_of(left) == values_of(right) }

  if hold_the_same(left, right) {
    matched_total(terms_of(left), terms_of(right))

    // On each side, the cases add up to the type.
    continued_total([empty_term()], [], left)
    continued_total([empty_term()], [], right)
  }
}
