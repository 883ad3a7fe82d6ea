// What the claims mean by the cases of a type. None of this is compiled.
import ./shape { Shape }
import ./size { cases_extent, exact_extent, fields_extent }

// One case of a type: the choices that lead to it, as a Flat has them, the basic types that it
// holds, and its number of parts.
pub spec data Term { choices: List<Size>, types: List<Text>, parts: Int }

pub spec fn empty_term() -> Term { Term { choices: [], types: [], parts: 0 } }

// The standard list of a type's cases.
pub spec fn terms_of(shape: Shape) -> List<Term> { continued([empty_term()], [], shape) }

// Each of these terms, continued in every way that a part of this type allows. If that part is a
// case of a variant, `choice` has its position.
pub spec fn continued(terms: [Term], choice: [Size], shape: Shape) -> List<Term> {
  match shape {
    :basic(name) => entered(terms, choice, [name])
    :record(fields) => through_fields(entered(terms, choice, []), fields, fields.size)
    :variant(cases) => through_cases(entered(terms, choice, []), cases, cases.size)
    :optional(inner) => {
      inside = entered(terms, choice, [])
      entered(inside, [0], []) + continued(inside, [1], inner)
    }
  }
}

// Each of these terms, with one more part.
pub spec fn entered(terms: [Term], choice: [Size], types: [Text]) -> List<Term> {
  terms.map(term => {
    Term { choices: term.choices + choice, types: term.types + types, parts: term.parts + 1 }
  })
}

// Continued through each of the first `count` fields in turn.
pub spec fn through_fields(terms: [Term], fields: Map<Text, Shape>, count: Int) -> List<Term> {
  if not (0 < count <= fields.size) { return terms }
  continued(through_fields(terms, fields, count - 1), [], fields.value_at(count - 1))
}

// Continued through any one of the first `count` cases.
pub spec fn through_cases(terms: [Term], cases: Map<Text, Shape>, count: Int) -> List<Term> {
  if not (0 < count <= cases.size) { return [] }
  through_cases(terms, cases, count - 1)
    + continued(terms, [Size(count - 1)], cases.value_at(count - 1))
}

// Two types hold the same information if, for any basic types, they have as many cases that hold
// just those. Names, order and grouping play no part in that.
pub spec fn hold_the_same(left: Shape, right: Shape) -> Bool {
  (a, b) = (terms_of(left), terms_of(right))
  every term in a + b { count_like(a, term.types) == count_like(b, term.types) }
}

pub spec fn count_like(terms: [Term], types: [Text]) -> Int {
  terms.count(term => is_permutation(term.types, types))
}

// The number of parts in the whole list, which is what the size limit is about.
pub spec fn list_size(shape: Shape) -> Int {
  claim result == exact_extent(shape).parts

  proof continued_size([empty_term()], [], shape)

  total_parts(terms_of(shape))
}

spec fn total_parts(terms: [Term]) -> Int { terms.sum(term => term.parts) }

// Whether `after` is as large as `before` is with each of its terms joined to each of some cases.
spec fn is_product(after: [Term], before: [Term], cases: Int, parts: Int) -> Bool {
  after.size == before.size * cases
    and total_parts(after) == total_parts(before) * cases + before.size * parts
}

// The size that's worked out beforehand is the size of the list.
pub proof fn continued_size(terms: [Term], choice: [Size], shape: Shape) {
  claim is_product(
    continued(terms, choice, shape),
    terms,
    exact_extent(shape).cases,
    exact_extent(shape).parts,
  )

  spec inside = entered(terms, choice, [])
  entered_size(terms, choice, [])
  match shape {
    :basic(name) => entered_size(terms, choice, [name])
    :record(fields) => fields_size(terms, inside, fields, fields.size)
    :variant(cases) => cases_size(terms, inside, cases, cases.size)
    :optional(inner) => {
      entered_size(inside, [0], [])
      continued_size(inside, [1], inner)
    }
  }
}

proof fn entered_size(terms: [Term], choice: [Size], types: [Text]) {
  claim entered(terms, choice, types).size == terms.size
  claim total_parts(entered(terms, choice, types)) == total_parts(terms) + terms.size
}

proof fn fields_size(terms: [Term], inside: [Term], fields: Map<Text, Shape>, count: Int) {
  require 0 <= count <= fields.size and is_product(inside, terms, 1, 1)

  claim is_product(
    through_fields(inside, fields, count),
    terms,
    fields_extent(fields, count).cases,
    fields_extent(fields, count).parts,
  )

  if count > 0 {
    fields_size(terms, inside, fields, count - 1)
    continued_size(through_fields(inside, fields, count - 1), [], fields.value_at(count - 1))
  }
}

proof fn cases_size(terms: [Term], inside: [Term], cases: Map<Text, Shape>, count: Int) {
  require 0 <= count <= cases.size and is_product(inside, terms, 1, 1)

  claim is_product(
    through_cases(inside, cases, count),
    terms,
    cases_extent(cases, count).cases,
    cases_extent(cases, count).parts,
  )

  if count > 0 {
    cases_size(terms, inside, cases, count - 1)
    continued_size(inside, [Size(count - 1)], cases.value_at(count - 1))
  }
}
