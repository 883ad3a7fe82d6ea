// Why a type's list of cases has one term for each way to make its choices, and no others. None of
// this is compiled.
import ./flat_spec { Pieces, field_pieces, field_types_in, fields_fit, fits, pieces, types_in }
import ./shape { Shape }
import ./terms { Term, continued, empty_term, entered, terms_of, through_cases, through_fields }
import ./value { Value }

// Where a part's choices end in a list of them, and the basic types that it then holds.
pub spec data Reading { end: Int, types: List<Text> }

// Follows the choices from `at` on through a part, if they can be made there.
pub spec fn follow(shape: Shape, choices: [Size], at: Int) -> Reading? {
  claim if result is some(reading) {
    at <= reading.end and (at > choices.size or reading.end <= choices.size)
  }

  match shape {
    :basic(name) => Reading { end: at, types: [name] }
    :record(fields) => follow_fields(fields, fields.size, choices, at)
    :variant(cases) => {
      if not (0 <= at < choices.size and choices[at] < cases.size) { return none }
      follow(cases.value_at(choices[at]), choices, at + 1)
    }
    :optional(inner) => {
      if not (0 <= at < choices.size and choices[at] < 2) { return none }
      if choices[at] == 0 {
        Reading { end: at + 1, types: [] }
      } else {
        follow(inner, choices, at + 1)
      }
    }
  }
}

pub spec fn follow_fields(
  fields: Map<Text, Shape>,
  count: Int,
  choices: [Size],
  at: Int,
) -> Reading? {
  claim if result is some(reading) {
    at <= reading.end and (at > choices.size or reading.end <= choices.size)
  }

  if not (0 < count <= fields.size) { return Reading { end: at, types: [] } }
  first = follow_fields(fields, count - 1, choices, at) else return none
  last = follow(fields.value_at(count - 1), choices, first.end) else return none
  Reading { end: last.end, types: first.types + last.types }
}

pub proof fn fewer_fields_followed(fields: Map<Text, Shape>, count: Int, choices: [Size], at: Int) {
  require 0 <= count <= fields.size

  claim if follow_fields(fields, fields.size, choices, at) is some(all) {
    follow_fields(fields, count, choices, at) is some(first) and first.types.size <= all.types.size
  }

  decreases fields.size - count

  if count < fields.size { fewer_fields_followed(fields, count + 1, choices, at) }
}

// Whether these are all the choices of one of a type's cases, which holds these basic types.
pub spec fn is_case(shape: Shape, choices: [Size], types: [Text]) -> Bool {
  follow(shape, choices, 0) is some(reading)
    and reading.end == choices.size
    and reading.types == types
}

// Whether the choices go on with `part` at `at`.
spec fn has_at(choices: [Size], at: Int, part: [Size]) -> Bool {
  0 <= at
    and at + part.size <= choices.size
    and every i in 0..part.size { choices[at + i] == part[i] }
}

spec fn leads_to(term: Term, choices: [Size]) -> Bool { has_at(choices, 0, term.choices) }

// A value's choices are those of a case, which has a type for each of its basic values.
pub proof fn value_is_followed(shape: Shape, value: Value, choices: [Size], at: Int) {
  require fits(shape, value, :anything) and has_at(choices, at, pieces(shape, value).choices)

  claim is_reading_of(follow(shape, choices, at), at, pieces(shape, value), types_in(shape, value))

  match (shape, value) {
    (:record(fields), :record(members)) =>
      fields_are_followed(fields, members, fields.size, choices, at)
    (:variant(cases), :case(name, content)) => if cases.position(name) is some(n) {
      split_at(choices, at, [n], pieces(cases.value_at(n), content).choices)
      prove choices[at] == n
      value_is_followed(cases.value_at(n), content, choices, at + 1)
    }
    (:optional(inner), :optional(some(content))) => {
      value_is_followed(inner, content, choices, at + 1)
    }
    (:optional(_), _) => prove choices[at] == pieces(shape, value).choices[0]
    else => {}
  }
}

pub spec fn is_reading_of(found: Reading?, at: Int, parts: Pieces, types: [Text]) -> Bool {
  found is some(reading)
    and reading.end == at + parts.choices.size
    and reading.types == types
    and types.size == parts.basics.size
}

proof fn fields_are_followed(
  fields: Map<Text, Shape>,
  members: Map<Text, Value>,
  count: Int,
  choices: [Size],
  at: Int,
) {
  require 0 <= count <= fields.size and fields_fit(fields, members, count, :anything)
  require has_at(choices, at, field_pieces(fields, members, count).choices)

  claim is_reading_of(
    follow_fields(fields, count, choices, at),
    at,
    field_pieces(fields, members, count),
    field_types_in(fields, members, count),
  )

  if count > 0 and members.get(fields.key_at(count - 1)) is some(member) {
    first = field_pieces(fields, members, count - 1).choices
    fields_are_followed(fields, members, count - 1, choices, at)
    value_is_followed(fields.value_at(count - 1), member, choices, at + first.size)
  }
}

proof fn split_at(choices: [Size], at: Int, first: [Size], last: [Size]) {
  claim has_at(choices, at, first + last)
    == (has_at(choices, at, first) and has_at(choices, at + first.size, last))
}

// The terms that these choices could be continuing.
spec fn along(terms: [Term], choices: [Size]) -> List<Term> {
  terms.filter(term => leads_to(term, choices))
}

// Whether just one of the terms leads to these choices, with the first `end` of them and these
// types.
spec fn has_one(terms: [Term], choices: [Size], end: Int, types: [Text]) -> Bool {
  found = along(terms, choices)
  found.size == 1 and found[0].choices.size == end and found[0].types == types
}

spec fn has_none(terms: [Term], choices: [Size]) -> Bool { along(terms, choices).size == 0 }

// Whether the terms along these choices are what this reading says, after the types so far.
spec fn agrees(terms: [Term], choices: [Size], types: [Text], found: Reading?) -> Bool {
  if found is some(reading) {
    has_one(terms, choices, reading.end, types + reading.types)
  } else {
    has_none(terms, choices)
  }
}

proof fn entered_along(
  terms: [Term],
  choice: [Size],
  added: [Text],
  choices: [Size],
  at: Int,
  types: [Text],
) {
  spec after = entered(terms, choice, added)

  claim if has_none(terms, choices) { has_none(after, choices) }
  claim if has_one(terms, choices, at, types) {
    if has_at(choices, at, choice) {
      has_one(after, choices, at + choice.size, types + added)
    } else {
      has_none(after, choices)
    }
  }

  if terms.size > 0 {
    (rest, last) = (terms[..terms.size - 1], terms[terms.size - 1])
    entered_along(rest, choice, added, choices, at, types)
    split_at(choices, 0, last.choices, choice)
    prove after == entered(rest, choice, added) + entered([last], choice, added)
  }
}

proof fn continued_along(
  terms: [Term],
  choice: [Size],
  shape: Shape,
  choices: [Size],
  at: Int,
  types: [Text],
) {
  spec after = continued(terms, choice, shape)

  claim if has_none(terms, choices) { has_none(after, choices) }
  claim if has_one(terms, choices, at, types) {
    if has_at(choices, at, choice) {
      agrees(after, choices, types, follow(shape, choices, at + choice.size))
    } else {
      has_none(after, choices)
    }
  }

  (inside, next) = (entered(terms, choice, []), at + choice.size)
  entered_along(terms, choice, [], choices, at, types)
  match shape {
    :basic(name) => entered_along(terms, choice, [name], choices, at, types)
    :record(fields) => fields_along(inside, fields, fields.size, choices, next, types)
    :variant(cases) => cases_along(inside, cases, cases.size, choices, next, types)
    :optional(inner) => {
      entered_along(inside, [0], [], choices, next, types)
      continued_along(inside, [1], inner, choices, next, types)
    }
  }
}

proof fn fields_along(
  terms: [Term],
  fields: Map<Text, Shape>,
  count: Int,
  choices: [Size],
  at: Int,
  types: [Text],
) {
  require 0 <= count <= fields.size

  spec after = through_fields(terms, fields, count)

  claim if has_none(terms, choices) { has_none(after, choices) }
  claim if has_one(terms, choices, at, types) {
    agrees(after, choices, types, follow_fields(fields, count, choices, at))
  }

  if count > 0 {
    fields_along(terms, fields, count - 1, choices, at, types)
    first = follow_fields(fields, count - 1, choices, at) else Reading { end: at, types: [] }
    continued_along(
      through_fields(terms, fields, count - 1),
      [],
      fields.value_at(count - 1),
      choices,
      first.end,
      types + first.types,
    )
  }
}

proof fn cases_along(
  terms: [Term],
  cases: Map<Text, Shape>,
  count: Int,
  choices: [Size],
  at: Int,
  types: [Text],
) {
  require 0 <= count <= cases.size

  spec after = through_cases(terms, cases, count)

  claim if has_none(terms, choices) { has_none(after, choices) }
  claim if has_one(terms, choices, at, types) {
    if 0 <= at < choices.size and choices[at] < count {
      agrees(after, choices, types, follow(cases.value_at(choices[at]), choices, at + 1))
    } else {
      has_none(after, choices)
    }
  }

  if count > 0 {
    last = Size(count - 1)
    cases_along(terms, cases, last, choices, at, types)
    continued_along(terms, [last], cases.value_at(last), choices, at, types)
  }
}

proof fn list_along(shape: Shape, choices: [Size]) {
  claim agrees(terms_of(shape), choices, [], follow(shape, choices, 0))

  continued_along([empty_term()], [], shape, choices, 0, [])
}

// Each term in the list is a case of the type.
pub proof fn term_is_case(shape: Shape, at: Int) {
  require 0 <= at < terms_of(shape).size

  spec term = terms_of(shape)[at]

  claim is_case(shape, term.choices, term.types)

  list_along(shape, term.choices)
}

// No two terms make the same choices.
pub proof fn terms_differ(shape: Shape, first: Int, last: Int) {
  require 0 <= first < last < terms_of(shape).size

  spec terms = terms_of(shape)

  claim terms[first].choices != terms[last].choices

  choices = terms[first].choices
  list_along(shape, choices)
}

// Each value of a type is in one of the list's cases.
pub proof fn value_has_term(shape: Shape, value: Value) {
  require fits(shape, value, :anything)

  spec parts = pieces(shape, value)

  claim is_case(shape, parts.choices, types_in(shape, value))
    and types_in(shape, value).size == parts.basics.size
  claim any term in terms_of(shape) {
    term.choices == parts.choices and term.types.size == parts.basics.size
  }

  value_is_followed(shape, value, parts.choices, 0)
  list_along(shape, parts.choices)
}
