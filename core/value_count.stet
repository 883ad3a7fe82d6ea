// Tells that two types differ without expanding them. Suppose that each basic type has some number
// of values. Then two types that hold the same information have equally many.
//
// The count is exact, and the basic types' numbers are all different and above 1. So it always
// changes if a field or a case is added, removed or given another basic type, unless that makes no
// real difference. A count that was capped or wrapped could miss such a change.
part value_count_proof

import big { Nat }
import siphash { siphash, siphash_spec }
import ./shape { Shape }
import ./terms {
  Term, continued, count_like, empty_term, entered, hold_the_same, terms_of, through_cases,
  through_fields,
}

// Any key would do, since nothing depends on its being secret.
const hash_key: [u8; 16] = [0; 16]

// If this is false, the types are almost certainly the same, but that isn't known.
pub fn surely_differ(left: Shape, right: Shape) -> Bool {
  claim if result { not hold_the_same(left, right) }

  proof same_types_count_the_same(left, right)
  count_values(left).compare(count_values(right)) != 0
}

// allow(may-not-terminate): it goes only as deep as the type does.
fn count_values(shape: Shape) -> Nat {
  claim result.value() == values_of(shape)

  match shape {
    :basic(name) => count_basic(name)
    :record(fields) => multiply(fields, 0, fields.size)
    :variant(cases) => add_up(cases, 0, cases.size)
    :optional(inner) => count_values(inner).add(Nat.from_u64(1))
  }
}

// The name makes the number unique. The hash keeps `<a: T1 | b: T4>` from having the same count as
// `<a: T2 | b: T3>`.
fn count_basic(name: Str) -> Nat {
  claim result.value() == basic_values(name)

  var spelling: List<u8> = [1]
  spelling.extend(name)
  Nat.from_bytes(spelling).shl(32).add(Nat.from_u64(siphash(hash_key, name) >> 32))
}

// These go by halves, since taking one member at a time would copy a long number for each.
fn multiply(fields: Map<Text, Shape>, from: Size, to: Size) -> Nat {
  proved require from <= to <= fields.size
  claim result.value() == fields_values(fields, from, to)

  if from == to { return Nat.from_u64(1) }
  if from + 1 == to { return count_values(fields.value_at(from)) }
  middle = (from + to) / 2
  proof halves(fields, from, middle, to)
  multiply(fields, from, middle).mul(multiply(fields, middle, to))
}

fn add_up(cases: Map<Text, Shape>, from: Size, to: Size) -> Nat {
  proved require from <= to <= cases.size
  claim result.value() == cases_values(cases, from, to)

  if from == to { return Nat.zero() }
  if from + 1 == to { return count_values(cases.value_at(from)) }
  middle = (from + to) / 2
  proof halves(cases, from, middle, to)
  add_up(cases, from, middle).add(add_up(cases, middle, to))
}
