// Tells that two types differ without expanding them. Suppose that each basic type has some number
// of values. Then two types that hold the same information have equally many.
//
// The count is exact, and the basic types' numbers are all different and above 1. So it always
// changes if a field or a case is added, removed or given another basic type, unless that makes no
// real difference. A count that was capped or wrapped could miss such a change.
import big { Nat }
import siphash { siphash }
import ./shape { Shape }

// If this is false, the types are almost certainly the same, but that isn't known.
pub fn surely_differ(left: Shape, right: Shape) -> Bool {
  count_values(left).compare(count_values(right)) != 0
}

fn count_values(shape: Shape) -> Nat {
  match shape {
    :basic(name) => count_basic(name)
    :record(fields) => multiply(fields, 0, fields.size)
    :variant(cases) => add_up(cases, 0, cases.size)
    :optional(inner) => count_values(inner).add(Nat.from_u64(1))
  }
}

// The name makes the number unique. The hash keeps `<a: T1 | b: T4>` from having the same count as
// `<a: T2 | b: T3>`.
fn count_basic(name: Str) -> Nat {
  Nat.from_bytes(concat([[1], name, siphash([0; 16], name).be_bytes()[..4]]))
}

// These go by halves, since taking one member at a time would copy a long number for each.
fn multiply(fields: Map<Text, Shape>, from: Size, to: Size) -> Nat {
  if from == to { return Nat.from_u64(1) }
  if from + 1 == to { return count_values(fields.value_at(from)) }
  middle = (from + to) / 2
  multiply(fields, from, middle).mul(multiply(fields, middle, to))
}

fn add_up(cases: Map<Text, Shape>, from: Size, to: Size) -> Nat {
  if from == to { return Nat.zero() }
  if from + 1 == to { return count_values(cases.value_at(from)) }
  middle = (from + to) / 2
  add_up(cases, from, middle).add(add_up(cases, middle, to))
}
