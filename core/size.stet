// Works out how large a type's list of cases would be, without making the list.
import ./shape { Shape }

// A count stops at the largest Int, which is above any limit. It can't give up there, because a
// later field that has no values would bring the total back to 0.
type Count = Int where it >= 0

data Extent { cases: Count, parts: Count }

// The number of parts in all of the type's cases together. A part is the type itself, a field or
// a chosen case.
pub fn expanded_size(shape: Shape) -> Int {
  claim result == capped(exact_extent(shape).parts)

  measure(shape).parts
}

fn measure(shape: Shape) -> Extent {
  claim is_capped(result, exact_extent(shape))

  match shape {
    :basic(_) => Extent { cases: 1, parts: 1 }
    :record(fields) => measure_fields(fields)
    :variant(cases) => measure_cases(cases)
    :optional(inner) => with_case(Extent { cases: 1, parts: 2 }, measure(inner))
  }
}

fn measure_fields(fields: Map<Text, Shape>) -> Extent {
  claim is_capped(result, fields_extent(fields, fields.size))

  var total = Extent { cases: 1, parts: 1 }
  for at in 0..fields.size {
    invariant is_capped(total, fields_extent(fields, at))

    spec (so_far, field) = (fields_extent(fields, at), exact_extent(fields.value_at(at)))

    // Capping the factors first changes none of the three products.
    proof capped_product(so_far.cases, field.cases)
    proof capped_product(so_far.parts, field.cases)
    proof capped_product(field.parts, so_far.cases)
    total = with_field(total, measure(fields.value_at(at)))
  }

  total
}

fn measure_cases(cases: Map<Text, Shape>) -> Extent {
  claim is_capped(result, cases_extent(cases, cases.size))

  var total = Extent { cases: 0, parts: 0 }
  for at in 0..cases.size { total = with_case(total, measure(cases.value_at(at))) }
  total
}

// Each case of the record is joined to each case of the field.
fn with_field(record: Extent, field: Extent) -> Extent {
  from_record = record.parts.saturating_mul(field.cases)
  from_field = field.parts.saturating_mul(record.cases)
  Extent {
    cases: record.cases.saturating_mul(field.cases),
    parts: from_record.saturating_add(from_field),
  }
}

// Each new case has the variant itself as one more part.
fn with_case(variant: Extent, content: Extent) -> Extent {
  Extent {
    cases: variant.cases.saturating_add(content.cases),
    parts: variant.parts.saturating_add(content.parts).saturating_add(content.cases),
  }
}

// The same counts with no upper bound, for claims.
pub spec data ExactExtent { cases: Int, parts: Int }

pub spec fn exact_extent(shape: Shape) -> ExactExtent {
  claim result.cases >= 0 and result.parts >= 0

  match shape {
    :basic(_) => ExactExtent { cases: 1, parts: 1 }
    :record(fields) => fields_extent(fields, fields.size)
    :variant(cases) => cases_extent(cases, cases.size)
    :optional(inner) => {
      content = exact_extent(inner)
      ExactExtent { cases: 1 + content.cases, parts: 2 + content.cases + content.parts }
    }
  }
}

// The extent of a record of the first `count` fields.
pub spec fn fields_extent(fields: Map<Text, Shape>, count: Int) -> ExactExtent {
  claim result.cases >= 0 and result.parts >= 0

  if not (0 < count <= fields.size) { return ExactExtent { cases: 1, parts: 1 } }
  (rest, last) = (fields_extent(fields, count - 1), exact_extent(fields.value_at(count - 1)))
  ExactExtent {
    cases: rest.cases * last.cases,
    parts: rest.parts * last.cases + last.parts * rest.cases,
  }
}

// The extent of a variant of the first `count` cases.
pub spec fn cases_extent(cases: Map<Text, Shape>, count: Int) -> ExactExtent {
  claim result.cases >= 0 and result.parts >= 0

  if not (0 < count <= cases.size) { return ExactExtent { cases: 0, parts: 0 } }
  (rest, last) = (cases_extent(cases, count - 1), exact_extent(cases.value_at(count - 1)))
  ExactExtent { cases: rest.cases + last.cases, parts: rest.parts + last.cases + last.parts }
}

pub spec fn capped(count: Int) -> Int { min(count, Int.max_value()) }

spec fn is_capped(extent: Extent, exact: ExactExtent) -> Bool {
  extent.cases == capped(exact.cases) and extent.parts == capped(exact.parts)
}

proof fn capped_product(a: Int, b: Int) {
  require a >= 0 and b >= 0

  claim capped(capped(a) * capped(b)) == capped(a * b)
}
