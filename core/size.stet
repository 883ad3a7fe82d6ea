// Works out how large a type's list of cases would be, without making the list.
import ./shape { Shape }

// A count stops at the largest Int, which is above any limit. It can't give up there, because a
// later field that has no values would bring the total back to 0.
type Count = Int where it >= 0

data Extent { cases: Count, parts: Count }

// The number of parts in all of the type's cases together. A part is the type itself, a field or
// a chosen case.
pub fn expanded_size(shape: Shape) -> Int { measure(shape).parts }

fn measure(shape: Shape) -> Extent {
  match shape {
    :basic(_) => Extent { cases: 1, parts: 1 }
    :record(fields) => measure_fields(fields)
    :variant(cases) => measure_cases(cases)
    :optional(inner) => with_case(Extent { cases: 1, parts: 2 }, measure(inner))
  }
}

fn measure_fields(fields: Map<Text, Shape>) -> Extent {
  var total = Extent { cases: 1, parts: 1 }
  for at in 0..fields.size { total = with_field(total, measure(fields.value_at(at))) }
  total
}

fn measure_cases(cases: Map<Text, Shape>) -> Extent {
  var total = Extent { cases: 0, parts: 0 }
  for at in 0..cases.size { total = with_case(total, measure(cases.value_at(at))) }
  total
}

// Each case of the record is joined to each case of the field.
fn with_field(record: Extent, field: Extent) -> Extent {
  from_record = record.parts.saturating_mul(field.cases)
  from_field = field.parts.saturating_mul(record.cases)
  Extent {
    cases: record.cases.saturating_mul(field.cases),
    parts: from_record.saturating_add(from_field),
  }
}

// Each new case has the variant itself as one more part.
fn with_case(variant: Extent, content: Extent) -> Extent {
  Extent {
    cases: variant.cases.saturating_add(content.cases),
    parts: variant.parts.saturating_add(content.parts).saturating_add(content.cases),
  }
}
