// A slow and obvious account of what types hold. It calls nothing of the package's.
import shapes { Shape, Value }
import ../helpers/parts { contents }

// One value for each case of a type. Each basic value is "TYPE@its.place".
pub fn samples(shape: Shape, place: Str = "") -> List<Value> {
  var values = List<Value>()
  if not has_values(shape) { return values }  // Its other fields could have any number of cases.
  match shape {
    :basic(name) => values.push(:basic("{name}@{place}"))
    :optional(inner) => {
      values.push(:optional(none))
      for value in samples(inner, "{place}.some") { values.push(:optional(value)) }
    }
    :variant(cases) => for name, inner in cases {
      for value in samples(inner, "{place}.{name}") { values.push(:case(name, value)) }
    }
    :record(fields) => {
      var records: List<Map<Text, Value>> = [Map()]
      for name, inner in fields {
        var longer = List<Map<Text, Value>>()
        for value in samples(inner, "{place}.{name}") {
          for record in records {
            var with_field = copy record
            with_field[name] = value
            longer.push(with_field)
          }
        }

        records = longer
      }

      for record in records { values.push(:record(record)) }
    }
  }

  values
}

fn has_values(shape: Shape) -> Bool {
  match shape {
    :basic(_) | :optional(_) => true
    :record(fields) => fields.all((_, field) => has_values(field))
    :variant(cases) => cases.any((_, content) => has_values(content))
  }
}

// The basic types of each case. Two types hold the same information when these are equal.
pub fn polynomial(shape: Shape) -> List<List<Text>> {
  terms = samples(shape).map(value => contents(value).map(((text, _)) => copy text.cut('@').0))
  terms.map(term => term.sorted()).sorted()
}

// Whether a value that's made of samples is of a type, with each basic value in a field of its
// type.
pub fn is_of(shape: Shape, value: Value) -> Bool {
  match (shape, value) {
    (:basic(name), :basic(text)) => text.cut('@').0 == name
    (:record(fields), :record(members)) => fields.size == members.size
      and fields.all((name, inner) => members.get(name) is some(member) and is_of(inner, member))
    (:variant(cases), :case(name, content)) =>
      cases.get(name) is some(inner) and is_of(inner, content)
    (:optional(_), :optional(none)) => true
    (:optional(inner), :optional(some(content))) => is_of(inner, content)
    else => false
  }
}
