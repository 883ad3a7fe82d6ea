// Short ways to write types and values.
import shapes { Shape, Value, parse }

pub fn record_of(fields: [(Text, Shape)]) -> Shape { :record(Map.of_pairs(copy fields)) }

// A record of fields f0, f1 and so on, which all have one type.
pub fn wide(count: Int, field_type: Str) -> Text {
  var fields = ""
  for n in 0..count { fields.add("f{n}: {field_type}, ") }
  "\{ {fields}}"
}

// Reads a type in which M stands for the forty fields f1: T? to f40: T?.
pub fn parse_with_m(text: Str) -> Shape {
  parse(text.replace("M", List.filled_by(40, n => "f{n + 1}: T?").join(", ")))
}

pub fn present(text: Str) -> Value { :optional(Value.basic(text)) }

pub fn absent() -> Value { :optional(none) }

pub fn bare(name: Str) -> Value { :case(name, Value.unit()) }

// A record with one field.
pub fn with_field(name: Str, take value: Value) -> Value { Value.of_fields([(name, value)]) }
