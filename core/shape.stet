// Descriptions of types.

// The order of a record's fields, or of a variant's cases, means nothing.
pub type Shape =
  | basic(Text)  // Two basic types are the same only if they have the same name.
  | record(Map<Text, Shape>)
  | variant(Map<Text, Shape>)  // A case that holds nothing holds an empty record.
  | optional(Shape)

// The record with no fields, which has just one value.
pub fn Shape.unit() -> Shape { :record(Map()) }
