// Descriptions of types.

// The order of a record's fields, or of a variant's cases, means nothing.
pub type Shape =
  | basic(Text)  // Two basic types are the same only if they have the same name.
  | record(Map<Text, Shape>)
  | variant(Map<Text, Shape>)  // A case that holds nothing holds an empty record.
  | optional(Shape)

// The record with no fields, which has just one value.
pub fn Shape.unit() -> Shape { :record(Map()) }

// The names of the fields and cases that lead from the top of a type to one of its parts. An
// optional has two cases, which are called none and some.
pub type Place = List<Text>

pub fn place_text(place: [Text]) -> Text {
  if place.is_empty() { "(top)" } else { place.join(".") }
}

// A place as a refusal shows it, where an empty name mustn't vanish.
pub fn refused_place_text(place: [Text]) -> Text {
  place_text(place.map(name => if name.is_empty() { Text(`""`) } else { copy name }))
}
