// Looks inside types and values, and changes their parts. It calls nothing of the package's.
import shapes { Hint, Place, Shape, Value }

// `names` is the place without the `some` of any optional.
pub data Part { place: Place, names: Place, shape: Shape, is_field: Bool }

pub fn parts_of(
  shape: Shape,
  place: Place = [],
  names: Place = [],
  is_field: Bool = false,
) -> List<Part> {
  var parts: List<Part> = [Part { place, names, shape, is_field }]
  match shape {
    :basic(_) => {}
    :record(members) | :variant(members) => for name, member in members {
      parts.append(parts_of(member, place + [name], names + [name], shape is :record(_)))
    }
    :optional(inner) => {
      parts.append(parts_of(Shape.unit(), place + ["none"], names + ["none"]))
      parts.append(parts_of(inner, place + ["some"], names))
    }
  }

  parts
}

// The same type, with something else at one place.
pub fn replaced(shape: Shape, place: [Text], part: Shape) -> Shape {
  [name, ..] = place else return part
  match shape {
    :basic(_) => panic("a basic type has no parts")
    :optional(inner) => :optional(replaced(inner, place[1..], part))
    :record(fields) => :record(with_member(fields, name, replaced(fields[name], place[1..], part)))
    :variant(cases) => :variant(with_member(cases, name, replaced(cases[name], place[1..], part)))
  }
}

pub fn with_member(take members: Map<Text, Shape>, name: Str, member: Shape) -> Map<Text, Shape> {
  members[name] = member
  members
}

// The cases of a variant or an optional. Any other type has none.
pub fn cases_of(shape: Shape) -> Map<Text, Shape> {
  match shape {
    :variant(cases) => cases
    :optional(inner) => Map.of_pairs([("none", Shape.unit()), ("some", inner)])
    else => Map()
  }
}

// The same type with other names for its fields and cases.
pub fn renamed(shape: Shape, name_for: fn(Text) -> Text) -> Shape {
  match shape {
    :basic(_) => shape
    :optional(inner) => :optional(renamed(inner, name_for))
    :record(fields) => :record(renamed_members(fields, name_for))
    :variant(cases) => :variant(renamed_members(cases, name_for))
  }
}

fn renamed_members(members: Map<Text, Shape>, name_for: fn(Text) -> Text) -> Map<Text, Shape> {
  var all = Map<Text, Shape>()
  for name, inner in members { all[name_for(name)] = renamed(inner, name_for) }
  all
}

// Each basic value, with the place where it is now.
pub fn contents(value: Value, place: Str = "") -> List<(Text, Text)> {
  match value {
    :basic(text) => [(text, place)]
    :record(fields) =>
      fields.into_list().flat_map(((name, inner)) => contents(inner, "{place}.{name}"))
    :case(name, inner) => contents(inner, "{place}.{name}")
    :optional(some(inner)) => contents(inner, "{place}.some")
    :optional(none) => []
  }
}

// The place of each case that a value has chosen.
pub fn choices(value: Value, place: Str = "") -> List<Text> {
  match value {
    :basic(_) => []
    :record(fields) =>
      fields.into_list().flat_map(((name, inner)) => choices(inner, "{place}.{name}"))
    :case(name, inner) => choices(inner, "{place}.{name}") + ["{place}.{name}"]
    :optional(some(inner)) => choices(inner, "{place}.some") + ["{place}.some"]
    :optional(none) => ["{place}.none"]
  }
}

pub fn part_at(value: Value, place: [Text]) -> Value? {
  [name, ..] = place else return value
  match value {
    :record(fields) => part_at(try fields.get(name), place[1..])
    :case(chosen, inner) if chosen == name => part_at(inner, place[1..])
    :optional(some(inner)) if name == "some" => part_at(inner, place[1..])
    :optional(none) if name == "none" => Value.unit()
    else => none
  }
}

// A place as `contents` and `choices` give it.
pub fn dotted(place: Place) -> Text { place.map(name => ".{name}").join("") }

// The same hints, for the two types the other way round.
pub fn flipped(hints: [Hint]) -> List<Hint> {
  hints.map(hint => match hint {
    :field(left, right) => Hint.field(right, left)
    :case(left, right) => Hint.case(right, left)
  })
}
