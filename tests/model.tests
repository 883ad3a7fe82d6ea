// A slow and obvious account of what types hold, and random types to try it on. It calls nothing
// of the package's.
import random { Rng }
import shapes { Shape, Value }

// One value for each case of a type. Each basic value is "TYPE@its.place".
pub fn samples(shape: Shape, place: Str = "") -> List<Value> {
  var values = List<Value>()
  if not has_values(shape) { return values }  // Its other fields could have any number of cases.
  match shape {
    :basic(name) => values.push(:basic("{name}@{place}"))
    :optional(inner) => {
      values.push(:optional(none))
      for value in samples(inner, "{place}.some") { values.push(:optional(value)) }
    }
    :variant(cases) => for name, inner in cases {
      for value in samples(inner, "{place}.{name}") { values.push(:case(name, value)) }
    }
    :record(fields) => {
      var records: List<Map<Text, Value>> = [Map()]
      for name, inner in fields {
        var longer = List<Map<Text, Value>>()
        for value in samples(inner, "{place}.{name}") {
          for record in records {
            var with_field = copy record
            with_field[name] = value
            longer.push(with_field)
          }
        }

        records = longer
      }

      for record in records { values.push(:record(record)) }
    }
  }

  values
}

fn has_values(shape: Shape) -> Bool {
  match shape {
    :basic(_) | :optional(_) => true
    :record(fields) => fields.all((_, field) => has_values(field))
    :variant(cases) => cases.any((_, content) => has_values(content))
  }
}

// Each basic value, with the place where it is now.
pub fn contents(value: Value, place: Str = "") -> List<(Text, Text)> {
  match value {
    :basic(text) => [(text, place)]
    :record(fields) =>
      fields.into_list().flat_map(((name, inner)) => contents(inner, "{place}.{name}"))
    :case(name, inner) => contents(inner, "{place}.{name}")
    :optional(some(inner)) => contents(inner, "{place}.some")
    :optional(none) => []
  }
}

// The place of each case that a value has chosen.
pub fn choices(value: Value, place: Str = "") -> List<Text> {
  match value {
    :basic(_) => []
    :record(fields) =>
      fields.into_list().flat_map(((name, inner)) => choices(inner, "{place}.{name}"))
    :case(name, inner) => choices(inner, "{place}.{name}") + ["{place}.{name}"]
    :optional(some(inner)) => choices(inner, "{place}.some") + ["{place}.some"]
    :optional(none) => ["{place}.none"]
  }
}

pub fn part_at(value: Value, place: [Text]) -> Value? {
  [name, ..] = place else return value
  match value {
    :record(fields) => part_at(try fields.get(name), place[1..])
    :case(chosen, inner) if chosen == name => part_at(inner, place[1..])
    :optional(some(inner)) if name == "some" => part_at(inner, place[1..])
    :optional(none) if name == "none" => Value.unit()
    else => none
  }
}

// The basic types of each case. Two types hold the same information when these are equal.
pub fn polynomial(shape: Shape) -> List<List<Text>> {
  terms = samples(shape).map(value => contents(value).map(((text, _)) => copy text.cut('@').0))
  terms.map(term => term.sorted()).sorted()
}

// Whether a value that's made of samples is of a type, with each basic value in a field of its
// type.
pub fn is_of(shape: Shape, value: Value) -> Bool {
  match (shape, value) {
    (:basic(name), :basic(text)) => text.cut('@').0 == name
    (:record(fields), :record(members)) => fields.size == members.size
      and fields.all((name, inner) => members.get(name) is some(member) and is_of(inner, member))
    (:variant(cases), :case(name, content)) =>
      cases.get(name) is some(inner) and is_of(inner, content)
    (:optional(_), :optional(none)) => true
    (:optional(inner), :optional(some(content))) => is_of(inner, content)
    else => false
  }
}

// Makes types from few basic types, so that ties are common. Names come from a few letters too,
// unless they're to be unique.
pub type Maker { rng: Rng, has_unique_names: Bool, names_made: Int = 0 }

pub fn Maker.new(seed: u64, has_unique_names: Bool = false) -> Maker {
  Maker { rng: random.new(seed), has_unique_names }
}

pub fn Maker.below(edit self, n: Int) -> Int { @rng.below(n) }

pub fn Maker.fresh_name(edit self) -> Text {
  @names_made += 1
  "n{@names_made}"
}

fn Maker.name(edit self) -> Text {
  if @has_unique_names { @fresh_name() } else { "{Char(u8('a' + @below(5)))}" }
}

// A type with at most about 3 ^ 4 cases.
pub fn Maker.shape(edit self, depth: Int = 2) -> Shape {
  kind = @below(if depth == 0 { 4 } else { 12 })
  match kind {
    0 | 1 => :basic("T")
    2 => :basic("U")
    3 => if @below(8) == 0 { :variant(Map()) } else { Shape.unit() }
    4 | 5 => :optional(@shape(depth - 1))
    6..=8 => :variant(@members(depth - 1))
    else => :record(@members(depth - 1))
  }
}

fn Maker.members(edit self, depth: Int) -> Map<Text, Shape> {
  var members = Map<Text, Shape>()
  for _ in 0..2 + @below(2) {
    name = @name()
    members[name] = @shape(depth)
  }

  members
}

// The same type, with all its fields and cases in a random order.
pub fn Maker.shuffled(edit self, shape: Shape) -> Shape {
  match shape {
    :basic(_) => shape
    :optional(inner) => :optional(@shuffled(inner))
    :record(fields) => :record(@shuffled_members(fields))
    :variant(cases) => :variant(@shuffled_members(cases))
  }
}

fn Maker.shuffled_members(edit self, members: Map<Text, Shape>) -> Map<Text, Shape> {
  var pairs = members.map((name, inner) => (copy name, @shuffled(inner)))
  @rng.shuffle(edit pairs)
  Map.of_pairs(pairs)
}

// A type that holds the same information, after some regrouping, reordering and factoring.
pub fn Maker.reshaped(edit self, shape: Shape) -> Shape {
  match @shuffled(shape) {
    :basic(name) => :basic(name)
    :optional(inner) => :optional(@reshaped(inner))
    :variant(cases) => :variant(@regrouped(@each_reshaped(cases), inner => :variant(inner)))
    :record(fields) => {
      inner = @each_reshaped(fields)
      if @below(2) == 0 and distributed(inner) is some(variant) { return variant }
      :record(@regrouped(inner, group => :record(group)))
    }
  }
}

fn Maker.each_reshaped(edit self, members: Map<Text, Shape>) -> Map<Text, Shape> {
  Map.of_pairs(members.map((name, inner) => (copy name, @reshaped(inner))))
}

// Sometimes moves some of the members into a new group.
fn Maker.regrouped(
  edit self,
  members: Map<Text, Shape>,
  group_of: fn(Map<Text, Shape>) -> Shape,
) -> Map<Text, Shape> {
  if @below(2) == 0 { return members }
  var outer = Map<Text, Shape>(), inner = Map<Text, Shape>()
  for name, member in members {
    if @below(2) == 0 { outer[name] = member } else { inner[name] = member }
  }

  outer[@fresh_name()] = group_of(inner)
  outer
}

// Repeats a record's other fields inside each case of its first variant.
fn distributed(fields: Map<Text, Shape>) -> Shape? {
  for name, field in fields {
    :variant(cases) = field else continue
    return Shape.variant(Map.of_pairs(cases.map((tag, content) => {
      var inside = copy fields
      inside[name] = content
      (copy tag, Shape.record(inside))
    })))
  }

  none
}

// The same type with other names for its fields and cases.
pub fn renamed(shape: Shape, name_for: fn(Text) -> Text) -> Shape {
  match shape {
    :basic(_) => shape
    :optional(inner) => :optional(renamed(inner, name_for))
    :record(fields) => :record(renamed_members(fields, name_for))
    :variant(cases) => :variant(renamed_members(cases, name_for))
  }
}

fn renamed_members(members: Map<Text, Shape>, name_for: fn(Text) -> Text) -> Map<Text, Shape> {
  var all = Map<Text, Shape>()
  for name, inner in members { all[name_for(name)] = renamed(inner, name_for) }
  all
}
