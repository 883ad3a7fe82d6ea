// Makes random types, and reshapes them. It calls nothing of the package's.
import random { Rng }
import shapes { Shape }

// Makes types from few basic types, so that ties are common. Names come from a few letters too,
// unless they're to be unique.
pub type Maker { rng: Rng, has_unique_names: Bool, names_made: Int = 0 }

pub fn Maker.new(seed: u64, has_unique_names: Bool = false) -> Maker {
  Maker { rng: random.new(seed), has_unique_names }
}

pub fn Maker.below(edit self, n: Int) -> Int { @rng.below(n) }

pub fn any_of<T: Copy + Owned>(edit maker: Maker, items: [T]) -> T {
  items[maker.below(items.size)]
}

pub fn Maker.fresh_name(edit self) -> Text {
  @names_made += 1
  "n{@names_made}"
}

fn Maker.name(edit self) -> Text {
  if @has_unique_names { @fresh_name() } else { "{Char(u8('a' + @below(5)))}" }
}

// A type with at most about 3 ^ 4 cases.
pub fn Maker.shape(edit self, depth: Int = 2) -> Shape {
  kind = @below(if depth == 0 { 4 } else { 12 })
  match kind {
    0 | 1 => :basic("T")
    2 => :basic("U")
    3 => if @below(8) == 0 { :variant(Map()) } else { Shape.unit() }
    4 | 5 => :optional(@shape(depth - 1))
    6..=8 => :variant(@members(depth - 1))
    else => :record(@members(depth - 1))
  }
}

fn Maker.members(edit self, depth: Int) -> Map<Text, Shape> {
  var members = Map<Text, Shape>()
  for _ in 0..2 + @below(2) {
    name = @name()
    members[name] = @shape(depth)
  }

  members
}

// The same type, with all its fields and cases in a random order.
pub fn Maker.shuffled(edit self, shape: Shape) -> Shape {
  match shape {
    :basic(_) => shape
    :optional(inner) => :optional(@shuffled(inner))
    :record(fields) => :record(@shuffled_members(fields))
    :variant(cases) => :variant(@shuffled_members(cases))
  }
}

fn Maker.shuffled_members(edit self, members: Map<Text, Shape>) -> Map<Text, Shape> {
  var pairs = members.map((name, inner) => (copy name, @shuffled(inner)))
  @rng.shuffle(edit pairs)
  Map.of_pairs(pairs)
}

// A type that holds the same information, after some regrouping, reordering and factoring.
pub fn Maker.reshaped(edit self, shape: Shape) -> Shape {
  match @shuffled(shape) {
    :basic(name) => :basic(name)
    :optional(inner) => :optional(@reshaped(inner))
    :variant(cases) => :variant(@regrouped(@each_reshaped(cases), inner => :variant(inner)))
    :record(fields) => {
      inner = @each_reshaped(fields)
      if @below(2) == 0 and distributed(inner) is some(variant) { return variant }
      :record(@regrouped(inner, group => :record(group)))
    }
  }
}

fn Maker.each_reshaped(edit self, members: Map<Text, Shape>) -> Map<Text, Shape> {
  Map.of_pairs(members.map((name, inner) => (copy name, @reshaped(inner))))
}

// Sometimes moves some of the members into a new group.
fn Maker.regrouped(
  edit self,
  members: Map<Text, Shape>,
  group_of: fn(Map<Text, Shape>) -> Shape,
) -> Map<Text, Shape> {
  if @below(2) == 0 { return members }
  var outer = Map<Text, Shape>(), inner = Map<Text, Shape>()
  for name, member in members {
    if @below(2) == 0 { outer[name] = member } else { inner[name] = member }
  }

  outer[@fresh_name()] = group_of(inner)
  outer
}

// Repeats a record's other fields inside each case of its first variant.
fn distributed(fields: Map<Text, Shape>) -> Shape? {
  for name, field in fields {
    :variant(cases) = field else continue
    return Shape.variant(Map.of_pairs(cases.map((tag, content) => {
      var inside = copy fields
      inside[name] = content
      (copy tag, Shape.record(inside))
    })))
  }

  none
}
