// Random comparisons, for the tests that try them.
import shapes { Case, Hint, Place, Shape, Tie, compare }
import ./maker { Maker, any_of }
import ./parts { renamed }

// Two types that hold the same information, whose names agree only by chance.
pub fn related_pair(edit maker: Maker) -> (Shape, Shape) {
  left = maker.shape(3)
  shift = maker.below(3)
  right = renamed(maker.reshaped(left), name => if name.size == 1 and name[0] <= 'b' + shift {
    "{Char(u8('a' + (name[0] - 'a' + 1) % (2 + shift)))}"
  } else {
    name
  })

  (left, right)
}

// Two types, which mostly hold the same information.
pub fn random_pair(edit maker: Maker) -> (Shape, Shape) {
  (left, related) = related_pair(edit maker)
  (left, if maker.below(4) == 0 { maker.shape() } else { related })
}

// Two types that hold the same information, and mostly have optional or variant fields in common.
// Some of those are renamed, and some are spelled out as cases.
pub fn pair_with_alike_fields(edit maker: Maker) -> (Shape, Shape) {
  common = [Shape.optional(maker.shape(1)), maker.shape(1 + maker.below(2))]
  var left = Map<Text, Shape>(), right = Map<Text, Shape>()
  for name in ["a", "b", "c"] {
    field = if maker.below(3) == 0 { maker.shape() } else { any_of(edit maker, common) }
    left[name] = field
    other_name: Text = if maker.below(3) == 0 { "{name}_" } else { name }
    right[other_name] = if maker.below(4) == 0 { maker.reshaped(field) } else { field }
  }

  if maker.below(3) == 0 and right.swap_remove("a") is some(moved) {
    right["g"] = :record(Map.of_pairs([("b", moved)]))
  }

  other = Shape.record(right)
  (:record(left), if maker.below(4) == 0 { maker.reshaped(other) } else { maker.shuffled(other) })
}

pub fn is_small(shape: Shape) -> Bool {
  compare(shape, shape, size_limit: 600) is not :too_large(_)
}

// The basic types that a case holds.
pub fn types_of(case: Case) -> List<Text> {
  case.fields.map(field => copy field.basic_type).sorted()
}

// All the hints that would answer a tie.
pub fn answers(tie: Tie) -> List<Hint> {
  match tie {
    :fields(left, right) => left.flat_map(from => right.map(to => Hint.field(from, to)))
    :cases(left, right) => right.map(to => Hint.case(left[0].choices, to.choices))
    :wandering(field, places) => places.map(to => Hint.field(field, to))
  }
}

pub fn random_hint(edit maker: Maker, left: Shape, right: Shape) -> Hint {
  (from, to) = (random_place(edit maker, left), random_place(edit maker, right))
  if maker.below(2) == 0 { :field(from, to) } else { :case([from], [to]) }
}

fn random_place(edit maker: Maker, shape: Shape) -> Place {
  (name, inner) = match shape {
    :record(members) | :variant(members) if not members.is_empty() => {
      any_of(edit maker, members.into_list())
    }
    :optional(content) => (Text("some"), copy content)
    else => return []
  }

  var place: Place = [name]
  if maker.below(3) > 0 { place.append(random_place(edit maker, inner)) }
  place
}

// Up to four hints. Where there's a tie most of them answer it, since few others can be followed.
pub fn random_hints(edit maker: Maker, left: Shape, right: Shape) -> List<Hint> {
  var hints = List<Hint>()
  for _ in 0..maker.below(5) {
    verdict = compare(left, right, hints) catch _ { :different([]) }
    if verdict is :ambiguous(ties) and maker.below(4) > 0 {
      hints.push(any_of(edit maker, answers(any_of(edit maker, ties))))
    } else {
      hints.push(random_hint(edit maker, left, right))
    }
  }

  hints
}
