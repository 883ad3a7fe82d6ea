// Folds two types, by putting a basic type in the place of each kept field. That stand-in is named
// by the text of the field's type, which is how rules, ties and mismatches come to show it.
import ./groups { Both }
import ./hint { Hint }
import ./kept_fields { kept_places }
import ./notation { type_text }
import ./outline { Outline }
import ./shape { Place, Shape }

// What each basic type of the folded types stands for. A real one stands for itself.
pub type Meanings = Map<Text, Shape>

pub data Folded { left: Shape, right: Shape, meanings: Meanings }

// Returns none if no field is kept.
pub fn fold_both(left: Shape, right: Shape, hints: [Hint]) -> Folded? {
  outlines = Both { left: Outline(left), right: Outline(right) }
  kept = kept_places(outlines, hints)
  if kept.left.is_empty() { return none }

  // The real basic types go in first, so that they keep their names.
  var meanings: Meanings = Map(), place: Place = []
  add_basic_types(outlines.left, edit meanings)
  add_basic_types(outlines.right, edit meanings)
  folded_left = fold(left, kept.left, edit place, edit meanings)
  folded_right = fold(right, kept.right, edit place, edit meanings)
  Folded { left: folded_left, right: folded_right, meanings }
}

fn add_basic_types(outline: Outline, edit meanings: Meanings) {
  for part in outline.parts {
    if part.kind is :basic(name) { meanings[name] = :basic(name) }
  }
}

// Folds the part that's at `place`.
fn fold(shape: Shape, kept: Set<Place>, edit place: Place, edit meanings: Meanings) -> Shape {
  match shape {
    :basic(name) => :basic(name_for(shape, name, edit meanings))
    _ if kept.has(place) => :basic(name_for(shape, type_text(shape), edit meanings))
    :record(fields) => :record(fold_members(fields, kept, edit place, edit meanings))
    :variant(cases) => :variant(fold_members(cases, kept, edit place, edit meanings))
    :optional(inner) => {
      place.push("some")
      content = fold(inner, kept, edit place, edit meanings)
      _ = place.pop()
      :optional(content)
    }
  }
}

fn fold_members(
  members: Map<Text, Shape>,
  kept: Set<Place>,
  edit place: Place,
  edit meanings: Meanings,
) -> Map<Text, Shape> {
  var folded = Map<Text, Shape>()
  for at in 0..members.size {
    place.push(members.key_at(at))
    folded[members.key_at(at)] = fold(members.value_at(at), kept, edit place, edit meanings)
    _ = place.pop()
  }

  folded
}

// The name that stands for a type. That's `name`, with parentheses if it means something else, as
// it may where a Shape that was built by hand has a basic type called `T?`.
fn name_for(shape: Shape, take name: Text, edit meanings: Meanings) -> Text {
  while meanings.get(name) is some(meaning) {
    if are_alike(meaning, shape) { return name }
    name = "({name})"
  }

  meanings[name] = shape
  name
}

// Whether two types are written the same, apart from the order of fields and cases.
fn are_alike(a: Shape, b: Shape) -> Bool { a == b }
