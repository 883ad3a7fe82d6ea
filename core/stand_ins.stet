// Folds two types, by putting a basic type in the place of each kept field. That stand-in is named
// by the text of the field's type, which is how rules, ties and mismatches come to show it.
import ./groups { Both }
import ./hint { Hint }
import ./kept_fields { kept_places }
import ./naming { Naming }
import ./notation { type_text }
import ./outline { Outline }
import ./shape { Place, Shape }
import ./stand_ins_spec {
  alike_itself, are_folded, extends, is_alike, is_folded, members_still_folded, still_folded,
}

// What each basic type of the folded types stands for. A real one stands for itself.
pub type Meanings = Map<Text, Shape>

pub data Folded { left: Shape, right: Shape, meanings: Meanings }

// Returns none if no field is kept.
pub fn fold_both(left: Shape, right: Shape, hints: [Hint], naming: Naming) -> Folded? {
  claim if result is some(folded) {
    is_folded(folded.meanings, folded.left, left)
      and is_folded(folded.meanings, folded.right, right)
  }

  outlines = Both { left: Outline(left, naming), right: Outline(right, naming) }
  kept = kept_places(outlines, hints)
  if kept.left.is_empty() { return none }

  // The real basic types go in first, so that they keep their names.
  var meanings: Meanings = Map(), place: Place = []
  add_basic_types(outlines.left, edit meanings)
  add_basic_types(outlines.right, edit meanings)
  folded_left = fold(left, kept.left, edit place, edit meanings)
  spec before = meanings
  folded_right = fold(right, kept.right, edit place, edit meanings)
  proof still_folded(before, meanings, folded_left, left)
  Folded { left: folded_left, right: folded_right, meanings }
}

fn add_basic_types(outline: Outline, edit meanings: Meanings) {
  for part in outline.parts {
    if part.kind is :basic(name) { meanings[name] = :basic(name) }
  }
}

// Folds the part that's at `place`.
fn fold(shape: Shape, kept: Set<Place>, edit place: Place, edit meanings: Meanings) -> Shape {
  claim is_folded(meanings, result, shape) and extends(meanings, old meanings)

  match shape {
    :basic(name) => :basic(name_for(shape, name, edit meanings))
    _ if kept.has(place) => :basic(name_for(shape, type_text(shape), edit meanings))
    :record(fields) => :record(fold_members(fields, kept, edit place, edit meanings))
    :variant(cases) => :variant(fold_members(cases, kept, edit place, edit meanings))
    :optional(inner) => {
      place.push("some")
      content = fold(inner, kept, edit place, edit meanings)
      _ = place.pop()
      :optional(content)
    }
  }
}

fn fold_members(
  members: Map<Text, Shape>,
  kept: Set<Place>,
  edit place: Place,
  edit meanings: Meanings,
) -> Map<Text, Shape> {
  claim result.size == members.size and are_folded(meanings, result, members)
  claim extends(meanings, old meanings)

  var folded = Map<Text, Shape>()
  for at in 0..members.size {
    invariant folded.size == at and are_folded(meanings, folded, members)

    place.push(members.key_at(at))
    spec before = meanings
    member = fold(members.value_at(at), kept, edit place, edit meanings)
    proof members_still_folded(before, meanings, folded, members)
    folded[members.key_at(at)] = member
    _ = place.pop()
  }

  folded
}

// The name that stands for a type. That's `name`, with parentheses if it means something else, as
// it may where a Shape that was built by hand has a basic type called `T?`.
fn name_for(shape: Shape, take name: Text, edit meanings: Meanings) -> Text {
  claim meanings.get(result) is some(meaning) and is_alike(meaning, shape)
  claim extends(meanings, old meanings)

  while meanings.get(name) is some(meaning) {
    if are_alike(meaning, shape) { return name }
    name = "({name})"
  }

  proof alike_itself(shape)
  meanings[name] = shape
  name
}

// This is `a == b`, written out because proofs can't see into `==` on a type that holds a Map.
fn are_alike(a: Shape, b: Shape) -> Bool {
  claim result == is_alike(a, b)

  match (a, b) {
    (:basic(name), :basic(other)) => name == other
    (:record(members), :record(others)) | (:variant(members), :variant(others)) => {
      if others.any((name, _) => not members.has(name)) { return false }
      for name, member in members {
        if not (others.get(name) is some(other) and are_alike(member, other)) { return false }
      }

      true
    }
    (:optional(inner), :optional(other)) => are_alike(inner, other)
    else => false
  }
}
