// A part's given place is its place without the `some` of any optional, which isn't a name that
// anyone chose. It goes by keys, so style counts only if the caller wants it to.
import ./names_spec { given_in }
import ./outline { Outline, PartId }

fn has_given_name(outline: Outline, id: PartId) -> Bool {
  require id < outline.parts.size

  outline.parts[outline.parts[id].parent].kind != :optional
}

// The parts whose names make up a part's given place.
pub fn given_route(outline: Outline, id: PartId) -> List<PartId> {
  require id < outline.parts.size

  outline.route(id).filter(step => has_given_name(outline, step))
}

pub fn given_names(outline: Outline, id: PartId) -> List<Text> {
  require id < outline.parts.size
  claim result == given_in(outline, id)

  given_route(outline, id).map(step => copy outline.parts[step].key)
}

// Gives each part a number for its given place, in less time than it would take to list them all.
// Two outlines' numbers can be compared if they were made with the same `known`.
pub fn number_places(outline: Outline, edit known: Map<(Size, Text), Size>) -> List<Size> {
  claim result.size == outline.parts.size

  var places = List.filled(outline.parts.size, Size(0))
  for id in 1..outline.parts.size {
    (outer, key) = (places[outline.parts[id].parent], outline.parts[id].key)
    places[id] = if has_given_name(outline, id) {
      known.get_or_insert((outer, copy key), known.size + 1)
    } else {
      outer
    }
  }

  places
}
