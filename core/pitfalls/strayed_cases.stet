// Finds the cases whose name would take them from one field to another, although both types make a
// choice in both. The names of the fields and of the cases then contradict each other.
import ../groups { Both }
import ../names { field_names }
import ../outline { Outline, PartId }

pub fn strayed_cases(outlines: Both<Outline>) -> Both<Set<PartId>> {
  (left, right) = (choices_by_name(outlines.left), choices_by_name(outlines.right))
  fields = choice_fields(outlines.left).intersection(choice_fields(outlines.right))
  var strayed = Both { left: Set<PartId>(), right: Set<PartId>() }
  for name, from in left {
    to = right.get(name) else continue
    (before, after) =
      (fields_around(outlines.left, from, fields), fields_around(outlines.right, to, fields))
    if not (before.has_all(after) or after.has_all(before)) {
      strayed.left.extend(from)
      strayed.right.extend(to)
    }
  }

  strayed
}

fn choices_by_name(outline: Outline) -> Map<Text, List<PartId>> {
  claim every _, ids in result {
    every id in ids { id < outline.parts.size }
  }

  var choices = Map<Text, List<PartId>>()
  for id, part in outline.parts {
    if part.is_choice() { choices.get_or_insert(part.key, []).push(id) }
  }

  choices
}

// The names of the fields that are variants or optionals.
fn choice_fields(outline: Outline) -> Set<Text> {
  Set.of(outline.parts.filter_map(part => {
    if part.role is :field and part.kind is :variant | :optional { copy part.key } else { none }
  }))
}

fn fields_around(outline: Outline, parts: [PartId], known: Set<Text>) -> Set<Text> {
  proved require every id in parts { id < outline.parts.size }

  Set.of(parts.flat_map(id => field_names(outline, id, known)))
}
