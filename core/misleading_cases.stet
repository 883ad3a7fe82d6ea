// Finds the cases whose names a clue mustn't go by.
part of names

// The cases whose name would take them from one field to another, although both types make a choice
// in both. The names of the fields and of the cases then contradict each other.
pub fn strayed_cases(outlines: Both<Outline>) -> Both<Set<PartId>> {
  (left, right) = (choices_by_name(outlines.left), choices_by_name(outlines.right))
  fields = choice_fields(outlines.left).intersection(choice_fields(outlines.right))
  var strayed = Both { left: Set<PartId>(), right: Set<PartId>() }
  for name, from in left {
    to = right.get(name) else continue
    (before, after) =
      (fields_around(outlines.left, from, fields), fields_around(outlines.right, to, fields))
    if not (before.has_all(after) or after.has_all(before)) {
      strayed.left.extend(from)
      strayed.right.extend(to)
    }
  }

  strayed
}

fn choices_by_name(outline: Outline) -> Map<Text, List<PartId>> {
  claim every _, ids in result {
    every id in ids { id < outline.parts.size }
  }

  var choices = Map<Text, List<PartId>>()
  for id, part in outline.parts {
    if part.is_choice() { choices.get_or_insert(part.key, []).push(id) }
  }

  choices
}

// The names of the fields that are variants or optionals.
fn choice_fields(outline: Outline) -> Set<Text> {
  Set.of(outline.parts.filter_map(part => {
    if part.role is :field and part.kind is :variant | :optional { copy part.key } else { none }
  }))
}

fn fields_around(outline: Outline, parts: [PartId], known: Set<Text>) -> Set<Text> {
  proved require every id in parts { id < outline.parts.size }

  Set.of(parts.flat_map(id => field_names(outline, id, known)))
}

// The names that one type repeats more often than the other on the way to a choice, as
// `{ billing: P }` does if P has a field called `billing`. Nothing says which of those is the other
// type's.
pub fn uneven_names(outlines: Both<Outline>, shared: Set<Text>) -> Set<Text> {
  (left, right) = (repeated_names(outlines.left, shared), repeated_names(outlines.right, shared))
  Set.of(
    left.difference(right).union(right.difference(left)).keys().flat_map(fact => copy fact.words)
  )
}

fn repeated_names(outline: Outline, shared: Set<Text>) -> Set<Fact> {
  var repeated = Set<Fact>()
  for id, part in outline.parts {
    if part.kind is :variant | :optional {
      repeated.extend(each_name(field_names(outline, id, shared)).filter(fact => fact.time > 1))
    }
  }

  repeated
}

// The parts that a clue only tells from another by `uneven` names, as it does `g.k` from `g.g.k`.
pub fn look_alikes(basis: Basis, outline: Outline, uneven: Set<Text>) -> Set<PartId> {
  var by_rest = Map<List<Text>, Map<Fact, PartId>>()
  for id in 0..outline.parts.size {
    for fact in facts(basis, outline, id, Set()) {
      by_rest.get_or_insert(fact.words.filter(word => not uneven.has(word)), Map())[fact] = id
    }
  }

  Set.of(by_rest.values().filter(parts => parts.size > 1).flat_map(parts => parts.values()))
}
