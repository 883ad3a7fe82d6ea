// Finds the names that one type repeats more often than the other, and the parts that only those
// tell apart.
import ../basis { Basis }
import ../groups { Both, Fact }
import ../names { each_name, facts, field_names }
import ../outline { Outline, PartId }

// The names that one type repeats more often than the other on the way to a choice, as
// `{ billing: P }` does if P has a field called `billing`. Nothing says which of those is the other
// type's.
pub fn uneven_names(outlines: Both<Outline>, shared: Set<Text>) -> Set<Text> {
  (left, right) = (repeated_names(outlines.left, shared), repeated_names(outlines.right, shared))
  Set.of(
    left.difference(right).union(right.difference(left)).keys().flat_map(fact => copy fact.words)
  )
}

fn repeated_names(outline: Outline, shared: Set<Text>) -> Set<Fact> {
  var repeated = Set<Fact>()
  for id, part in outline.parts {
    if part.kind is :variant | :optional {
      repeated.extend(each_name(field_names(outline, id, shared)).filter(fact => fact.time > 1))
    }
  }

  repeated
}

// The parts that a clue only tells from another by `uneven` names, as it does `g.k` from `g.g.k`.
pub fn look_alikes(basis: Basis, outline: Outline, uneven: Set<Text>) -> Set<PartId> {
  var by_rest = Map<List<Text>, Map<Fact, PartId>>()
  for id in 0..outline.parts.size {
    for fact in facts(basis, outline, id, Set()) {
      by_rest.get_or_insert(fact.words.filter(word => not uneven.has(word)), Map())[fact] = id
    }
  }

  Set.of(by_rest.values().filter(parts => parts.size > 1).flat_map(parts => parts.values()))
}
