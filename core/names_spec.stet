// Why the facts that names give can't tell like parts apart. None of this is compiled.
import ./basis { Basis }
import ./groups { Fact }
import ./names { is_presence }
import ./outline { Outline, PartId }
import ./twins { is_like, say_the_same, uses }

// Whether a type uses each of these names.
pub spec fn are_shared(names: Set<Text>, outline: Outline) -> Bool {
  every name in names { uses(outline, name) }
}

spec fn place_in(outline: Outline, id: Int) -> List<Text> {
  outline.steps(id).map(step => outline.parts[step].key)
}

spec fn is_given(outline: Outline, id: PartId) -> Bool {
  outline.parts.get(id) is some(part)
    and outline.parts.get(part.parent) is some(parent)
    and parent.kind != :optional
}

pub spec fn given_in(outline: Outline, id: Int) -> List<Text> {
  claim result.size <= max(id, 0)

  outline.steps(id).filter(step => is_given(outline, step)).map(step => outline.parts[step].key)
}

spec fn own_in(outline: Outline, id: Int) -> List<Text> {
  given = given_in(outline, id)
  given[max(given.size - 1, 0)..]
}

pub spec fn known_in(outline: Outline, id: Int, known: Set<Text>) -> List<Text> {
  claim result.size <= max(id, 0)

  fields = outline.steps(id)
    .filter(step => outline.parts[step].role is :field and known.has(outline.parts[step].key))
  fields.map(step => outline.parts[step].key)
}

pub spec fn numbered(names: [Text]) -> List<Fact> {
  require names.size <= 1 << 56
  claim result.size == names.size and every at, fact in result { fact.words == [names[at]] }

  if names.size == 0 { return [] }
  last = names[names.size - 1]
  numbered(names[..names.size - 1]) + [Fact { words: [last], time: names.count_of(last) }]
}

pub spec fn in_shared_field(outline: Outline, id: Int, shared: Set<Text>) -> Bool {
  decreases max(id, 0)

  if not (0 < id < outline.parts.size) { return false }
  part = outline.parts[id]
  if part.role is :field { return shared.has(part.key) }
  part.parent < id and in_shared_field(outline, part.parent, shared)
}

pub spec fn applies_to(basis: Basis, outline: Outline, id: Int, shared: Set<Text>) -> Bool {
  part = outline.parts.get(id) else return false
  match basis {
    :place | :each_name | :own_name | :held_places | :held_names => part.kind is :basic(_)
    _ if part.role is not :case(_) => false
    :choice_and_place | :choice_and_own_name => true
    :choice_and_shared_names => in_shared_field(outline, id, shared)
    :choice_and_groups => not in_shared_field(outline, id, shared)
    :choice_alone => not is_presence(part.key)
    :presence_alone => is_presence(part.key)
  }
}

pub spec fn facts_of(basis: Basis, outline: Outline, id: Int, shared: Set<Text>) -> List<Fact> {
  if not applies_to(basis, outline, id, shared) { return [] }
  match basis {
    :each_name | :held_names => numbered(given_in(outline, id))
    else => [Fact { words: words_of(basis, outline, id, shared) }]
  }
}

// The words of a clue that gives just one fact.
spec fn words_of(basis: Basis, outline: Outline, id: Int, shared: Set<Text>) -> List<Text> {
  part = outline.parts.get(id) else return []
  match basis {
    :place => place_in(outline, id)
    :held_places => given_in(outline, id)
    :own_name => own_in(outline, id)
    :choice_and_place => place_in(outline, part.parent) + [part.key]
    :choice_and_shared_names | :choice_and_groups => {
      known_in(outline, part.parent, shared).sorted() + [part.key]
    }
    :choice_and_own_name => own_in(outline, part.parent) + [part.key]
    :choice_alone | :presence_alone | :each_name | :held_names => [part.key]
  }
}

spec fn are_used(outline: Outline, words: [Text]) -> Bool {
  every word in words { uses(outline, word) }
}

spec fn are_alike(other: Outline, a: [Text], b: [Text]) -> Bool {
  a.size == b.size and every at in 0..a.size { say_the_same(other, a[at], b[at]) }
}

// What each list of names is, in terms of the parent's.
proof fn one_step(outline: Outline, id: PartId, shared: Set<Text>) {
  require 0 < id < outline.parts.size and outline.parts[id].parent < id

  spec part = outline.parts[id]

  claim place_in(outline, id) == place_in(outline, part.parent) + [part.key]
  claim given_in(outline, id)
    == given_in(outline, part.parent) + if is_given(outline, id) { [part.key] } else { [] }
  claim known_in(outline, id, shared)
    == known_in(outline, part.parent, shared)
      + if part.role is :field and shared.has(part.key) { [part.key] } else { [] }

  prove outline.steps(id) == outline.steps(part.parent) + [id]
}

proof fn names_are_used(outline: Outline, id: PartId, shared: Set<Text>) {
  claim are_used(outline, place_in(outline, id)) and are_used(outline, given_in(outline, id))
  claim are_used(outline, known_in(outline, id, shared))
  decreases id

  if 0 < id < outline.parts.size and outline.parts[id].parent < id {
    names_are_used(outline, outline.parts[id].parent, shared)
    one_step(outline, id, shared)
  }
}

proof fn names_are_alike(own: Outline, other: Outline, a: PartId, b: PartId, shared: Set<Text>) {
  require is_like(own, other, a, b) and are_shared(shared, other)

  claim are_alike(other, place_in(own, a), place_in(own, b))
    and are_alike(other, given_in(own, a), given_in(own, b))
  claim known_in(own, a, shared) == known_in(own, b, shared)
  claim in_shared_field(own, a, shared) == in_shared_field(own, b, shared)
  decreases a

  if a != b {
    names_are_alike(own, other, own.parts[a].parent, own.parts[b].parent, shared)
    one_step(own, a, shared)
    one_step(own, b, shared)
  }
}

proof fn words_are_used(basis: Basis, outline: Outline, id: PartId, shared: Set<Text>) {
  require id < outline.parts.size

  claim are_used(outline, words_of(basis, outline, id, shared))

  names_are_used(outline, id, shared)
  names_are_used(outline, outline.parts[id].parent, shared)
}

proof fn words_are_alike(
  basis: Basis,
  own: Outline,
  other: Outline,
  a: PartId,
  b: PartId,
  shared: Set<Text>,
) {
  require is_like(own, other, a, b) and are_shared(shared, other)

  claim are_alike(other, words_of(basis, own, a, shared), words_of(basis, own, b, shared))

  if a != b {
    names_are_alike(own, other, a, b, shared)
    names_are_alike(own, other, own.parts[a].parent, own.parts[b].parent, shared)
  }
}

proof fn numbered_alike(other: Outline, a: [Text], b: [Text], fact: Fact) {
  require are_alike(other, a, b)
    and a.size <= 1 << 56
    and fact.words.size == 1
    and uses(other, fact.words[0])

  claim numbered(a).count_of(fact) == numbered(b).count_of(fact)
  claim a.count_of(fact.words[0]) == b.count_of(fact.words[0])

  if a.size > 0 {
    numbered_alike(other, a[..a.size - 1], b[..b.size - 1], fact)
  }
}

// Any fact about a part of the other type is as true of one like part as of the other.
pub proof fn twin_facts(
  basis: Basis,
  shared: Set<Text>,
  own: Outline,
  a: PartId,
  b: PartId,
  other: Outline,
  id: PartId,
  at: Size,
) {
  require is_like(own, other, a, b) and are_shared(shared, other)
  require at < facts_of(basis, other, id, shared).size

  spec fact = facts_of(basis, other, id, shared)[at]

  claim facts_of(basis, own, a, shared).count_of(fact)
    == facts_of(basis, own, b, shared).count_of(fact)

  names_are_alike(own, other, a, b, shared)
  if basis is :each_name | :held_names {
    names_are_used(other, id, shared)
    numbered_alike(other, given_in(own, a), given_in(own, b), fact)
  } else {
    words_are_used(basis, other, id, shared)
    words_are_alike(basis, own, other, a, b, shared)
    prove (words_of(basis, own, a, shared) == fact.words)
      == (words_of(basis, own, b, shared) == fact.words)
  }
}
