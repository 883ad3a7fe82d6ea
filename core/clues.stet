// The facts about a type's parts that pairings are decided by.
import ./basis { Basis }
import ./groups { Both, Mark, Marker, Side, agree_on, counted_by_fact, marks_on }
import ./names
import ./names_spec { are_shared, facts_of, twin_facts }
import ./outline { Outline, PartId }
import ./twins { are_like, is_like }

// One kind of fact, as the marks that it gives to each part of both types.
pub data Clue { basis: Basis, marks: Both<List<List<Mark>>> }

// `shared` has the names that both types give to a field.
pub fn Clue.new(basis: Basis, outlines: Both<Outline>, shared: Set<Text>) -> Clue {
  proved require are_shared(shared, outlines.left) and are_shared(shared, outlines.right)
  claim result.is_fair(outlines.left, outlines.right)

  var marker = Marker()
  left = mark_parts(edit marker, basis, outlines.left, shared)
  right = mark_parts(edit marker, basis, outlines.right, shared)
  proof marks_are_fair(marker, basis, shared, outlines.left, left, outlines.right, right)
  proof marks_are_fair(marker, basis, shared, outlines.right, right, outlines.left, left)
  Clue { basis, marks: Both { left, right } }
}

fn mark_parts(
  edit marker: Marker,
  basis: Basis,
  outline: Outline,
  shared: Set<Text>,
) -> List<List<Mark>> {
  claim result.size == outline.parts.size and are_spelled(marker, result, basis, outline, shared)
  claim marker.extends(old marker)

  var marks = List<List<Mark>>()
  for id in 0..outline.parts.size {
    invariant marks.size == id and are_spelled(marker, marks, basis, outline, shared)

    marks.push(marker.mark_all(names.facts(basis, outline, id, shared)))
  }

  marks
}

// Every mark that one of these parts has, as marks to take away from both sides.
pub fn Clue.marks_held_by(self, parts: Both<Set<PartId>>) -> Both<Set<Mark>> {
  var all = Set<Mark>()
  for side in Side.all {
    for id, marks in @marks.on(side) {
      if parts.on(side).has(id) { all.extend(marks) }
    }
  }

  Both { left: copy all, right: all }
}

pub fn Clue.without(take self, dropped: Both<Set<Mark>>) -> Clue {
  // All the parts on one side lose the same marks, so it's still fair.
  claim every left: Outline {
    every right: Outline {
      if (old self).is_fair(left, right) { result.is_fair(left, right) }
    }
  }

  if dropped.left.is_empty() and dropped.right.is_empty() { return self }
  marks = Both {
    left: all_but(take @marks.left, dropped.left),
    right: all_but(take @marks.right, dropped.right),
  }

  Clue { basis: @basis, marks }
}

fn all_but(take marks: List<List<Mark>>, dropped: Set<Mark>) -> List<List<Mark>> {
  claim result.size == (old marks).size and every at, held in result {
    held == (old marks)[at].filter(mark => not dropped.has(mark))
  }

  for edit held in marks { held.retain(mark => not dropped.has(mark)) }
  marks
}

pub fn Clue.marks_of(self, side: Side, parts: [PartId]) -> List<Mark> {
  claim result == marks_in(marks_on(@marks, side), parts)

  marks = @marks.on(side)
  var all = List<Mark>()
  for id in parts { all.extend(marks[id]) }
  all
}

pub spec fn marks_in(marks: [List<Mark>], parts: [PartId]) -> List<Mark> {
  parts.flat_map(id => if id < marks.size { marks[id] } else { [] })
}

// Whether the clue treats like parts alike, as far as any part of the other type can tell.
pub spec fn Clue.is_fair(self, left: Outline, right: Outline) -> Bool {
  are_fair(left, @marks.left, right, @marks.right)
    and are_fair(right, @marks.right, left, @marks.left)
}

pub spec fn are_fair(
  own: Outline,
  marks: [List<Mark>],
  other: Outline,
  others: [List<Mark>],
) -> Bool {
  marks.size == own.parts.size and every a in 0..marks.size {
    every b in 0..marks.size {
      if is_like(own, other, a, b) {
        every known in others { agree_on(known, marks[a], marks[b]) }
      }
    }
  }
}

// Lists of like parts only differ in marks that no part of the other type has.
pub proof fn like_parts_agree(
  own: Outline,
  marks: [List<Mark>],
  other: Outline,
  others: [List<Mark>],
  a: [PartId],
  b: [PartId],
  known: [PartId],
) {
  require are_fair(own, marks, other, others) and are_like(own, other, a, b)

  claim agree_on(marks_in(others, known), marks_in(marks, a), marks_in(marks, b))

  if known.size > 0 {
    last = known.size - 1
    like_parts_agree(own, marks, other, others, a, b, known[..last])
    if known[last] < others.size { agree_on_one(own, marks, other, others, a, b, known[last]) }
  }
}

proof fn agree_on_one(
  own: Outline,
  marks: [List<Mark>],
  other: Outline,
  others: [List<Mark>],
  a: [PartId],
  b: [PartId],
  id: PartId,
) {
  require are_fair(own, marks, other, others) and are_like(own, other, a, b) and id < others.size

  claim agree_on(others[id], marks_in(marks, a), marks_in(marks, b))

  if a.size > 0 {
    last = a.size - 1
    agree_on_one(own, marks, other, others, a[..last], b[..last], id)
    prove agree_on(others[id], marks[a[last]], marks[b[last]])
  }
}

spec fn are_spelled(
  marker: Marker,
  marks: [List<Mark>],
  basis: Basis,
  outline: Outline,
  shared: Set<Text>,
) -> Bool {
  every id, held in marks { marker.spells(held, facts_of(basis, outline, id, shared)) }
}

proof fn marks_are_fair(
  marker: Marker,
  basis: Basis,
  shared: Set<Text>,
  own: Outline,
  marks: [List<Mark>],
  other: Outline,
  others: [List<Mark>],
) {
  require marks.size == own.parts.size
    and others.size == other.parts.size
    and are_shared(shared, other)
  require are_spelled(marker, marks, basis, own, shared)
    and are_spelled(marker, others, basis, other, shared)

  claim are_fair(own, marks, other, others)

  prove every a in 0..marks.size {
    every b in 0..marks.size {
      every id in 0..others.size {
        every at, mark in others[id] {
          if is_like(own, other, a, b) { marks[a].count_of(mark) == marks[b].count_of(mark) }
        }
      }
    }
  } by {
    fact = facts_of(basis, other, id, shared)[at]
    counted_by_fact(marker, marks[a], facts_of(basis, own, a, shared), mark, fact)
    twin_facts(basis, shared, own, a, b, other, id, at)
  }
}
