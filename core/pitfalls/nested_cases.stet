// Finds the marks by which a clue could take an outer case for an inner one of the same name, as
// with the two `err`s in `r: <ok: <ok | err> | err>`, or the two `none`s in `r: T??`.
import ../basis { Basis }
import ../expansion { Expansion }
import ../given_places { given_route }
import ../groups { Both, Mark }
import ../outline { Outline, PartId }

// How a case's name is repeated inside its variant.
pub data Repeats {
  levels: Int = 0,         // How many levels of namesakes it has there, in any field.
  is_outer: Bool = false,  // Whether one is in the same field, or in a field of the same name.
}

// How the cases of one type repeat each other's names.
pub type Nesting {
  cases: Map<PartId, Repeats>,
  basics: Map<PartId, Repeats>,  // A basic part takes after the named cases that hold it.
  row_counts: Map<PartId, Int>,  // How many rows have each part.
}

// Returns none if there's nothing to mistake. Nor is there if one type has more rows, since no
// plans can come of it.
pub fn find_nestings(sides: Both<Expansion>) -> Both<Nesting>? {
  if sides.left.rows.size != sides.right.rows.size { return none }
  (left, right) = (repeated_cases(sides.left.outline), repeated_cases(sides.right.outline))
  if not (left.any((_, case) => case.is_outer) or right.any((_, case) => case.is_outer)) {
    return none
  }

  Both { left: Nesting(sides.left, left), right: Nesting(sides.right, right) }
}

// The cases that have namesakes inside their variants.
pub fn repeated_cases(outline: Outline) -> Map<PartId, Repeats> {
  all = namesake_levels(outline, _ => "")
  if all.is_empty() { return Map() }
  outer = namesake_levels(outline, id => copy outline.parts[outline.nearest_field(id)].key)
  Map.of_pairs(all.map((id, levels) => (id, Repeats { levels, is_outer: outer.has(id) })))
}

fn Nesting.new(own: Expansion, take cases: Map<PartId, Repeats>) -> Nesting {
  outline = own.outline
  var basics = Map<PartId, Repeats>(), row_counts = Map<PartId, Int>()
  for id, part in outline.parts {
    if part.kind is not :basic(_) { continue }
    around = given_route(outline, id).filter_map(step => copy cases.get(step))
    levels = around.map(each => each.levels).max() else continue
    basics[id] = Repeats { levels, is_outer: around.any(each => each.is_outer) }
  }

  for row in own.rows {
    for id in row { row_counts.increment(id) }
  }

  Nesting { cases, basics, row_counts }
}

// For each case that has namesakes inside its variant, how many levels of them. Cases are only
// namesakes if `field_of` says the same of their variants.
fn namesake_levels(outline: Outline, field_of: fn(PartId) -> Text) -> Map<PartId, Int> {
  // For each name, the later cases that aren't inside another of that name, with the nearest last.
  var later = Map<(Text, Text), List<PartId>>(), levels = Map<PartId, Int>()
  for id, variant in reverse outline.parts {
    invariant every _, cases in later {
      every case in cases { case < outline.parts.size }
    }

    if variant.kind is not :variant | :optional { continue }
    field = field_of(id)
    for _, case in variant.children {
      invariant every _, cases in later {
        every each in cases { each < outline.parts.size }
      }

      edit namesakes = later.get_or_insert((copy field, copy outline.parts[case].key), [])

      // Another spelling of the name in this variant is no further in.
      if namesakes.last() is some(other) and outline.parts[other].parent == id {
        if levels.get(other) is some(level) { levels[case] = level }
        continue
      }

      inside = namesakes.split_off(namesakes.partition_point(each => each >= variant.end))
      if inside.map(inner => levels.get(inner) else 0).max() is some(deepest) {
        levels[case] = deepest
        levels.increment(case)
      }

      namesakes.push(case)
    }
  }

  levels
}

// A mark, with how many levels of namesakes its part has.
type Leveled = (Mark, Int)

// The marks that each side mustn't go by. An outer case on the other side has each, and this side
// has it less often at that level, so here it could as well be about the inner case.
pub fn mistakable_marks(
  nestings: Both<Nesting>,
  basis: Basis,
  marks: Both<List<List<Mark>>>,
) -> Both<Set<Mark>> {
  outer = Both {
    left: nestings.left.outer_marks(basis, marks.left),
    right: nestings.right.outer_marks(basis, marks.right),
  }

  wanted = outer.left.union(outer.right)
  left = nestings.left.count(basis, marks.left, wanted)
  right = nestings.right.count(basis, marks.right, wanted)
  Both { left: rarer(outer.right, left, right), right: rarer(outer.left, right, left) }
}

fn rarer(marks: Set<Leveled>, here: Map<Leveled, i128>, there: Map<Leveled, i128>) -> Set<Mark> {
  Set.of(
    marks.filter(each => (here.get(each) else 0) < (there.get(each) else 0)).map(each => each.0)
  )
}

fn Nesting.outer_marks(self, basis: Basis, marks: [List<Mark>]) -> Set<Leveled> {
  var outer = Set<Leveled>()
  for id, held in marks {
    for mark in held {
      if @repeats(basis, id).is_outer { outer.add((mark, @level(basis, id))) }
    }
  }

  outer
}

fn Nesting.repeats(self, basis: Basis, id: PartId) -> Repeats {
  known = if basis.reads is :basics { @basics } else { @cases }
  known.get(id) else Repeats {}
}

// A name that's taken alone is about every case that has it, at any level.
fn Nesting.level(self, basis: Basis, id: PartId) -> Int {
  if basis.words.is_lone_name() { return 0 }
  @repeats(basis, id).levels
}

// How often the rows have each of the wanted marks at its level.
fn Nesting.count(
  self,
  basis: Basis,
  marks: [List<Mark>],
  wanted: Set<Leveled>,
) -> Map<Leveled, i128> {
  var parts = Map<Leveled, List<PartId>>()
  for id, held in marks {
    for mark in held {
      leveled = (mark, @level(basis, id))
      if wanted.has(leveled) { parts.get_or_insert(leveled, []).push(id) }
    }
  }

  Map.of_pairs(parts.map((leveled, ids) => (leveled, @times_in_rows(ids))))
}

// The total is at most the type's size, but the proof that `compare` never panics doesn't know
// that. It does know that one list of Ints can't overflow an i128, which a running total wouldn't
// tell it.
fn Nesting.times_in_rows(self, parts: [PartId]) -> i128 {
  parts.sum(id => i128(@row_counts.get(id) else 0))
}
