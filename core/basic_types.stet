// Marks for basic types. Unlike a name, these aren't a matter of preference: only things with the
// same basic types can be paired.
import ./expansion { Expansion }
import ./groups { Both, Group, Mark, Marks, Side, marks_on }
import ./groups_spec { Two, all_balanced, divides, has_each_row, is_apart, is_together }
import ./outline { Outline, PartId }
import ./terms { Term, count_like, hold_the_same, terms_of }

// A basic type's mark is its position in `names`.
pub type BasicTypes { names: Map<Text, ()>, marks: Both<List<Mark?>> }

pub spec fn BasicTypes.is_for(self, sides: Both<Expansion>) -> Bool {
  are_marks(@names, @marks.left, sides.left.outline)
    and are_marks(@names, @marks.right, sides.right.outline)
}

spec fn are_marks(names: Map<Text, ()>, marks: [Mark?], outline: Outline) -> Bool {
  marks.size == outline.parts.size and every id, part in outline.parts {
    if part.kind is :basic(name) {
      names.has(name) and marks[id] == names.position(name)
    } else {
      marks[id] is none
    }
  }
}

pub fn BasicTypes.new(sides: Both<Expansion>) -> BasicTypes {
  claim result.is_for(sides)

  var names = Map<Text, ()>()
  add_names(edit names, sides.left.outline)
  add_names(edit names, sides.right.outline)
  marks = Both {
    left: marks_in(names, sides.left.outline),
    right: marks_in(names, sides.right.outline),
  }

  BasicTypes { names, marks }
}

fn add_names(edit names: Map<Text, ()>, outline: Outline) {
  claim every name, _ in old names { names.has(name) }
  claim every part in outline.parts {
    if part.kind is :basic(name) { names.has(name) }
  }

  for part in outline.parts {
    if part.kind is :basic(name) { names[name] = () }
  }
}

fn marks_in(names: Map<Text, ()>, outline: Outline) -> List<Mark?> {
  outline.parts.map(part => if part.kind is :basic(name) { names.position(name) } else { none })
}

// Puts together the rows that hold the same basic types.
pub fn BasicTypes.group_rows(self, sides: Both<Expansion>) -> List<Group> {
  proved require @is_for(sides)
  claim every side in [Side.left, :right] { has_each_row(result, side, sides.on(side).rows.size) }
  claim all_balanced(result) == hold_the_same(sides.left.shape, sides.right.shape)
  claim every two: Two {
    own = sides.on(two.side)
    if two.a < own.rows.size
        and two.b < own.rows.size
        and own.term(two.a).types == own.term(two.b).types {
      is_together(result, two)
    }
  }

  all = Group { left: numbers(sides.left.rows.size), right: numbers(sides.right.rows.size) }
  keys = Both {
    left: @row_keys(@marks.left, sides.left),
    right: @row_keys(@marks.right, sides.right),
  }

  proof keys_decide(@names, keys, terms_of(sides.left.shape), terms_of(sides.right.shape))
  prove every two: Two {
    own = sides.on(two.side)
    if two.a < own.rows.size
        and two.b < own.rows.size
        and own.term(two.a).types == own.term(two.b).types {
      is_together([all], two) and all.marks_equally(keys, two)
    }
  } by {
    (held, types) = (marks_on(keys, two.side), sides.on(two.side).term(two.a).types)
    keys_agree(@names, held[two.a], types, held[two.b], types)
  }

  all.partition(keys)
}

fn numbers(count: Size) -> List<Size> {
  claim result.size == count and every at, number in result { number == at }
  claim every number: Size { result.count_of(number) == Int(number < count) }

  var all = List<Size>()
  for number in 0..count { all.push(number) }
  all
}

fn BasicTypes.row_keys(self, marks: [Mark?], side: Expansion) -> List<List<Mark>> {
  proved require are_marks(@names, marks, side.outline)
  claim are_keys(@names, result, terms_of(side.shape))

  var keys = List<List<Mark>>()
  for row in side.rows { keys.push(@key(marks, side.outline, row)) }

  keys
}

fn BasicTypes.key(self, marks: [Mark?], outline: Outline, row: [PartId]) -> List<Mark> {
  proved require are_marks(@names, marks, outline) and every id in row { id < marks.size }
  claim is_key(@names, result, outline.term(row).types)

  var key = List<Mark>()
  for at, id in row {
    invariant key == positions(@names, outline.term(row[..at]).types)
    invariant every name in outline.term(row[..at]).types { @names.has(name) }

    if marks[id] is some(mark) { key.push(mark) }
  }

  key.sorted()
}

// Puts together the basic parts of two rows that have the same type.
pub fn BasicTypes.group_fields(self, sides: Both<Expansion>, all: Group) -> List<Group> {
  proved require @is_for(sides)
  proved require every id in all.left { sides.left.outline.type_at(id).size == 1 }
  proved require every id in all.right { sides.right.outline.type_at(id).size == 1 }
  claim divides(result, all)
  claim every two: Two {
    own = sides.on(two.side).outline
    if is_together([all], two) and own.type_at(two.a) == own.type_at(two.b) {
      is_together(result, two)
    }
  }

  claim every left: PartId {
    every right: PartId {
      is_apart(result, left, right)
        or sides.left.outline.type_at(left) == sides.right.outline.type_at(right)
    }
  }

  all.partition(Both {
    left: field_keys(@marks.left, all.left),
    right: field_keys(@marks.right, all.right),
  })
}

fn field_keys(marks: [Mark?], fields: [PartId]) -> List<List<Mark>> {
  fields.map(id => [marks[id] else panic("a basic part has a mark")])
}

spec fn positions(names: Map<Text, ()>, types: [Text]) -> List<Mark> {
  types.map(name => names.position(name) else 0)
}

// Whether a key is the marks of these types, in order of size.
spec fn is_key(names: Map<Text, ()>, key: [Mark], types: [Text]) -> Bool {
  (every name in types { names.has(name) })
    and is_permutation(key, positions(names, types))
    and key.sorted((a, b) => a < b)
}

spec fn are_keys(names: Map<Text, ()>, keys: [List<Mark>], terms: [Term]) -> Bool {
  keys.size == terms.size and every at in 0..keys.size { is_key(names, keys[at], terms[at].types) }
}

// Two keys are equal exactly when they stand for the same types, each as many times.
proof fn keys_agree(names: Map<Text, ()>, a: [Mark], a_types: [Text], b: [Mark], b_types: [Text]) {
  require is_key(names, a, a_types) and is_key(names, b, b_types)

  claim (a == b) == is_permutation(a_types, b_types)

  if a == b {
    prove every name in a_types + b_types { a_types.count_of(name) == b_types.count_of(name) } by {
      counted_by_mark(names, a_types, name)
    }
  } else if is_permutation(a_types, b_types) {
    permutation_map(a_types, b_types, name => names.position(name) else 0)
  }
}

proof fn counted_by_mark(names: Map<Text, ()>, types: [Text], name: Text) {
  require names.has(name) and every each in types { names.has(each) }

  claim positions(names, types).count_of(names.position(name) else 0) == types.count_of(name)

  if types.size > 0 { counted_by_mark(names, types[..types.size - 1], name) }
}

proof fn counted_by_key(
  names: Map<Text, ()>,
  keys: [List<Mark>],
  terms: [Term],
  key: [Mark],
  types: [Text],
) {
  require are_keys(names, keys, terms) and is_key(names, key, types)

  claim keys.count_of(key) == count_like(terms, types)

  if keys.size > 0 {
    last = keys.size - 1
    counted_by_key(names, keys[..last], terms[..last], key, types)
    keys_agree(names, keys[last], terms[last].types, key, types)
  }
}

proof fn keys_decide(names: Map<Text, ()>, keys: Marks, left: [Term], right: [Term]) {
  require are_keys(names, keys.left, left) and are_keys(names, keys.right, right)

  claim is_permutation(keys.left, keys.right) == every term in left + right {
    count_like(left, term.types) == count_like(right, term.types)
  }

  (all_keys, terms) = (keys.left + keys.right, left + right)
  prove every at in 0..terms.size {
    keys.left.count_of(all_keys[at]) == count_like(left, terms[at].types)
      and keys.right.count_of(all_keys[at]) == count_like(right, terms[at].types)
  } by {
    counted_by_key(names, keys.left, left, all_keys[at], terms[at].types)
  }
}
