// Why twins stay in one group, so that they're never paired. None of this is compiled.
part of matching

spec fn Matcher.parts_of(self, things: Things, side: Side, thing: Size) -> List<PartId> {
  if things is :fields { return [thing] }
  if thing < @sides.on(side).rows.size { @sides.on(side).rows[thing] } else { [] }
}

spec fn Matcher.clue_marks(
  self,
  clue: Clue,
  things: Things,
  side: Side,
  thing: Size,
) -> List<Mark> {
  marks_in(marks_on(clue.marks, side), @parts_of(things, side, thing))
}

spec fn Matcher.are_twins(self, things: Things, two: Two) -> Bool {
  (own, other) = (@sides.on(two.side), @sides.on(two.side.other()).outline)
  if things is :rows {
    are_like_rows(own, other, two.a, two.b)
  } else {
    is_like(own.outline, other, two.a, two.b)
  }
}

spec fn Matcher.keeps_twins(self, things: Things, after: [Group], before: [Group]) -> Bool {
  every two: Two {
    if @are_twins(things, two) and is_together(before, two) { is_together(after, two) }
  }
}

spec fn Matcher.keeps_twin_rows(self, groups: [Group]) -> Bool {
  every two: Two {
    if @are_twins(:rows, two) { is_together(groups, two) }
  }
}

spec fn Matcher.keeps_twin_fields(self, groups: [Group], left: Size, right: Size) -> Bool {
  every two: Two {
    fields = if two.side is :left { @sides.left.fields(left) } else { @sides.right.fields(right) }
    if @are_twins(:fields, two) and fields.has(two.a) and fields.has(two.b) {
      is_together(groups, two)
    }
  }
}

// Whether none of these rows has twin fields.
spec fn lack_twins(sides: Both<Expansion>, pairs: [RowPair]) -> Bool {
  every pair in pairs {
    not has_twin_fields(sides.left, sides.right.outline, pair.left)
      and not has_twin_fields(sides.right, sides.left.outline, pair.right)
  }
}

proof fn twin_rows_have_one_type(matcher: Matcher) {
  claim every two: Two {
    if matcher.are_twins(:rows, two) {
      matcher.sides.on(two.side).term(two.a).types == matcher.sides.on(two.side).term(two.b).types
    }
  } by {
    own = matcher.sides.on(two.side)
    like_parts_have_one_type(
      own.outline,
      matcher.sides.on(two.side.other()).outline,
      own.rows[two.a],
      own.rows[two.b],
    )
  }
}

proof fn twins_look_alike(
  matcher: Matcher,
  clue: Clue,
  things: Things,
  group: Group,
  marks: Marks,
) {
  require clue.is_fair(matcher.sides.left.outline, matcher.sides.right.outline)
    and group.is_marked_by(marks)
  require every at, thing in group.left {
    is_sorted_copy(marks.left[at], matcher.clue_marks(clue, things, :left, thing))
  }

  require every at, thing in group.right {
    is_sorted_copy(marks.right[at], matcher.clue_marks(clue, things, :right, thing))
  }

  claim every two: Two {
    if matcher.are_twins(things, two) { group.marks_alike(marks, two) }
  } by {
    (side, other) = (two.side, two.side.other())
    (a, b) =
      (matcher.clue_marks(clue, things, side, two.a), matcher.clue_marks(clue, things, side, two.b))

    prove every at, thing in group.on(other) { agree_on(marks_on(marks, other)[at], a, b) } by {
      known = matcher.clue_marks(clue, things, other, thing)
      twins_agree(matcher, clue, things, two, thing)
      prove is_sorted_copy(marks_on(marks, other)[at], known)
      prove every mark in marks_on(marks, other)[at] {
        known.count_of(mark) > 0 and known.has(mark)
      }
    }
  }
}

proof fn twins_agree(matcher: Matcher, clue: Clue, things: Things, two: Two, thing: Size) {
  require clue.is_fair(matcher.sides.left.outline, matcher.sides.right.outline)
    and matcher.are_twins(things, two)

  spec side = two.side
  spec other = two.side.other()

  claim agree_on(
    matcher.clue_marks(clue, things, other, thing),
    matcher.clue_marks(clue, things, side, two.a),
    matcher.clue_marks(clue, things, side, two.b),
  )

  like_parts_agree(
    matcher.sides.on(side).outline,
    marks_on(clue.marks, side),
    matcher.sides.on(other).outline,
    marks_on(clue.marks, other),
    matcher.parts_of(things, side, two.a),
    matcher.parts_of(things, side, two.b),
    matcher.parts_of(things, other, thing),
  )
}

// Two different things that are still together aren't in a pair.
proof fn together_is_no_pair(groups: [Group], two: Two) {
  require are_pairs(groups) and times_in(groups, two.side, two.a) > 0 and two.a != two.b

  claim not is_together(groups, two)
}

proof fn twin_fields_tie(matcher: Matcher, groups: [Group], left: Size, right: Size) {
  spec sides = matcher.sides

  require are_pairs(groups)
    and are_field_groups(sides, groups, left, right)
    and matcher.keeps_twin_fields(groups, left, right)

  claim not has_twin_fields(sides.left, sides.right.outline, left)
  claim not has_twin_fields(sides.right, sides.left.outline, right)

  prove every a in sides.left.fields(left) {
    every b in sides.left.fields(left) {
      if a != b { not is_like(sides.left.outline, sides.right.outline, a, b) }
    }
  } by {
    together_is_no_pair(groups, Two { side: :left, a, b })
  }

  prove every a in sides.right.fields(right) {
    every b in sides.right.fields(right) {
      if a != b { not is_like(sides.right.outline, sides.left.outline, a, b) }
    }
  } by {
    together_is_no_pair(groups, Two { side: :right, a, b })
  }
}

proof fn no_twins_are_paired(matcher: Matcher, groups: [Group], pairs: [RowPair], side: Side) {
  spec own = matcher.sides.on(side)
  spec other = matcher.sides.on(side.other()).outline

  require are_paired(matcher.sides, groups, pairs) and lack_twins(matcher.sides, pairs)
  require matcher.keeps_twin_rows(groups) and has_each_row(groups, side, own.rows.size)

  claim not has_twins(own, other)

  prove every row in 0..own.rows.size { not has_twin_fields(own, other, row) } by {
    part_of_whole(groups, side, Size(row))
  }

  prove every row in 0..own.rows.size {
    every earlier in 0..row { not are_like_rows(own, other, earlier, row) }
  } by {
    together_is_no_pair(groups, Two { side, a: Size(earlier), b: Size(row) })
  }
}
