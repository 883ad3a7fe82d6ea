// Why groups that are all pairs use every row and every field once. None of this is compiled.
part of matching

// How many things of this kind a side has.
spec fn Matcher.count(self, things: Things, side: Side) -> Int { @sides.on(side).count(things) }

spec fn Matcher.has_groups(self, things: Things, groups: [Group]) -> Bool {
  are_below(groups, @count(things, :left), @count(things, :right))
}

spec fn Matcher.has_group(self, things: Things, group: Group) -> Bool {
  is_below(group, @count(things, :left), @count(things, :right))
}

spec fn are_pairs(groups: [Group]) -> Bool {
  every group in groups { group.left.size == 1 and group.right.size == 1 }
}

spec fn firsts(groups: [Group], side: Side) -> List<Size> {
  groups.map(group => first_of(group, side))
}

spec fn first_of(group: Group, side: Side) -> Size {
  if group.on(side).size > 0 { group.on(side)[0] } else { 0 }
}

// Whether groups have each basic part of two rows once, and only put those of one type together.
spec fn are_field_groups(sides: Both<Expansion>, groups: [Group], left: Size, right: Size) -> Bool {
  (every id: PartId {
    times_in(groups, :left, id) == sides.left.fields(left).count_of(id)
      and times_in(groups, :right, id) == sides.right.fields(right).count_of(id)
  })
    and every from: PartId {
      every to: PartId {
        is_apart(groups, from, to)
          or sides.left.outline.type_at(from) == sides.right.outline.type_at(to)
      }
    }
}

// Whether each group is a pair of rows, which has a sound RowPair.
spec fn are_paired(sides: Both<Expansion>, groups: [Group], pairs: [RowPair]) -> Bool {
  pairs.size == groups.size and every at, pair in pairs {
    groups[at].left == [pair.left]
      and groups[at].right == [pair.right]
      and pair.is_sound(sides.left, sides.right)
  }
}

proof fn counted_in_pairs(groups: [Group], side: Side, thing: Size) {
  require are_pairs(groups)

  claim firsts(groups, side).count_of(thing) == times_in(groups, side, thing)

  if groups.size > 0 {
    counted_in_pairs(groups[..groups.size - 1], side, thing)
    last = groups[groups.size - 1]
    prove last.on(side) == [first_of(last, side)]
  }
}

// A list is a shuffle if it has each number below `count` once.
proof fn shuffle_by_counts(numbers: [Size], count: Size) {
  require every number: Size { numbers.count_of(number) == Int(number < count) }

  claim is_shuffle(numbers, count)

  size_by_counts(numbers, count)
}

proof fn size_by_counts(numbers: [Size], count: Size) {
  require every number in 0..count { numbers.count_of(Size(number)) == 1 }

  claim numbers.count(number => number < count) == count

  if count > 0 { size_by_counts(numbers, count - 1) }
}

proof fn all_rows_are_paired(sides: Both<Expansion>, groups: [Group], pairs: [RowPair]) {
  require are_paired(sides, groups, pairs)
  require has_each_row(groups, :left, sides.left.rows.size)
    and has_each_row(groups, :right, sides.right.rows.size)

  claim is_pairing(sides.left, sides.right, pairs)

  (lefts, rights) = (pairs.map(pair => pair.left), pairs.map(pair => pair.right))
  prove lefts == firsts(groups, :left) and rights == firsts(groups, :right)
  prove every row: Size {
    lefts.count_of(row) == times_in(groups, :left, row)
      and rights.count_of(row) == times_in(groups, :right, row)
  } by {
    counted_in_pairs(groups, :left, row)
  }

  shuffle_by_counts(lefts, sides.left.rows.size)
}

proof fn sorted_pairs(
  sides: Both<Expansion>,
  pairs: [Group],
  in_order: [Group],
  left: Size,
  right: Size,
) {
  require are_field_groups(sides, pairs, left, right)
    and are_pairs(pairs)
    and is_permutation(in_order, pairs)

  claim are_field_groups(sides, in_order, left, right) and are_pairs(in_order)
}

proof fn sources_are_sound(
  sides: Both<Expansion>,
  pairs: [Group],
  left: Size,
  right: Size,
  sources: [Size],
) {
  spec from = sides.left.fields(left)
  spec to = sides.right.fields(right)

  require are_field_groups(sides, pairs, left, right) and are_pairs(pairs)
  require firsts(pairs, :right).sorted((a, b) => a < b)
  require sources.size == pairs.size and every at, source in sources {
    every i, id in from {
      if id == first_of(pairs[at], :left) { source == i }
    }
  }

  claim is_shuffle(sources, sources.size)
  claim keeps_types(sources, sides.left.term(left).types, sides.right.term(right).types)

  (lefts, rights) = (firsts(pairs, :left), firsts(pairs, :right))
  prove every id: PartId {
    lefts.count_of(id) == from.count_of(id) and rights.count_of(id) == to.count_of(id)
  } by {
    counted_in_pairs(pairs, :left, id)
  }

  prove is_permutation(lefts, from) and is_permutation(rights, to)
  permutation_sorted(rights, to, (a, b) => a < b)
  permutation_size(lefts, from)
  permutation_has_same_items(lefts, from)
  permutation_distinct(lefts, from, id => id)
  prove every at, source in sources { source < from.size and from[source] == lefts[at] } by {
    prove from.has(lefts[at])
  }

  prove every number in 0..from.size {
    any each in sources { each == number }
  }

  prove every at in 0..pairs.size {
    sides.left.outline.type_at(lefts[at]) == sides.right.outline.type_at(rights[at])
  } by {
    prove pairs[at].left.has(lefts[at]) and pairs[at].right.has(rights[at])
    prove not is_apart(pairs, lefts[at], rights[at])
  }
}
