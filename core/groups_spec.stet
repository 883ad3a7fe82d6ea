// What the claims about groups mean. None of this is compiled.
import ./groups { Group, Mark, Side }

// How many times a thing is in these groups.
pub spec fn times_in(groups: [Group], side: Side, thing: Size) -> Int {
  if side is :left {
    groups.sum(group => group.left.count_of(thing))
  } else {
    groups.sum(group => group.right.count_of(thing))
  }
}

// Whether no thing was lost, added or repeated.
pub spec fn has_same_things(after: [Group], before: [Group]) -> Bool {
  every thing: Size {
    times_in(after, :left, thing) == times_in(before, :left, thing)
      and times_in(after, :right, thing) == times_in(before, :right, thing)
  }
}

pub spec fn divides(parts: [Group], whole: Group) -> Bool {
  every thing: Size {
    times_in(parts, :left, thing) == whole.left.count_of(thing)
      and times_in(parts, :right, thing) == whole.right.count_of(thing)
  }
}

// Whether one side has each number below `count` once, and nothing else.
pub spec fn has_each_row(groups: [Group], side: Side, count: Int) -> Bool {
  every row: Size { times_in(groups, side, row) == Int(row < count) }
}

pub spec fn all_balanced(groups: [Group]) -> Bool {
  every group in groups { group.left.size == group.right.size }
}

// How many more things there are on the left than on the right.
pub spec fn surplus(groups: [Group]) -> Int {
  groups.sum(group => group.left.size - group.right.size)
}

// Whether two things can no longer be paired.
pub spec fn is_apart(groups: [Group], left: Size, right: Size) -> Bool {
  every group in groups { not (group.left.has(left) and group.right.has(right)) }
}

pub spec fn keeps_apart(after: [Group], before: [Group]) -> Bool {
  every left: Size {
    every right: Size {
      if is_apart(before, left, right) { is_apart(after, left, right) }
    }
  }
}

// Whether groups were only split, and that neither hid a lack of partners nor made one.
pub spec fn refines(after: [Group], before: [Group]) -> Bool {
  has_same_things(after, before)
    and keeps_apart(after, before)
    and all_balanced(after) == all_balanced(before)
}

// Those of the first `count` things whose marks are `key`.
pub spec fn picked(things: [Size], marks: [List<Mark>], key: [Mark], count: Int) -> List<Size> {
  claim if 0 <= count <= things.size == marks.size {
    result.size == marks[..count].count_of(key)
      and (every thing in result {
        any i in 0..count { things[i] == thing and marks[i] == key }
      })
      and every i in 0..count {
        if marks[i] == key { result.has(things[i]) }
      }
  }

  if not (0 < count <= things.size == marks.size) { return [] }
  earlier = picked(things, marks, key, count - 1)
  if marks[count - 1] == key { earlier + [things[count - 1]] } else { earlier }
}

pub proof fn joined_refines(after: [Group], before: [Group], parts: [Group], wholes: [Group]) {
  require refines(after, before) and refines(parts, wholes)

  claim refines(after + parts, before + wholes)

  joined_splits(after, before, parts, wholes)
  joined_balance(after, parts)
  joined_balance(before, wholes)
}

proof fn joined_balance(first: [Group], last: [Group]) {
  claim all_balanced(first + last) == (all_balanced(first) and all_balanced(last))

  prove every i in 0..first.size { (first + last)[i] == first[i] }
  prove every i in 0..last.size { (first + last)[first.size + i] == last[i] }
}

pub proof fn joined_splits(after: [Group], before: [Group], parts: [Group], wholes: [Group]) {
  require has_same_things(after, before) and keeps_apart(after, before)
  require has_same_things(parts, wholes) and keeps_apart(parts, wholes)

  claim has_same_things(after + parts, before + wholes)
    and keeps_apart(after + parts, before + wholes)

  prove every left: Size {
    every right: Size {
      if is_apart(before + wholes, left, right) { is_apart(after + parts, left, right) }
    }
  } by {
    joined_apart(after, parts, left, right)
    joined_apart(before, wholes, left, right)
  }
}

proof fn joined_apart(first: [Group], last: [Group], left: Size, right: Size) {
  claim is_apart(first + last, left, right)
    == (is_apart(first, left, right) and is_apart(last, left, right))

  prove every i in 0..first.size { (first + last)[i] == first[i] }
  prove every i in 0..last.size { (first + last)[first.size + i] == last[i] }
}

// A thing is in some groups if and only if it's in one of them.
pub proof fn part_of_whole(groups: [Group], side: Side, thing: Size) {
  claim times_in(groups, side, thing) >= 0
  claim (times_in(groups, side, thing) > 0) == any group in groups { group.on(side).has(thing) }

  if groups.size > 0 { part_of_whole(groups[..groups.size - 1], side, thing) }
}

pub proof fn whole_is_refined(parts: [Group], whole: Group) {
  require divides(parts, whole)

  claim has_same_things(parts, [whole]) and keeps_apart(parts, [whole])

  prove every left: Size {
    every right: Size {
      if is_apart([whole], left, right) { is_apart(parts, left, right) }
    }
  } by {
    part_of_whole(parts, :left, left)
    part_of_whole(parts, :right, right)
  }
}
