// What the claims about groups mean. None of this is compiled.
import ./groups { Group, Mark, Side }

// How many times a thing is in these groups.
pub spec fn times_in(groups: [Group], side: Side, thing: Size) -> Int {
  if side is :left {
    groups.sum(group => group.left.count_of(thing))
  } else {
    groups.sum(group => group.right.count_of(thing))
  }
}

// Whether no thing was lost, added or repeated.
pub spec fn has_same_things(after: [Group], before: [Group]) -> Bool {
  every thing: Size {
    times_in(after, :left, thing) == times_in(before, :left, thing)
      and times_in(after, :right, thing) == times_in(before, :right, thing)
  }
}

pub spec fn divides(parts: [Group], whole: Group) -> Bool {
  every thing: Size {
    times_in(parts, :left, thing) == whole.left.count_of(thing)
      and times_in(parts, :right, thing) == whole.right.count_of(thing)
  }
}

// Whether one side has each number below `count` once, and nothing else.
pub spec fn has_each_row(groups: [Group], side: Side, count: Int) -> Bool {
  every row: Size { times_in(groups, side, row) == Int(row < count) }
}

// Whether every thing's number is below the count for its side.
pub spec fn are_below(groups: [Group], left: Int, right: Int) -> Bool {
  every thing: Size {
    (thing < left or times_in(groups, :left, thing) == 0)
      and (thing < right or times_in(groups, :right, thing) == 0)
  }
}

pub spec fn is_below(group: Group, left: Int, right: Int) -> Bool {
  (every thing in group.left { thing < left }) and every thing in group.right { thing < right }
}

pub proof fn each_is_below(groups: [Group], left: Int, right: Int) {
  claim are_below(groups, left, right) == every group in groups { is_below(group, left, right) }
}

pub spec fn all_balanced(groups: [Group]) -> Bool {
  every group in groups { group.left.size == group.right.size }
}

// How many more things there are on the left than on the right.
pub spec fn surplus(groups: [Group]) -> Int {
  groups.sum(group => group.left.size - group.right.size)
}

// Whether two things can no longer be paired.
pub spec fn is_apart(groups: [Group], left: Size, right: Size) -> Bool {
  every group in groups { not (group.left.has(left) and group.right.has(right)) }
}

pub spec fn keeps_apart(after: [Group], before: [Group]) -> Bool {
  every left: Size {
    every right: Size {
      if is_apart(before, left, right) { is_apart(after, left, right) }
    }
  }
}

// Whether groups were only split, and that neither hid a lack of partners nor made one.
pub spec fn refines(after: [Group], before: [Group]) -> Bool {
  has_same_things(after, before)
    and keeps_apart(after, before)
    and all_balanced(after) == all_balanced(before)
}

// Two things on one side.
pub data Two { side: Side, a: Size, b: Size }

// Whether nothing has told them apart, so that any group which has one has the other.
pub spec fn is_together(groups: [Group], two: Two) -> Bool {
  every group in groups {
    group.on(two.side).has(two.a) == group.on(two.side).has(two.b)
  }
}

pub spec fn is_ascending(marks: [Mark]) -> Bool { marks.sorted((a, b) => a < b) }

// Sorted marks that agree on the telling ones are the same once the others are left out.
pub proof fn same_marks_kept(a: [Mark], b: [Mark], telling: Set<Mark>) {
  require is_ascending(a)
    and is_ascending(b)
    and every mark in telling { a.count_of(mark) == b.count_of(mark) }

  spec kept_a = a.filter(mark => telling.has(mark))
  spec kept_b = b.filter(mark => telling.has(mark))

  claim kept_a == kept_b

  prove every mark in kept_a + kept_b { kept_a.count_of(mark) == kept_b.count_of(mark) }

  kept_in_order(a, telling)
  kept_in_order(b, telling)
}

proof fn kept_in_order(marks: [Mark], telling: Set<Mark>) {
  require is_ascending(marks)

  claim is_ascending(marks.filter(mark => telling.has(mark)))

  if marks.size > 0 { kept_in_order(marks[..marks.size - 1], telling) }
}

// Those of the first `count` things whose marks are `key`.
pub spec fn picked(things: [Size], marks: [List<Mark>], key: [Mark], count: Int) -> List<Size> {
  claim if 0 <= count <= things.size == marks.size {
    result.size == marks[..count].count_of(key)
      and (every thing in result {
        any i in 0..count { things[i] == thing and marks[i] == key }
      })
      and every i in 0..count {
        if marks[i] == key { result.has(things[i]) }
      }
  }

  if not (0 < count <= things.size == marks.size) { return [] }
  earlier = picked(things, marks, key, count - 1)
  if marks[count - 1] == key { earlier + [things[count - 1]] } else { earlier }
}

// One more group has been replaced by its parts.
pub proof fn next_refined(done: [Group], parts: [Group], groups: [Group], at: Int) {
  require 0 <= at < groups.size and refines(done, groups[..at]) and refines(parts, [groups[at]])

  claim refines(done + parts, groups[..at + 1])
}

pub proof fn joined_splits(after: [Group], before: [Group], parts: [Group], wholes: [Group]) {
  require has_same_things(after, before) and keeps_apart(after, before)
  require has_same_things(parts, wholes) and keeps_apart(parts, wholes)

  claim has_same_things(after + parts, before + wholes)
    and keeps_apart(after + parts, before + wholes)
}

// A thing is in some groups if and only if it's in one of them.
pub proof fn part_of_whole(groups: [Group], side: Side, thing: Size) {
  claim times_in(groups, side, thing) >= 0
  claim (times_in(groups, side, thing) > 0) == any group in groups { group.on(side).has(thing) }

  if groups.size > 0 { part_of_whole(groups[..groups.size - 1], side, thing) }
}

pub proof fn whole_is_refined(parts: [Group], whole: Group) {
  require divides(parts, whole)

  claim has_same_things(parts, [whole]) and keeps_apart(parts, [whole])
}
