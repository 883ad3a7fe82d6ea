// Why groups are parted by their marks, and by nothing else. None of this is compiled.
part of groups

// A mark is as common in one list as its fact is in the other.
pub proof fn counted_by_fact(marker: Marker, marks: [Mark], facts: [Fact], mark: Mark, fact: Fact) {
  require marker.spells(marks, facts) and marker.spells([mark], [fact])

  claim marks.count_of(mark) == facts.count_of(fact)

  if marks.size > 0 {
    last = marks.size - 1
    counted_by_fact(marker, marks[..last], facts[..last], mark, fact)
  }
}

// Whether each key's group has just the things with those marks, out of the first few on each side.
spec fn is_keyed(
  groups: Map<List<Mark>, Group>,
  whole: Group,
  marks: Marks,
  lefts: Int,
  rights: Int,
) -> Bool {
  every key: List<Mark> {
    (left, right) =
      (picked(whole.left, marks.left, key, lefts), picked(whole.right, marks.right, key, rights))
    if groups.get(key) is some(group) {
      group.left == left and group.right == right
    } else {
      left.size == 0 and right.size == 0
    }
  }
}

proof fn keyed_balance(groups: Map<List<Mark>, Group>, whole: Group, marks: Marks) {
  require whole.is_marked_by(marks)
    and is_keyed(groups, whole, marks, whole.left.size, whole.right.size)

  claim (every _, group in groups { group.left.size == group.right.size })
    == is_permutation(marks.left, marks.right)
  claim every _, group in groups { group.has_one_key(whole, marks) }

  prove every key, group in groups {
    group.left == picked(whole.left, marks.left, key, whole.left.size)
      and group.right == picked(whole.right, marks.right, key, whole.right.size)
  }

  prove every key, group in groups {
    group.left.size == marks.left.count_of(key) and group.right.size == marks.right.count_of(key)
  }
}

proof fn keyed_together(groups: Map<List<Mark>, Group>, whole: Group, marks: Marks) {
  require whole.is_marked_by(marks)
    and is_keyed(groups, whole, marks, whole.left.size, whole.right.size)

  claim every two: Two {
    if is_together([whole], two) and whole.marks_equally(marks, two) {
      is_together(groups.values(), two)
    }
  } by {
    things = whole.on(two.side)
    prove every key, group in groups {
      group.on(two.side) == picked(things, marks_on(marks, two.side), key, things.size)
    }
  }
}

spec fn are_filtered(kept: [List<Mark>], marks: [List<Mark>], telling: Set<Mark>) -> Bool {
  kept.size == marks.size
    and every at in 0..kept.size { kept[at] == marks[at].filter(mark => telling.has(mark)) }
}

spec fn are_held(telling: Set<Mark>, marks: [List<Mark>]) -> Bool {
  every mark in telling {
    any held in marks { held.has(mark) }
  }
}

proof fn telling_marks_are_equal(group: Group, marks: Marks, telling: Set<Mark>, kept: Marks) {
  require are_held(telling, marks.left) and are_held(telling, marks.right)
  require are_filtered(kept.left, marks.left, telling)
    and are_filtered(kept.right, marks.right, telling)

  claim every two: Two {
    if group.marks_alike(marks, two) { group.marks_equally(kept, two) }
  } by {
    (things, held, left_over) =
      (group.on(two.side), marks_on(marks, two.side), marks_on(kept, two.side))
    prove every i in 0..things.size {
      every j in 0..things.size {
        if things[i] == two.a and things[j] == two.b { left_over[i] == left_over[j] }
      }
    } by {
      same_marks_kept(held[i], held[j], telling)
    }
  }
}
