// Narrows down which things on the left may be paired with which on the right. The things are
// rows, or the basic values of two rows.
//
// Nothing here goes by a thing's number or position. Two things on one side are only ever parted
// because their marks differ, which is why no pairing is arbitrary.

part groups_proof

import ./groups_spec {
  Two, all_balanced, divides, has_same_things, is_ascending, is_together, picked, refines,
  same_marks_kept, surplus, whole_is_refined,
}

pub type Side = left | right

pub fn Side.other(self) -> Side {
  if self is :left { :right } else { :left }
}

pub data Both<T: Owned> { left: T, right: T }

pub fn Both.on(self, side: Side) -> read T {
  claim identical(result, if side is :left { @left } else { @right })

  match side {
    :left => @left
    :right => @right
  }
}

// What the things in a group are: row numbers, or the basic parts of a pair of rows.
pub type Things = rows | fields

// Things that nothing has told apart so far. Each one's counterpart is on the group's other side.
pub data Group { left: List<Size> = [], right: List<Size> = [] }

pub spec fn Group.on(self, side: Side) -> List<Size> {
  if side is :left { @left } else { @right }
}

pub fn Group.is_balanced(self) -> Bool { @left.size == @right.size }

pub fn Group.is_pair(self) -> Bool { @left.size == 1 and @right.size == 1 }

pub fn Group.has_choice(self) -> Bool { not (@is_pair() or @left.is_empty() or @right.is_empty()) }

// Stands for a fact about a thing, such as a name that it has.
pub type Mark = Int

// Some words that are true of a thing. If they're true of it again, that's another fact.
pub data Fact { words: List<Text>, time: Int = 1 }

// Gives each different Fact a Mark of its own.
pub type Marker { marks: Map<Fact, Mark> = Map() }
  claim every at in 0..@marks.size { @marks.value_at(at) == at }

pub fn Marker.new() -> Marker { Marker {} }

// Whether these marks stand for these facts.
pub spec fn Marker.spells(self, marks: [Mark], facts: [Fact]) -> Bool {
  marks.size == facts.size and every at, fact in facts { @marks.get(fact) == marks[at] }
}

pub spec fn Marker.extends(self, earlier: Marker) -> Bool {
  every fact, mark in earlier.marks { @marks.get(fact) == mark }
}

pub fn Marker.mark_all(edit self, facts: [Fact]) -> List<Mark> {
  claim @spells(result, facts) and @extends(old self)

  var marks = List<Mark>()
  for fact in facts { marks.push(@marks.get_or_insert(fact, @marks.size)) }

  marks
}

// The marks of each thing in a group.
pub type Marks = Both<List<List<Mark>>>

pub spec fn Group.is_marked_by(self, marks: Marks) -> Bool {
  marks.left.size == @left.size and marks.right.size == @right.size
}

// Each thing's marks are sorted, so that their order doesn't count.
pub fn Group.marks(self, marks_of: fn(Side, Size) -> List<Mark>) -> Marks {
  claim @is_marked_by(result)
  claim every at, thing in @left { is_sorted_copy(result.left[at], marks_of(:left, thing)) }
  claim every at, thing in @right { is_sorted_copy(result.right[at], marks_of(:right, thing)) }

  Both {
    left: @left.map(thing => marks_of(:left, thing).sorted()),
    right: @right.map(thing => marks_of(:right, thing).sorted()),
  }
}

pub spec fn is_sorted_copy(sorted: [Mark], marks: [Mark]) -> Bool {
  is_ascending(sorted) and every mark: Mark { sorted.count_of(mark) == marks.count_of(mark) }
}

pub spec fn marks_on(marks: Marks, side: Side) -> List<List<Mark>> {
  if side is :left { marks.left } else { marks.right }
}

// Whether two things have the same marks, wherever they are in this group.
pub spec fn Group.marks_equally(self, marks: Marks, two: Two) -> Bool {
  (things, held) = (@on(two.side), marks_on(marks, two.side))
  held.size == things.size and every i in 0..things.size {
    every j in 0..things.size {
      if things[i] == two.a and things[j] == two.b { held[i] == held[j] }
    }
  }
}

// The same, but only counting the marks that something on the other side has.
pub spec fn Group.marks_alike(self, marks: Marks, two: Two) -> Bool {
  (things, held) = (@on(two.side), marks_on(marks, two.side))
  held.size == things.size and every i in 0..things.size {
    every j in 0..things.size {
      if things[i] == two.a and things[j] == two.b {
        is_ascending(held[i])
          and is_ascending(held[j])
          and every others in marks_on(marks, two.side.other()) {
            agree_on(others, held[i], held[j])
          }
      }
    }
  }
}

pub spec fn agree_on(known: [Mark], a: [Mark], b: [Mark]) -> Bool {
  every mark in known { a.count_of(mark) == b.count_of(mark) }
}

// Puts together the things that have the same marks.
pub fn Group.partition(self, marks: Marks) -> List<Group> {
  proved require @is_marked_by(marks)
  claim divides(result, self)
  claim all_balanced(result) == is_permutation(marks.left, marks.right)
  claim every group in result { group.has_one_key(self, marks) }
  claim every two: Two {
    if is_together([self], two) and @marks_equally(marks, two) { is_together(result, two) }
  }

  groups = @by_marks(marks)
  proof keyed_balance(groups, self, marks)
  proof keyed_together(groups, self, marks)
  groups.values()
}

// Whether each thing on the left has the same marks as each on the right, as things of `whole`.
pub spec fn Group.has_one_key(self, whole: Group, marks: Marks) -> Bool {
  whole.is_marked_by(marks) and every left in @left {
    every right in @right {
      any i in 0..whole.left.size {
        any j in 0..whole.right.size {
          whole.left[i] == left and whole.right[j] == right and marks.left[i] == marks.right[j]
        }
      }
    }
  }
}

fn Group.by_marks(self, marks: Marks) -> Map<List<Mark>, Group> {
  proved require @is_marked_by(marks)
  claim divides(result.values(), self) and surplus(result.values()) == surplus([self])
  claim is_keyed(result, self, marks, @left.size, @right.size)

  var groups = Map<List<Mark>, Group>()
  for at, thing in @left {
    invariant divides(groups.values(), Group { left: @left[..at] })
      and surplus(groups.values()) == at
    invariant is_keyed(groups, self, marks, at, 0)

    groups.get_or_insert(marks.left[at], Group {}).left.push(thing)
  }

  for at, thing in @right {
    invariant divides(groups.values(), Group { left: @left, right: @right[..at] })
    invariant surplus(groups.values()) == @left.size - at
    invariant is_keyed(groups, self, marks, @left.size, at)

    groups.get_or_insert(marks.right[at], Group {}).right.push(thing)
  }

  groups
}

// What to do about a mark that only one side of a group has.
pub type Unshared = ignore | give_up

// Splits off the things that agree on all the marks that both sides know, if there are as many of
// them on each side. The rest of the group stays together.
// `held_back` has things on the left that stay with the rest, along with all that they agree with.
pub fn Group.split(
  self,
  unshared: Unshared,
  take marks: Marks,
  held_back: Set<Size> = Set(),
) -> List<Group> {
  proved require @is_marked_by(marks)
  claim refines(result, [self])
  claim every two: Two {
    if is_together([self], two) and @marks_alike(old marks, two) { is_together(result, two) }
  }

  telling = @telling(unshared, marks) else return [self]
  kept = Both {
    left: only_telling(take marks.left, telling),
    right: only_telling(take marks.right, telling),
  }

  proof telling_marks_are_equal(self, old marks, telling, kept)
  keyed = @by_marks(kept)
  proof keyed_together(keyed, self, kept)
  entries = keyed.into_list()
  parts = gather(entries, held_back)
  proof whole_is_refined(parts, self)
  parts
}

fn only_telling(take marks: List<List<Mark>>, telling: Set<Mark>) -> List<List<Mark>> {
  claim are_filtered(result, old marks, telling)

  for edit held in marks { held.retain(mark => telling.has(mark)) }
  marks
}

// The marks that can tell this group's things apart, or none if the clue gives up.
fn Group.telling(self, unshared: Unshared, marks: Marks) -> Set<Mark>? {
  claim if result is some(telling) {
    are_held(telling, marks.left) and are_held(telling, marks.right)
  }

  holders = Both { left: count_holders(marks.left), right: count_holders(marks.right) }
  var telling = Set<Mark>()
  for mark in holders.left.keys() + holders.right.keys() {
    (left, right) = (holders.left.get(mark) else 0, holders.right.get(mark) else 0)

    // If every thing needs a partner, a mark that a whole side has can't say which gets which.
    if @is_balanced() and (left == @left.size or right == @right.size) { continue }
    if left > 0 and right > 0 { telling.add(mark) } else if unshared is :give_up { return none }
  }

  telling
}

// Keeps the groups that are balanced, have marks in common and aren't held back, and joins all the
// others.
fn gather(take keyed: List<(List<Mark>, Group)>, held_back: Set<Size>) -> List<Group> {
  spec before = (old keyed).map(entry => entry.1)

  claim has_same_things(result, before)
  claim all_balanced(result) == (surplus(before) == 0)
  claim every two: Two {
    if is_together(before, two) { is_together(result, two) }
  }

  var groups = List<Group>(), rest = Group {}
  for at, (shared, group) in take keyed {
    invariant has_same_things(groups + [rest], before[..at])
    invariant all_balanced(groups) and rest.left.size - rest.right.size == surplus(before[..at])
    invariant every two: Two {
      if is_together(before, two) {
        is_together(groups, two) and rest.on(two.side).has(two.a) == rest.on(two.side).has(two.b)
      }
    }

    prove before[..at + 1] == before[..at] + [group]
    is_sure = not shared.is_empty() and not group.left.any(thing => held_back.has(thing))
    if group.is_balanced() and is_sure {
      groups.push(group)
    } else {
      rest.left.extend(group.left)
      rest.right.extend(group.right)
    }
  }

  if rest != Group {} {
    groups.push(Group { left: rest.left.sorted(), right: rest.right.sorted() })
  }

  groups
}

// How many things have each mark. Each thing's marks are sorted.
fn count_holders(marks: [List<Mark>]) -> Map<Mark, Int> {
  claim every mark, _ in result {
    any held in marks { held.has(mark) }
  }

  var holders = Map<Mark, Int>()
  for held in marks {
    for at, mark in held {
      if at == 0 or held[at - 1] != mark { holders.increment(mark) }
    }
  }

  holders
}
