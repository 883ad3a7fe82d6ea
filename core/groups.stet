// Narrows down which things on the left may be paired with which on the right. The things are
// rows, or the basic values of two rows.
//
// Nothing here goes by a thing's number or position. Two things on one side are only ever parted
// because their marks differ, which is why no pairing is arbitrary.

pub type Side = left | right

pub data Both<T: Owned> { left: T, right: T }

pub fn Both.on(self, side: Side) -> read T {
  match side {
    :left => @left
    :right => @right
  }
}

// Things that nothing has told apart so far. Each one's counterpart is on the group's other side.
pub data Group { left: List<Size> = [], right: List<Size> = [] }

pub fn Group.is_balanced(self) -> Bool { @left.size == @right.size }

pub fn Group.is_pair(self) -> Bool { @left.size == 1 and @right.size == 1 }

// Stands for a fact about a thing, such as a name that it has.
pub type Mark = Int

// Gives each different list of words a Mark of its own.
pub type Marker { marks: Map<List<Text>, Mark> = Map() }

pub fn Marker.new() -> Marker { Marker {} }

pub fn Marker.mark_all(edit self, facts: [List<Text>]) -> List<Mark> {
  facts.map(words => @marks.get_or_insert(words, @marks.size))
}

// Puts together the things that have the same marks, each as many times, in any order.
pub fn Group.partition(self, marks_of: fn(Side, Size) -> List<Mark>) -> List<Group> {
  @by_marks(@marks(marks_of)).values()
}

fn Group.marks(self, marks_of: fn(Side, Size) -> List<Mark>) -> Both<List<List<Mark>>> {
  Both {
    left: @left.map(thing => marks_of(:left, thing).sorted()),
    right: @right.map(thing => marks_of(:right, thing).sorted()),
  }
}

fn Group.by_marks(self, marks: Both<List<List<Mark>>>) -> Map<List<Mark>, Group> {
  var groups = Map<List<Mark>, Group>()
  for at, thing in @left {
    groups.get_or_insert(marks.left[at], Group {}).left.push(thing)
  }

  for at, thing in @right {
    groups.get_or_insert(marks.right[at], Group {}).right.push(thing)
  }

  groups
}

// What to do about a mark that only one side of a group has.
pub type Unshared = ignore | give_up

// Splits off from each group the things that agree on all the marks that both sides know, if there
// are as many of them on each side. The rest of the group stays together.
pub fn narrow(
  take groups: List<Group>,
  unshared: Unshared,
  marks_of: fn(Side, Size) -> List<Mark>,
) -> List<Group> {
  narrow_unless(groups, unshared, marks_of, _ => false)
}

// The same, but a group stays whole if any of the parts that it would be split into `is_doubtful`.
pub fn narrow_unless(
  take groups: List<Group>,
  unshared: Unshared,
  marks_of: fn(Side, Size) -> List<Mark>,
  is_doubtful: fn(Group) -> Bool,
) -> List<Group> {
  var narrowed = List<Group>()
  for group in take groups {
    if group.is_pair() or group.left.is_empty() or group.right.is_empty() {
      narrowed.push(group)
      continue
    }

    parts = group.split(unshared, group.marks(marks_of))
    if parts.size > 1 and parts.any(is_doubtful) {
      narrowed.push(group)
    } else {
      narrowed.append(parts)
    }
  }

  narrowed
}

fn Group.split(self, unshared: Unshared, take marks: Both<List<List<Mark>>>) -> List<Group> {
  holders = Both { left: count_holders(marks.left), right: count_holders(marks.right) }
  var telling = Set<Mark>()
  for mark in holders.left.keys() + holders.right.keys() {
    (left, right) = (holders.left.get(mark) else 0, holders.right.get(mark) else 0)

    // If every thing needs a partner, a mark that a whole side has can't say which gets which.
    if @is_balanced() and (left == @left.size or right == @right.size) { continue }
    if left > 0 and right > 0 { telling.add(mark) } else if unshared is :give_up { return [self] }
  }

  for edit held in marks.left { held.retain(mark => telling.has(mark)) }
  for edit held in marks.right { held.retain(mark => telling.has(mark)) }

  var groups = List<Group>(), rest = Group {}
  for (shared, group) in take @by_marks(marks).into_list() {
    if group.is_balanced() and not shared.is_empty() {
      groups.push(group)
    } else {
      rest.left.extend(group.left)
      rest.right.extend(group.right)
    }
  }

  if rest != Group {} {
    groups.push(Group { left: rest.left.sorted(), right: rest.right.sorted() })
  }

  groups
}

// How many things have each mark. Each thing's marks are sorted.
fn count_holders(marks: [List<Mark>]) -> Map<Mark, Int> {
  var holders = Map<Mark, Int>()
  for held in marks {
    for at, mark in held {
      if at == 0 or held[at - 1] != mark { holders.increment(mark) }
    }
  }

  holders
}
