// Applies field hints, and checks that the result follows them.
//
// A field hint only speaks of a pair of rows that has both of its parts. It can't ask for more,
// because a field that one type shares may be a different part in each case of the other.
part possible_hints

import ./expansion { Expansion }
import ./groups { Both, Group, Mark, Side }
import ./groups_spec { are_below, is_below }
import ./hint { BadHint, Hint, find_part }
import ./hinted_parts { HintedPart, are_parts_of, describe_all }
import ./links { Link, rarer_ends }
import ./outline { Outline, PartId }

pub type FieldHints {
  hinted: Map<Size, Both<HintedPart>>,  // The key is the hint's index.
  // Every hinted part is a key, but each hint's index is filed under just one of its two parts.
  by_part: Both<Map<PartId, List<Size>>>,
}

// Which parts a hint is taken to name. A tie lists an optional field as `note.some`, and a hint
// that copies that is likely to be about the whole field. That's a good clue to which rows go
// together, but isn't what the hint requires.
pub type HintScope = exact | whole_optionals

pub fn FieldHints.new(outlines: Both<Outline>, hints: [Hint], scope: HintScope) -> FieldHints
    fails BadHint {
  claim if hints.is_empty() { succeeds and result.is_empty() }

  var links = Map<Size, Link>()
  for index, hint in hints {
    invariant are_parts_of(links, outlines) and links.size <= index

    :field(left_place, right_place) = hint else continue
    var left = find_part(outlines, index, :left, left_place)
    var right = find_part(outlines, index, :right, right_place)
    if scope is :whole_optionals and outlines.left.is_some(left) and outlines.right.is_some(right) {
      (left, right) = (outlines.left.parts[left].parent, outlines.right.parts[right].parent)
    }

    links[index] = Link { left, right }
  }

  FieldHints { hinted: describe_all(outlines, links), by_part: index_by_part(links) }
}

fn index_by_part(links: Map<Size, Link>) -> Both<Map<PartId, List<Size>>> {
  var by_part = Both { left: Map<PartId, List<Size>>(), right: Map<PartId, List<Size>>() }
  for at, side in rarer_ends(links.values()) {
    (index, link) = (links.key_at(at), links.value_at(at))
    edit left = by_part.left.get_or_insert(link.left, [])
    edit right = by_part.right.get_or_insert(link.right, [])
    if side is :left { left.push(index) } else { right.push(index) }
  }

  by_part
}

pub fn FieldHints.is_empty(self) -> Bool { @hinted.is_empty() }

// How many of a group's rows have each of a hint's parts.
data Reach { index: Size, parts: Link, rows: Both<Int>, moves_choices: Bool }

fn Reach.is_throughout(self, group: Group) -> Bool {
  @rows.left == group.left.size and @rows.right == group.right.size
}

// The hints that a pair of these rows could come under.
fn FieldHints.reaching(self, sides: Both<Expansion>, rows: Group) -> List<Reach> {
  proved require is_below(rows, sides.left.rows.size, sides.right.rows.size)
  claim every reach in result {
    reach.rows.left > 0
      and reach.rows.right > 0
      and @is_held(:left, sides.left, rows.left, reach.parts.left)
      and @is_held(:right, sides.right, rows.right, reach.parts.right)
  }

  holders = Both {
    left: @count_holders(:left, sides.left, rows.left),
    right: @count_holders(:right, sides.right, rows.right),
  }

  var found = List<Reach>()
  for side in [Side.left, :right] {
    for id, _ in holders.on(side) {
      for index in @by_part.on(side)[id] {
        parts = Link { left: @hinted[index].left.id, right: @hinted[index].right.id }
        left = holders.left.get(parts.left) else continue
        right = holders.right.get(parts.right) else continue
        moves = moves_choices(@hinted[index])
        found.push(Reach { index, parts, rows: Both { left, right }, moves_choices: moves })
      }
    }
  }

  found
}

// Whether a part is hinted, and one of these rows has it.
spec fn FieldHints.is_held(self, side: Side, own: Expansion, rows: [Size], id: PartId) -> Bool {
  @by_part.on(side).has(id) and any row in rows { row < own.rows.size and own.rows[row].has(id) }
}

// Calls `visit` with each hinted part that one of these rows has, and with that row.
inline fn FieldHints.visit_held(
  self,
  side: Side,
  own: Expansion,
  rows: [Size],
  visit: fn(PartId, Size),
) {
  for row in rows {
    for id in own.rows[row] {
      if @by_part.on(side).has(id) { visit(id, row) }
    }
  }
}

// How many of these rows have each hinted part.
fn FieldHints.count_holders(self, side: Side, own: Expansion, rows: [Size]) -> Map<PartId, Int> {
  proved require every row in rows { row < own.rows.size }
  claim every id, count in result { count > 0 and @is_held(side, own, rows, id) }

  var holders = Map<PartId, Int>()
  @visit_held(side, own, rows, (id, _) => holders.increment(id))
  holders
}

// The indexes of the hints whose parts are in every one of these rows.
pub fn FieldHints.throughout(self, sides: Both<Expansion>, rows: Group) -> List<Size> {
  proved require is_below(rows, sides.left.rows.size, sides.right.rows.size)

  @reaching(sides, rows).filter(reach => reach.is_throughout(rows)).map(reach => reach.index)
}

// The parts of the hints that could say which of these rows go together. If every row needs a
// partner, a part that a whole side has can't.
pub fn FieldHints.telling(self, sides: Both<Expansion>, rows: Group) -> List<Link> {
  proved require is_below(rows, sides.left.rows.size, sides.right.rows.size)

  @reaching(sides, rows)
    .filter(
      reach => not rows.is_balanced() or max(reach.rows.left, reach.rows.right) != rows.left.size
    )
    .map(reach => reach.parts)
}

// Whether a hint says where some choices go, as one about a variant or an optional does.
fn moves_choices(parts: Both<HintedPart>) -> Bool {
  parts.left.has_choices or parts.right.has_choices
}

// All that's inside the parts of the hints that move choices.
pub fn FieldHints.moved_parts(self, side: Side) -> Set<PartId> {
  var tops = Set<PartId>(), inside = Set<PartId>()
  for _, parts in @hinted {
    part = parts.on(side)
    if not moves_choices(parts) or tops.has(part.id) { continue }
    tops.add(part.id)
    for id in part.id + 1..part.end { inside.add(id) }
  }

  inside
}

// Whether a hint that moves choices may apply to some of these rows, once it's known which.
pub fn FieldHints.is_waiting(self, sides: Both<Expansion>, rows: Group) -> Bool {
  proved require is_below(rows, sides.left.rows.size, sides.right.rows.size)

  @reaching(sides, rows).any(reach => reach.moves_choices and not reach.is_throughout(rows))
}

// The stretch of a row that is a hint's part and all that's inside it.
pub fn FieldHints.stretch(self, index: Size, side: Side, row: [PartId]) -> List<PartId> {
  claim every id in result { row.has(id) }

  part = @hinted[index].on(side)
  between(row, part.id, part.end)
}

fn between(row: [PartId], first: PartId, end: PartId) -> List<PartId> {
  claim every id in result { row.has(id) }

  rest = row[row.partition_point(id => id < first)..]
  copy rest[..rest.partition_point(id => id < end)]
}

// What a row holds in the parts that these hints name.
pub fn FieldHints.contents(self, indexes: [Size], side: Side, row: [PartId]) -> List<Mark> {
  var marks = List<Mark>()
  for index in indexes {
    part = @hinted[index].on(side)
    for id in @stretch(index, side, row) { marks.extend(part.marks[id - part.id]) }
  }

  marks
}

// Finds the field hints that aren't followed. It looks at every pair of rows before it blames one,
// since the first that it meets depends on the order that the types are written in.
pub type Audit {
  // For each hint, which case of its left part has gone with which case of its right.
  partners: Map<(Size, Side, List<PartId>), List<PartId>> = Map(),
  applied: Set<Size> = Set(),
  refusals: Set<BadHint> = Set(),
  unlike: Set<Size> = Set(),
}

pub fn Audit.new() -> Audit { Audit {} }

pub spec fn Audit.has_refusal(self) -> Bool { @refusals.size > 0 }

pub fn Audit.refuse(edit self, take bad: BadHint) { @refusals.add(bad) }

// Refuses a hint whose two parts hold different basic types in some pair of rows. That may only be
// because of how the rows were paired.
pub fn Audit.refuse_unlike(edit self, index: Size) {
  @unlike.add(index)
  @refuse(BadHint { index, problem: :cases_disagree })
}

// Notes a pair of rows that has both of a hint's parts. The hint is refused if the same case of
// either part has had another partner, since then the choice in one part doesn't go to the other.
pub fn Audit.note(edit self, index: Size, stretches: Both<List<PartId>>) {
  @applied.add(index)
  (left, right) = (stretches.left, stretches.right)
  if @partners.get_or_insert((index, :left, left), right) != right
      or @partners.get_or_insert((index, :right, right), left) != left {
    @refuse(BadHint { index, problem: :cases_disagree })
  }
}

// Call this once every row has been paired.
pub fn Audit.refuse_unapplied(edit self, hints: FieldHints) {
  claim if (old self).has_refusal() { @has_refusal() }
  claim if hints.is_empty() { @has_refusal() == (old self).has_refusal() }

  for index, _ in hints.hinted {
    if not @applied.has(index) { @refuse(BadHint { index, problem: :cases_disagree }) }
  }
}

// Blames the earliest hint that was refused. Parts that were unlike only make a hint impossible if
// it isn't among the `possible` ones.
pub fn Audit.check(self, possible: fn() -> Set<Size> fails BadHint) fails BadHint {
  claim fails == @has_refusal()

  refusals = @refusals.keys()
  first = refusals.min_by(bad => (bad.index, bad.problem is :cases_disagree)) else return
  if not @unlike.has(first.index) { fail first }

  // A later hint that's impossible may be what kept this one from being followed.
  var impossible = @unlike.difference(possible())
  impossible.extend(refusals.filter(bad => bad.problem is :impossible).map(bad => bad.index))
  index = impossible.keys().min() else fail first
  fail BadHint { index, problem: :impossible }
}
