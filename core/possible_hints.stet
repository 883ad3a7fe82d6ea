// Tells a field hint that basic types rule out from one that only fails because of how names paired
// the rows.
part of field_hints

// Whether a hint's two parts hold the same basic types in a pair of rows.
pub fn FieldHints.holds_alike(self, index: Size, sides: Both<Expansion>, rows: Group) -> Bool {
  proved require rows.is_pair() and is_below(rows, sides.left.rows.size, sides.right.rows.size)

  left = @stretch(index, :left, sides.left.rows[rows.left[0]])
  right = @stretch(index, :right, sides.right.rows[rows.right[0]])
  types_in(sides.left.outline, left) == types_in(sides.right.outline, right)
}

fn types_in(outline: Outline, parts: [PartId]) -> List<Text> {
  parts.filter_map(id => copy outline.parts[id].basic_type()).sorted()
}

// The hints that some pairing within these balanced groups might follow, each taken alone. A hint's
// parts have to meet in some pair, and no more rows may have them than the pairs have room for.
pub fn FieldHints.possible(self, sides: Both<Expansion>, groups: [Group]) -> Set<Size> {
  proved require are_below(groups, sides.left.rows.size, sides.right.rows.size)

  var can_meet = Set<Size>(), crowded = Set<Size>()
  for rows in groups {
    (left, right) = (@tally(:left, sides.left, rows.left), @tally(:right, sides.right, rows.right))
    for reach in @reaching(sides, rows) {
      meetings = most_meetings(left[reach.parts.left], right[reach.parts.right])
      if meetings > 0 { can_meet.add(reach.index) }
      if reach.rows.left + reach.rows.right - meetings > rows.left.size { crowded.add(reach.index) }
    }
  }

  can_meet.difference(crowded)
}

// How many rows have each case of a part, commonest first. The key is the basic types that those
// cases hold.
type Tally = Map<List<Text>, List<Int>>

// A tally for each hinted part that these rows have.
fn FieldHints.tally(self, side: Side, own: Expansion, rows: [Size]) -> Map<PartId, Tally> {
  proved require every row in rows { row < own.rows.size }

  var counts = Map<(PartId, List<PartId>), Int>()
  for row in rows {
    for id in own.rows[row] {
      if not @by_part.on(side).has(id) { continue }
      counts.increment((id, between(own.rows[row], id, own.outline.parts[id].end)))
    }
  }

  var tallies = Map<PartId, Tally>()
  for ((id, case), count) in reverse counts.into_list().sorted_by(entry => entry.1) {
    tallies.get_or_insert(id, Map()).get_or_insert(types_in(own.outline, case), []).push(count)
  }

  tallies
}

// The most pairs of rows that could have both parts. Each case of one part can go with just one
// case of the other, so the commonest go together.
fn most_meetings(left: Tally, right: Tally) -> Int {
  var meetings = 0
  for types, from in left {
    to = right.get(types) else continue
    for at in 0..min(from.size, to.size) { meetings += min(from[at], to[at]) }
  }

  meetings
}
