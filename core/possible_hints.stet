// Tells a field hint that basic types rule out from one that only fails because of how names paired
// the rows.
part of field_hints

// Whether a hint's two parts hold the same basic types in a pair of rows.
pub fn FieldHints.holds_alike(self, index: Size, sides: Both<Expansion>, rows: Group) -> Bool {
  proved require rows.is_pair() and is_below(rows, sides.left.rows.size, sides.right.rows.size)

  left = @stretch(index, :left, sides.left.rows[rows.left[0]])
  right = @stretch(index, :right, sides.right.rows[rows.right[0]])
  types_in(sides.left.outline, left) == types_in(sides.right.outline, right)
}

fn types_in(outline: Outline, parts: [PartId]) -> List<Text> {
  proved require every id in parts { id < outline.parts.size }
  claim never panics

  parts.filter_map(id => copy outline.parts[id].basic_type()).sorted()
}

// The hints that some pairing within these balanced groups might follow, each taken alone. A hint's
// parts have to meet in some pair, and no more rows may have them than the pairs have room for.
pub fn FieldHints.possible(self, sides: Both<Expansion>, groups: [Group]) -> Set<Size> {
  proved require are_below(groups, sides.left.rows.size, sides.right.rows.size)
  claim never panics except [FieldHints.reaching]

  var can_meet = Set<Size>(), crowded = Set<Size>()
  for rows in groups {
    left = @rows_by_case(:left, sides.left, rows.left)
    right = @rows_by_case(:right, sides.right, rows.right)
    for reach in @reaching(sides, rows) {
      meetings = most_meetings(left[reach.parts.left], right[reach.parts.right])
      if meetings > 0 { can_meet.add(reach.index) }
      if reach.rows.left - meetings > rows.right.size - reach.rows.right {
        crowded.add(reach.index)
      }
    }
  }

  can_meet.difference(crowded)
}

// The rows that have each case of a part, commonest first. The key is the basic types that those
// cases hold.
type RowsByCase = Map<List<Text>, List<List<Size>>>

// Sorts the rows that have each hinted part by which case of it they have.
fn FieldHints.rows_by_case(
  self,
  side: Side,
  own: Expansion,
  rows: [Size],
) -> Map<PartId, RowsByCase> {
  proved require every row in rows { row < own.rows.size }
  claim every id: PartId {
    if @is_held(side, own, rows, id) { result.has(id) }
  }

  var holders = Map<PartId, List<Size>>()
  @visit_held(side, own, rows, (id, row) => holders.get_or_insert(id, []).push(row))

  var all = Map<PartId, RowsByCase>()
  for id, holding in holders { all[id] = by_case(own, id, holding) }
  all
}

fn by_case(own: Expansion, part: PartId, holding: [Size]) -> RowsByCase {
  proved require part < own.outline.parts.size and every row in holding { row < own.rows.size }
  claim never panics

  var cases = Map<List<PartId>, List<Size>>()
  for row in holding {
    invariant every case, _ in cases {
      every id in case { id < own.outline.parts.size }
    }

    cases.get_or_insert(between(own.rows[row], part, own.outline.parts[part].end), []).push(row)
  }

  var grouped: RowsByCase = Map()
  for case, rows in cases {
    grouped.get_or_insert(types_in(own.outline, case), []).push(rows)
  }

  for _, edit alike in grouped { alike.sort_by(rows => -rows.size) }
  grouped
}

// The most pairs of rows that could have both parts. Each case of one part can go with just one
// case of the other, so the commonest go together.
fn most_meetings(left: RowsByCase, right: RowsByCase) -> Size {
  var met = List<Size>()
  for types, from in left {
    to = right.get(types) else continue
    for at in 0..min(from.size, to.size) { met.extend(from[at].first_items(to[at].size)) }
  }

  met.size
}
