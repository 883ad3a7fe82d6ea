// Finds the enums whose place would depend on the value. An enum is a variant with two or more
// cases, all bare. In a pair of rows, it goes to another if changing its choice alone always
// changes just that one's choice.
import ./expansion { Expansion }
import ./groups { Both }
import ./outline { Outline, PartId }
import ./plan { RowPair }
import ./wandering { Link, Wanderer, find_wanderers }

// The positions of all the pairs whose rows on one side differ only in the choice of one enum, in
// order. An enum goes to the one that has the same line on the other side.
type Line = List<Size>

// The enums on the left that go to some enum in one pair, but not in another that has both.
pub fn wandering_enums(sides: Both<Expansion>, pairs: [RowPair]) -> List<Wanderer> {
  proved require every pair in pairs {
    pair.left < sides.left.rows.size and pair.right < sides.right.rows.size
  }

  claim every each in result {
    each.field < sides.left.outline.parts.size
      and every place in each.places { place < sides.right.outline.parts.size }
  }

  left = lines(sides.left, pairs.map(pair => pair.left))
  if left.is_empty() { return [] }
  right = lines(sides.right, pairs.map(pair => pair.right))

  // Wandering is found from links alone. So an enum that goes to none is linked to a part of its
  // own, which is numbered after the other type's real ones.
  real = Both { left: sides.left.outline.parts.size, right: sides.right.outline.parts.size }
  var links = List.filled(pairs.size, List<Link>())
  for line, id in left {
    link = Link { left: id, right: right.get(line) else (real.right + id) }
    for at in line { links[at].push(link) }
  }

  for line, id in right {
    if left.has(line) { continue }
    for at in line { links[at].push(Link { left: real.left + id, right: id }) }
  }

  all = real.left + real.right
  find_wanderers(links, Both { left: all, right: all })
    .filter(each => each.field < real.left)
    .map(each => Wanderer { field: each.field, places: each.places.filter(id => id < real.right) })
}

// Each line of one side, with its enum. `rows` has that side's row of each pair.
fn lines(own: Expansion, rows: [Size]) -> Map<Line, PartId> {
  proved require every row in rows { row < own.rows.size }
  claim every line, id in result {
    id < own.outline.parts.size and every at in line { at < rows.size }
  }

  enums =
    List.filled_by(own.outline.parts.size, id => PartId(id)).filter(id => is_enum(own.outline, id))
  if enums.is_empty() { return Map() }

  // For each case of an enum, the pairs that have it, in the order of this side's rows.
  var holders = Map<PartId, List<Size>>(), pair_of = List.filled(own.rows.size, Size(0))
  for id in enums {
    for _, case in own.outline.parts[id].children { holders[case] = [] }
  }

  for at, row in rows { pair_of[row] = at }
  for row, parts in own.rows {
    for id in parts {
      if edit holders.get(id) is some(pairs) { pairs.push(pair_of[row]) }
    }
  }

  var found = Map<Line, PartId>()
  for id in enums {
    // Expanding continues the same rows, in the same order, with each case of an enum. So the first
    // holders of its cases make one line, and their second holders the next.
    by_case = own.outline.parts[id].children.map((_, case) => holders.swap_remove(case) else [])
    for line in transposed(by_case) { found[line.sorted()] = id }
  }

  found
}

fn transposed(lists: [List<Size>]) -> List<List<Size>> {
  var columns = List<List<Size>>()
  for list in lists {
    columns.grow_to(list.size, [])
    for at, item in list { columns[at].push(item) }
  }

  columns
}

fn is_enum(outline: Outline, id: PartId) -> Bool {
  part = outline.parts[id]
  part.kind is :variant
    and part.children.size >= 2
    and part.children.all(
      (_, case) => outline.parts[case].kind is :record and outline.parts[case].children.is_empty()
    )
}
