// Finds the enums whose place would depend on the value. An enum is a variant with two or more
// cases, all bare. In a pair of rows, it goes to another if changing its choice alone always
// changes just that one's choice.
import ./expansion { Expansion }
import ./groups { Both }
import ./links { Link }
import ./outline { Outline, PartId }
import ./plan { RowPair, is_pairing }
import ./wandering { Wanderer, find_wanderers }

// The positions of all the pairs whose rows on one side differ only in the choice of one enum, in
// order. An enum goes to the one that has the same line on the other side.
type Line = List<Size>

// The enums on the left that go to some enum in one pair, but not in another that has both.
pub fn wandering_enums(sides: Both<Expansion>, pairs: [RowPair]) -> List<Wanderer> {
  proved require is_pairing(sides.left, sides.right, pairs)
  claim every each in result {
    each.field < sides.left.outline.parts.size
      and every place in each.places { place < sides.right.outline.parts.size }
  }

  left = lines(sides.left, pairs.map(pair => pair.left))
  if left.is_empty() { return [] }
  right = lines(sides.right, pairs.map(pair => pair.right))

  // Wandering is found from links alone. So an enum that goes to none is linked to a part of its
  // own, which is numbered after the other type's real ones.
  real = Both { left: sides.left.outline.parts.size, right: sides.right.outline.parts.size }
  var links = List.filled(pairs.size, List<Link>())
  for line, id in left {
    link = Link { left: id, right: right.get(line) else (real.right + id) }
    for at in line { links[at].push(link) }
  }

  for line, id in right {
    if left.has(line) { continue }
    for at in line { links[at].push(Link { left: real.left + id, right: id }) }
  }

  all = real.left + real.right
  find_wanderers(links, Both { left: all, right: all })
    .filter(each => each.field < real.left)
    .map(each => Wanderer { field: each.field, places: each.places.filter(id => id < real.right) })
}

// Each line of one side, with its enum. `rows` has that side's row of each pair.
fn lines(own: Expansion, rows: [Size]) -> Map<Line, PartId> {
  proved require rows.size == own.rows.size and is_within(rows, rows.size)
  claim every line, id in result { id < own.outline.parts.size and is_within(line, rows.size) }

  enums =
    List.filled_by(own.outline.parts.size, id => PartId(id)).filter(id => is_enum(own.outline, id))
  if enums.is_empty() { return Map() }
  holders = holders_of_cases(own, enums, rows)
  var found = Map<Line, PartId>()
  for id in enums {
    invariant every line, each in found {
      each < own.outline.parts.size and is_within(line, rows.size)
    }

    for line in lines_of(own.outline.parts[id].children.values(), holders, proof_only(rows.size)) {
      found[line] = id
    }
  }

  found
}

spec fn is_within(positions: [Size], count: Int) -> Bool {
  every at in positions { at < count }
}

// Expanding continues the same rows, in the same order, with each case of an enum. So the first
// holders of its cases make one line, and their second holders the next.
fn lines_of(
  cases: [PartId],
  holders: Map<PartId, List<Size>>,
  count: ProofOnly<Int>,
) -> List<Line> {
  proved require every _, pairs in holders { is_within(pairs, count) }
  claim every line in result { is_within(line, count) }

  var by_rank = List<Line>()
  for case in cases {
    pairs = holders.get(case) else continue  // No row has the enum.
    by_rank.grow_to(pairs.size, [])
    for rank, at in pairs { by_rank[rank].push(at) }
  }

  by_rank.map(line => line.sorted())
}

// For each case of these enums, the positions of the pairs that have it, in the order of the rows.
fn holders_of_cases(own: Expansion, enums: [PartId], rows: [Size]) -> Map<PartId, List<Size>> {
  proved require rows.size == own.rows.size and is_within(rows, rows.size)
  proved require every id in enums { id < own.outline.parts.size }
  claim every _, pairs in result { is_within(pairs, rows.size) }

  cases = Set.of(enums.flat_map(id => own.outline.parts[id].children.values()))
  var holders = Map<PartId, List<Size>>(), pair_of = List.filled(rows.size, Size(0))
  for at, row in rows {
    invariant is_within(pair_of, rows.size)

    pair_of[row] = at
  }

  for row, parts in own.rows {
    for id in parts {
      if cases.has(id) { holders.get_or_insert(id, []).push(pair_of[row]) }
    }
  }

  holders
}

fn is_enum(outline: Outline, id: PartId) -> Bool {
  part = outline.parts[id]
  part.kind is :variant
    and part.children.size >= 2
    and part.children.all(
      (_, case) => outline.parts[case].kind is :record and outline.parts[case].children.is_empty()
    )
}
