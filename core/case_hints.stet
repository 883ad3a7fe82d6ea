// Finds which case hints a row comes under.
import ./groups { Both, Mark, Side }
import ./hint { BadHint, Hint, find_part }
import ./outline { Outline, PartId }

// One side of each hint, as a tree. A node stands for the parts on the way to it, in order, so a
// row only tries the conditions whose first parts it has. Node 0 stands for no parts.
type Conditions {
  edges: Map<(Size, PartId), Size> = Map(),
  inner_nodes: Set<Size> = Set(),
  hints: Map<Size, List<Mark>> = Map(),  // The key is the node that has all of a hint's parts.
}

fn Conditions.add(edit self, hint: Size, parts: [PartId]) {
  var node: Size = 0
  for part in Set.of(parts).keys().sorted() {
    @inner_nodes.add(node)
    node = @edges.get_or_insert((node, part), @edges.size + 1)
  }

  @hints.get_or_insert(node, []).push(hint)
}

fn Conditions.met_by(self, row: [PartId]) -> List<Mark> {
  var met = copy @hints.get(0) else [], open: List<Size> = [0]
  for id in row {
    for node in open.filter_map(from => copy @edges.get((from, id))) {
      if @hints.get(node) is some(hints) { met.extend(hints) }
      if @inner_nodes.has(node) { open.push(node) }
    }
  }

  met
}

pub type CaseHints { conditions: Both<Conditions> }

pub fn CaseHints.new(outlines: Both<Outline>, hints: [Hint]) -> CaseHints fails BadHint {
  claim if hints.is_empty() { succeeds and result.is_empty() }

  var left = Conditions {}, right = Conditions {}
  for index, hint in hints {
    :case(left_places, right_places) = hint else continue
    left.add(index, left_places.map(place => find_part(outlines, index, :left, place)))
    right.add(index, right_places.map(place => find_part(outlines, index, :right, place)))
  }

  CaseHints { conditions: Both { left, right } }
}

pub fn CaseHints.is_empty(self) -> Bool { @conditions.left.hints.is_empty() }

// Returns the indexes of the hints whose condition on this side the row meets.
pub fn CaseHints.met_by(self, side: Side, row: [PartId]) -> List<Mark> {
  @conditions.on(side).met_by(row)
}
