// The facts about a type's parts that pairings are decided by.
import ./groups { Both, Mark, Marker, Side, Unshared }
import ./outline { Outline, PartId }

// One kind of fact, as the marks that it gives to each part of both types.
pub data Clue { marks: Both<List<List<Mark>>>, unshared: Unshared }

// Only the clues that go by a field's own name alone have to account for every name.
pub fn Clue.ignores_groups(self) -> Bool { @unshared is :give_up }

// `facts_of` lists a part's facts, each as some words. The same words get the same mark.
pub fn Clue.new(
  outlines: Both<Outline>,
  unshared: Unshared,
  facts_of: fn(Side, PartId) -> List<List<Text>>,
) -> Clue {
  var marker = Marker(), left = List<List<Mark>>(), right = List<List<Mark>>()
  for id in 0..outlines.left.parts.size { left.push(marker.mark_all(facts_of(:left, id))) }
  for id in 0..outlines.right.parts.size { right.push(marker.mark_all(facts_of(:right, id))) }
  Clue { marks: Both { left, right }, unshared }
}

pub fn Clue.marks_of(self, side: Side, parts: [PartId]) -> List<Mark> {
  marks = @marks.on(side)
  var all = List<Mark>()
  for id in parts { all.extend(marks[id]) }
  all
}
