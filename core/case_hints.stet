// Finds which case hints a row comes under.
import ./groups { Both, Mark, Side }
import ./hint { BadHint, Hint, find_part }
import ./outline { Outline, PartId, row_has }
import ./shape { Place }

// One side of a hint.
data Condition { hint: Size, parts: List<PartId> }

// Each condition is filed under its last part, so that a row only tries those that it may meet.
pub type CaseHints { conditions: Both<Map<PartId, List<Condition>>> }

pub fn CaseHints.new(outlines: Both<Outline>, hints: [Hint]) -> CaseHints fails BadHint {
  claim if hints.is_empty() { succeeds and result.is_empty() }

  var left = Map<PartId, List<Condition>>(), right = Map<PartId, List<Condition>>()
  for index, hint in hints {
    :case(left_places, right_places) = hint else continue
    file(edit left, condition(outlines, index, :left, left_places))
    file(edit right, condition(outlines, index, :right, right_places))
  }

  CaseHints { conditions: Both { left, right } }
}

pub fn CaseHints.is_empty(self) -> Bool { @conditions.left.is_empty() }

fn condition(outlines: Both<Outline>, hint: Size, side: Side, places: [Place]) -> Condition {
  Condition { hint, parts: places.map(place => find_part(outlines, hint, side, place)) }
}

fn file(edit conditions: Map<PartId, List<Condition>>, take condition: Condition) {
  last = condition.parts.max() else 0  // Every row has part 0, and meets an empty condition.
  conditions.get_or_insert(last, []).push(condition)
}

// Returns the indexes of the hints whose condition on this side the row meets.
pub fn CaseHints.met_by(self, side: Side, row: [PartId]) -> List<Mark> {
  var met = List<Mark>()
  for id in row {
    conditions = @conditions.on(side).get(id) else continue
    for each in conditions {
      if each.parts.all(part => row_has(row, part)) { met.push(each.hint) }
    }
  }

  met
}
