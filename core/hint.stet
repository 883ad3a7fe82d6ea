// What a caller can say about how two types correspond.
import ./groups { Both, Group, Mark, Marks, Side }
import ./groups_spec { all_balanced, has_same_things, joined_splits, keeps_apart, whole_is_refined }
import ./outline { Outline, PartId }
import ./shape { Place, refused_place_text }

// Each hint names parts of the left type, and then parts of the right.
pub type Hint =
  // Wherever two paired cases have both parts, all that's in one goes to the other.
  | field(Place, Place)
  // A value has all these parts on the left exactly when it has all those on the right.
  | case(List<Place>, List<Place>)

// `index` is the hint's position in the list that was given.
pub data BadHint { index: Size, problem: HintProblem }

pub type HintProblem =
  | no_such_part(Side, Place)
  // It contradicts the basic types, or the hints before it.
  | impossible
  // The cases were paired in a way that keeps a field hint's parts apart.
  | cases_disagree

pub BadHint is Shown {
  fn text(self) -> Text {
    reason = match @problem {
      :no_such_part(side, place) => "the {side} type has no {refused_place_text(place)}"
      :impossible => "it contradicts the basic types or an earlier hint"
      :cases_disagree => "the cases aren't paired to suit it, which a case hint may mend"
    }

    "hints[{@index}] can't be followed: {reason}"
  }
}

// Looks up a place that the hint at `index` names.
pub fn find_part(outlines: Both<Outline>, index: Size, side: Side, place: Place) -> PartId {
  outlines.on(side).find(place) else fail BadHint { index, problem: :no_such_part(side, place) }
}

// Parts balanced groups by which hints their things come under. `hints_of` returns those hints'
// indexes. If that leaves something without a partner, it blames the first hint that does so.
pub fn partition_by_hints(groups: [Group], hints_of: fn(Side, Size) -> List<Mark>) -> List<Group>
    fails BadHint {
  claim if succeeds {
    has_same_things(result, groups) and keeps_apart(result, groups) and all_balanced(result)
  }

  var parted = List<Group>(), marks = List<Marks>()
  for at, group in groups {
    invariant has_same_things(parted, groups[..at]) and keeps_apart(parted, groups[..at])
    invariant marks.size == at and every i in 0..at { groups[i].is_marked_by(marks[i]) }

    marks.push(group.marks(hints_of))
    parts = group.partition(marks[at])
    proof whole_is_refined(parts, group)
    proof joined_splits(parted, groups[..at], parts, [group])
    prove groups[..at + 1] == groups[..at] + [group]
    parted.append(parts)
  }

  if parted.all(group => group.is_balanced()) { return parted }
  fail BadHint { index: first_to_unbalance(marks), problem: :impossible }
}

// The earliest hint that, with those before it, leaves something without a partner.
pub fn first_to_unbalance(marks: [Marks]) -> Size {
  var involved = Set<Mark>()
  for group in marks {
    for hints in group.left { involved.extend(hints) }
    for hints in group.right { involved.extend(hints) }
  }

  suspects = involved.keys().sorted()
  suspects[
    suspects.partition_point(
      last => marks.all(group => up_to(group.left, last) == up_to(group.right, last))
    )
  ]
}

// The hints that some things come under, as far as `last`, whatever order the things are in.
fn up_to(things: [List<Mark>], last: Mark) -> List<List<Mark>> {
  things.map(hints => hints.filter(hint => hint <= last)).sorted()
}
