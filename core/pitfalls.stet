// Sets a clue aside wherever one of its pitfalls is found. basis.stet says which each clue has.
import ./basis { Basis, Pitfall }
import ./clues { Clue }
import ./expansion { Expansion }
import ./groups { Both, Group, Mark, Unshared }
import ./names_spec { are_shared }
import ./outline { Outline, PartId }
import ./pitfalls/moved_fields { Trial }
import ./pitfalls/nested_cases { Nesting, find_nestings, mistakable_marks }
import ./pitfalls/strayed_cases { strayed_cases }
import ./pitfalls/uneven_names { look_alikes, uneven_names }

// Makes the clues for two types, without the facts that could mislead them.
pub type ClueMaker {
  outlines: read Both<Outline>,
  shared_names: read Set<Text>,
  uneven_names: Set<Text>,
  even_names: Set<Text>,  // The other shared ones.
  strayed_cases: Both<Set<PartId>>,
  nestings: Both<Nesting>?,
}
  claim are_shared(@shared_names, @outlines.left) and are_shared(@shared_names, @outlines.right)
  claim are_shared(@even_names, @outlines.left) and are_shared(@even_names, @outlines.right)

// `shared` has the names that both types give to a field.
pub fn ClueMaker.new(
  sides: Both<Expansion>,
  outlines: Both<Outline>,
  shared: Set<Text>,
) -> ClueMaker {
  proved require are_shared(shared, outlines.left) and are_shared(shared, outlines.right)
  claim identical(result.outlines, outlines)

  uneven = uneven_names(outlines, shared)
  ClueMaker {
    outlines,
    shared_names: shared,
    even_names: shared.difference(uneven),
    uneven_names: uneven,
    strayed_cases: strayed_cases(outlines),
    nestings: find_nestings(sides),
  }
}

pub fn ClueMaker.clues(self, bases: [Basis]) -> List<Clue> {
  claim result.size == bases.size
  claim every clue in result { clue.is_fair(@outlines.left, @outlines.right) }

  bases.map(basis => @clue(basis))
}

fn ClueMaker.clue(self, basis: Basis) -> Clue {
  claim result.is_fair(@outlines.left, @outlines.right)

  shared = if basis.pitfalls.has(:uneven) { @even_names } else { @shared_names }
  var clue = Clue(basis, @outlines, shared)
  for pitfall in basis.pitfalls {
    misleading = @misleading_marks(pitfall, clue) else continue
    clue = clue.without(misleading)
  }

  clue
}

// The marks that a pitfall takes away from each side of a clue, if it takes any.
fn ClueMaker.misleading_marks(self, pitfall: Pitfall, clue: Clue) -> Both<Set<Mark>>? {
  match pitfall {
    :look_alike if @uneven_names.is_empty() => none
    :look_alike => clue.marks_held_by(Both {
      left: look_alikes(clue.basis, @outlines.left, @uneven_names),
      right: look_alikes(clue.basis, @outlines.right, @uneven_names),
    })
    :strayed => clue.marks_held_by(@strayed_cases)
    :nested => mistakable_marks(try @nestings, clue.basis, clue.marks)
    :uneven | :unmatched | :moved | :any_moved => none
  }
}

// What a clue does about a fact that only one side of a group has.
pub fn on_unshared(basis: Basis) -> Unshared {
  if basis.pitfalls.has(:unmatched) { :give_up } else { :ignore }
}

// Given the parts that a clue would split a group into, the things on the left that have to stay
// with the rest.
pub fn held_back(trial: Trial, whole: Group, parts: [Group]) -> Set<Size> {
  proved require trial.has_group(whole) and every part in parts { trial.has_group(part) }
  claim never panics

  pitfalls = trial.basis.pitfalls
  if pitfalls.has(:any_moved) and trial.moves_any(parts) { return Set.of(whole.left) }
  if pitfalls.has(:moved) { trial.moved_or_renamed(whole, parts) } else { Set() }
}
