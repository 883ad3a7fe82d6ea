// Says what each clue reads, and in which order the clues are tried. A clue gives facts about the
// parts of both types, and puts together the fields or rows that have the same facts.
import ./groups { Unshared }

// What a clue goes by. Where a field's own name overrules the names of its groups, it has to
// account for every name. If some have no match, it's as likely that the groups were kept and the
// fields renamed, so that's left as a tie.
pub table Basis           | reads: Parts    | words: Words  | unshared: Unshared {
  // Clues for fields.
  place                   | :basics         | :place        | :ignore
  each_name               | :basics         | :each_name    | :ignore
  own_name                | :basics         | :own_name     | :give_up
  // Clues for rows, which go by the choices that a row makes or the fields that it holds.
  choice_and_place        | :choices        | :place        | :ignore
  held_places             | :basics         | :given_place  | :ignore
  choice_and_shared_names | :shared_choices | :shared_names | :ignore
  choice_and_own_name     | :choices        | :own_name     | :give_up
  choice_alone            | :named_choices  | :nothing      | :ignore
  held_names              | :basics         | :each_name    | :ignore
  choice_and_groups       | :other_choices  | :shared_names | :ignore
  presence_alone          | :presences      | :nothing      | :ignore
}

// Which parts a clue has facts about.
pub type Parts =
  | basics
  | choices
  | shared_choices  // Those whose nearest field has a name that both types use.
  | other_choices   // All but those.
  | presences       // Those called `none` or `some`, which only say whether something is there.
  | named_choices   // All but those.

// What a clue says of a basic part, such as `home.some.phone`. Of a choice, it says the same about
// the variant, and adds the choice's name. Those stay in one fact, or `a.yes, b.no` would look like
// `a.no, b.yes`.
pub type Words =
  | place         // `home.some.phone`
  | given_place   // `home.phone`
  | each_name     // `home` and `phone`, as two facts.
  | own_name      // `phone`
  | shared_names  // The names of the fields on the way that both types use, in any order.
  | nothing       // So a choice has just its own name.

// Whether each fact is one name, with nothing about where that name is.
pub fn Words.is_lone_name(self) -> Bool { self is :each_name | :nothing }

// Each list has the strongest first. A clue only works on the ties that those before it have left.
pub const for_fields: List<Basis> = [:place, :each_name, :own_name]

pub const for_rows: List<Basis> = [
  :choice_and_place,
  :held_places,
  :choice_and_shared_names,
  :choice_and_own_name,
  :choice_alone,
  :held_names,
]

// These can pair two choices just because neither's field has a namesake, or because both are
// `some`. That's no reason to overrule a name or a hint, so they come after all of those.
pub const last_for_rows: List<Basis> = [:choice_and_groups, :presence_alone]

// Of those, the ones that are also tried early if a field hint is refused. They see only the
// choices in fields with no namesake, and so can pair outer cases that are named like inner ones.
pub const for_outer_cases: List<Basis> = [:choice_and_groups]
