// Says what each clue reads, what can set it aside, and in which order the clues are tried. A clue
// gives facts about the parts of both types, and puts together the fields or rows that have the
// same facts. names.stet works out the facts, and pitfalls.stet sets clues aside.

// What a clue goes by.
pub table Basis           | reads: Parts    | words: Words  | pitfalls: [Pitfall] {
  // Clues for fields.
  place                   | :basics         | :place        | []
  each_name               | :basics         | :each_name    | [:moved]
  own_name                | :basics         | :own_name     | [:unmatched, :any_moved]
  // Clues for rows, which go by the choices that a row makes or the fields that it holds.
  choice_and_place        | :choices        | :place        | [:nested, :look_alike]
  held_places             | :basics         | :given_place  | [:nested, :look_alike]
  choice_and_shared_names | :shared_choices | :shared_names | [:uneven, :nested]
  choice_and_own_name     | :choices        | :own_name     | [:nested, :unmatched, :any_moved]
  choice_alone            | :named_choices  | :nothing      | [:strayed, :nested]
  held_names              | :basics         | :each_name    | [:nested, :moved]
  choice_and_groups       | :other_choices  | :shared_names | [:uneven, :nested, :any_moved]
  presence_alone          | :presences      | :nothing      | [:strayed, :nested]
}

// Which parts a clue has facts about.
pub type Parts =
  | basics
  | choices
  | shared_choices  // Those whose nearest field has a name that both types use.
  | other_choices   // All but those.
  | presences       // Those called `none` or `some`, which only say whether something is there.
  | named_choices   // All but those.

// What a clue says of a basic part, such as `home.some.phone`. Of a choice, it says the same about
// the variant, and adds the choice's name. Those stay in one fact, or `a.yes, b.no` would look like
// `a.no, b.yes`.
pub type Words =
  | place         // `home.some.phone`
  | given_place   // `home.phone`
  | each_name     // `home` and `phone`, as two facts.
  | own_name      // `phone`
  | shared_names  // The names of the fields on the way that both types use, in any order.
  | nothing       // So a choice has just its own name.

// Whether each fact is one name, with nothing about where that name is.
pub fn Words.is_lone_name(self) -> Bool { self is :each_name | :nothing }

// A way in which names can mislead a clue. The first four take facts away from it, in the order
// that its row lists them. The others only show once it's tried on a group of candidates.
pub type Pitfall =
  // One type repeats a field's name more often than the other, as in `{ billing: P }` where P has a
  // `billing` too. That name doesn't count as one that both types use.
  | uneven
  // Only such names tell two parts apart, as with `g.k` and `g.g.k`. Their facts are dropped.
  | look_alike
  // A case's name would take it from one field to another, although both types make a choice in
  // both. That name is dropped.
  | strayed
  // An outer case could be taken for an inner one of its name, as in `T??`. Its fact is dropped
  // unless the other type has it as often.
  | nested
  // Some name has no match on the other side. It's then as likely that the groups were kept and the
  // fields renamed, so the clue settles nothing.
  | unmatched
  // A field would leave one group and enter another, as from `home.phone` to `work.phone`. It stays
  // tied, along with any that seems renamed.
  | moved
  // The same, for a clue that goes by too little to trust its other pairings. It settles nothing.
  | any_moved

// Each list has the strongest first. A clue only works on the ties that those before it have left.
pub const for_fields: List<Basis> = [:place, :each_name, :own_name]

pub const for_rows: List<Basis> = [
  :choice_and_place,
  :held_places,
  :choice_and_shared_names,
  :choice_and_own_name,
  :choice_alone,
  :held_names,
]

// These can pair two choices just because neither's field has a namesake, or because both are
// `some`. That's no reason to overrule a name or a hint, so they come after all of those.
pub const last_for_rows: List<Basis> = [:choice_and_groups, :presence_alone]

// Of those, the ones that are also tried early if a field hint is refused. They see only the
// choices in fields with no namesake, and so can pair outer cases that are named like inner ones.
pub const for_outer_cases: List<Basis> = [:choice_and_groups]
