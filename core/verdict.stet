// What a comparison of two types finds.
import ./expansion { Case }
import ./plan { Plans }
import ./shape { Place, place_text }

pub type Verdict =
  | same(Plans)
  // The types hold the same information, but it takes hints to say what goes where.
  | ambiguous(List<Tie>)
  | different(List<Mismatch>)
  // Nothing was decided. The types may be the same or not.
  | too_large(Sizes)

pub type Tie =
  // Each thing on the left could be paired with any of those on the right.
  | cases(List<Case>, List<Case>)
  | fields(List<Place>, List<Place>)
  // A field or an enum on the left, and all the places that it would go to, depending on the value.
  // An enum may have just one, if for some values it goes to no single place.
  | wandering(Place, List<Place>)

// Cases that all hold the same basic types, of which one side has more than the other. If neither
// list is empty, names didn't say which of the longer one's cases are the extra ones.
pub data Mismatch { left: List<Case>, right: List<Case> }

// The limit, and what each type would need. A size that doesn't fit in an Int is the largest Int.
pub data Sizes { limit: Size, left: Int, right: Int }

pub Verdict is Shown {
  fn text(self) -> Text {
    match self {
      :same(_) => "the same"
      :ambiguous(ties) => "ambiguous:{ties.map(tie => "\n  {tie}").join("")}"
      :different(mismatches) => "different:{mismatches.map(each => "\n  {each}").join("")}"
      :too_large(sizes) => {
        needed = max(sizes.left, sizes.right)
        "undecided: size_limit is {sizes.limit}, and has to be at least {needed}"
      }
    }
  }
}

pub Tie is Shown {
  fn text(self) -> Text {
    match self {
      :cases(left, right) => "cases {cases_text(left)} could each be any of {cases_text(right)}"
      :fields(left, right) => "fields {places_text(left)} could each be any of {places_text(right)}"
      :wandering(field, places) => {
        targets = places.map(place => place_text(place)).join(" and to ")
        how_often = if places.size == 1 { " only sometimes" } else { "" }
        "field {place_text(field)} would go to {targets}{how_often}, so its place would depend on "
          + "the value, which other hints or allow_wandering may settle"
      }
    }
  }
}

pub Mismatch is Shown {
  fn text(self) -> Text {
    if @right.is_empty() { return "only on the left: {cases_text(@left)}" }
    if @left.is_empty() { return "only on the right: {cases_text(@right)}" }
    left = "{@left.size} on the left, {cases_text(@left)}"
    "{left}, but {@right.size} on the right, {cases_text(@right)}"
  }
}

fn cases_text(cases: [Case]) -> Text { cases.map(case => "{case}").join(" ") }

fn places_text(places: [Place]) -> Text { places.map(place => place_text(place)).join(", ") }
